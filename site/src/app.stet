import site
import widgets/toasts
import widgets/tooltips

import ./state/keys
import ./state/playback
import ./state/voice { BrowserVoice, Voice }
import ./views/photograph { Photograph }
import ./views/room { Room }
import ./views/shoot { Shoot }
import ./views/side_panel { SidePanel }
import ./views/timeline { Timeline }
import ./views/toolbar { Toolbar }
import ./views/transport { Transport }

with Voice = BrowserVoice {}

const config = site.Config { base: "./", wasm: ["site/src/picture/darkroom"] }

view Page() {
  <div class="planner dark" data-wake-locks={shoot.wake_locks} on.keydown={keys.press(event)}>
    <Toolbar/>
    <main class="desk on-screen">
      <div class="viewers"><Room/><Photograph/></div>
      <Transport/>
      <Timeline/>
    </main>
    <SidePanel/>
    if playback.is_shooting { <Shoot/> }
    <toasts.ToastList/>
    <tooltips.Tooltips/>
  </div>
}
