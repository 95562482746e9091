import site
import widgets/toasts
import widgets/tooltips

import ./state/keys
import ./state/shoot
import ./state/stopwatch { BrowserStopwatch, Stopwatch }
import ./state/voice { BrowserVoice, Voice }
import ./views/photograph { Photograph }
import ./views/room { Room }
import ./views/shoot_screen { ShootScreen }
import ./views/shoot_sheet { ShootSheet }
import ./views/side_panel { SidePanel }
import ./views/timeline { Timeline }
import ./views/toolbar { Toolbar }
import ./views/transport { Transport }

with Stopwatch = BrowserStopwatch {}
with Voice = BrowserVoice {}

const config = site.Config { base: "./", wasm: ["site/src/picture/darkroom"] }

view Page() {
  var shows_sheet = false

  <div class="planner dark" data-wake-locks={shoot.wake_locks} on.keydown={keys.press(event)}>
    <Toolbar on.sheet={@shows_sheet = true}/>
    <main class="desk on-screen">
      <div class="viewers"><Room/><Photograph/></div>
      <Transport/>
      <Timeline/>
    </main>
    <SidePanel/>
    if shoot.is_on { <ShootScreen/> }
    if @shows_sheet { <ShootSheet on.close={@shows_sheet = false}/> }
    <toasts.ToastList/>
    <tooltips.Tooltips/>
  </div>
}
