import site
import widgets/toasts
import widgets/tooltips

import ./state/keys
import ./views/inspector { Inspector }
import ./views/photograph { Photograph }
import ./views/room { Room }
import ./views/timeline { Timeline }
import ./views/toolbar { Toolbar }
import ./views/transport { Transport }

const config = site.Config { base: "./", wasm: ["site/src/picture/darkroom"] }

view Page() {
  <div class="planner dark" on.keydown={keys.press(event)}>
    <Toolbar/>
    <main class="desk">
      <div class="viewers"><Room/><Photograph/></div>
      <Transport/>
      <Timeline/>
    </main>
    <aside class="panel"><Inspector/></aside>
    <toasts.ToastList/>
    <tooltips.Tooltips/>
  </div>
}
