import site
import widgets/toasts
import widgets/tooltips

import ./state/playback
import ./views/inspector { Inspector }
import ./views/photograph { Photograph }
import ./views/room { Room }
import ./views/timeline { Timeline }
import ./views/transport { Transport }

const config = site.Config { base: "./", wasm: ["site/src/picture/darkroom"] }

view Page() {
  <div class="planner dark">
    <h1>"Long Exposure Portrait Planner"</h1>
    <main class="desk">
      <div class="viewers"><Room/><Photograph/></div>
      <Transport/>
      <Timeline/>
    </main>
    <aside class="panel"><Inspector/></aside>
    <toasts.ToastList/>
    <tooltips.Tooltips/>
  </div>
}
