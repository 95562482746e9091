import site

import ./state/playback
import ./views/canvases { PhotographCanvas, RoomCanvas }

const config = site.Config { base: "./", wasm: ["site/src/picture/darkroom"] }

view Page() {
  <main>
    <RoomCanvas/>
    <PhotographCanvas/>
    <input
      type="range"
      aria-label="Playhead"
      min="0"
      max="440"
      value={playback.playhead}
      on.input={playback.seek(value)}
    />
  </main>
}
