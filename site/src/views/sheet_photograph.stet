// The finished photograph of one plan. Give it that plan as its key, so that it starts over with
// another, and never shows the last one's.
import browser
import worker

import ../picture/darkroom { finished_photograph }
import ../plan/frame { height, width }
import ../plan/plan { Plan }
import ../state/pictures

type Progress = developing | failed | done(pixels: List<u8>)

pub view SheetPhotograph(plan: Plan) {
  var progress = Progress.developing

  task develop {
    wanted = plan
    pixels = await worker.run(() => finished_photograph(wanted))
    @progress = if pixels is some(made) { :done(made) } else { :failed }
  }

  match @progress {
    :developing => <p role="status">"The photograph is still developing."</p>
    :failed => <p role="alert">"The photograph couldn't be made. Please reload."</p>
    :done(pixels) => {
      <canvas
        id="sheet-photograph"
        width={width}
        height={height}
        role="img"
        aria-label="The finished photograph"
        on.mount={pictures.put(element, pixels)}
      ></canvas>
    }
  }
}
