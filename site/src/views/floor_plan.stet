// The floor from above, to scale. Each label has a row of its own, however the marks crowd.
import ../plan/floor { Floor, letter }
import ../plan/frame { width }
import ../plan/scale { FrameWidth, distance_text }

const middle = width / 2

// Any more rows are printed smaller, so that the drawing stays on one page.
const rows_per_page = 50

// A place that's labeled with its name and then its distance, as in "Frame's middle".
data Pin { x: Int, name: Text, is_mark: Bool = false }

pub view FloorPlan(floor: Floor, frame_width: FrameWidth) {
  marks = floor.marks
  pins = (
    [Pin { x: 0, name: "Frame's edge" }, Pin { x: middle, name: "Frame's" }]
      + List.filled_by(marks.size, i => Pin { x: marks[i], name: letter(i), is_mark: true })
      + [Pin { x: width, name: "Frame's edge" }]
  ).sorted_by(pin => pin.x)

  // The drawing goes this far to each side of the middle.
  reach = pins.map(pin => (pin.x - middle).abs()).max() else middle

  // Labels point inward, where there's room. Those on the left go above the line and the rest go
  // below it, each farther out than those that it points past, so that nothing crosses.
  (above, below) = (pins.filter(pin => pin.x <= middle), pins.filter(pin => pin.x > middle))

  <div class="floor-plan" class.crowded={pins.size > rows_per_page}>
    <ul class="above">
      for i, pin in above key i {
        <Label pin={pin} rows={above.size - i} reach={reach} frame_width={frame_width}/>
      }
    </ul>
    <div class="line">
      <div class="frame" style.width="{100.0 * F64(middle) / F64(reach)}%"></div>
    </div>
    <ul class="below">
      for i, pin in below key i {
        <Label pin={pin} rows={i + 1} reach={reach} frame_width={frame_width}/>
      }
    </ul>
  </div>
}

// Its box goes from its place to the far side, and stands so many rows off the line.
view Label(pin: Pin, rows: Int, reach: Int, frame_width: FrameWidth) {
  <li
    class.mark={pin.is_mark}
    style.width="{50.0 + 50.0 * F64((pin.x - middle).abs()) / F64(reach)}%"
    style.height="{F64(rows) * 1.25 + 1.0}em"
  >
    <span><b>{pin.name}</b>" {distance_text(frame_width, F64(pin.x))}"</span>
  </li>
}
