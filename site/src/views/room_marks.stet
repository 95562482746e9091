// The marks on the room's floor. They're drawn over its picture, so they never reach the film.
import ../plan/floor { letter }
import ../plan/frame { floor_level, height, width }
import ../state/studio

// About how wide two letters are.
const label_width = 28

pub view RoomMarks() {
  marks = studio.floor.marks

  <svg id="room-marks" class="overlay" viewBox="0 0 {width} {height}" aria-hidden="true">
    for index, x in marks key index {
      if not 0 <= x <= width { continue }

      // In a crowd, every other letter is raised clear of its neighbors.
      is_raised = index % 2 == 1 and marks.any(other => 0 < (other - x).abs() < label_width)
      <g>
        <path d="M{x - 7} {floor_level}h14m-7 -7v14"/>
        <text
          x={x.clamp(label_width / 2, width - label_width / 2)}
          y={floor_level - if is_raised { 29.0 } else { 11.0 }}
        >
          {letter(index)}
        </text>
      </g>
    }
  </svg>
}
