// Says where the cloth ghosts through a face.
import ../picture/ghosts { verdict }
import ../plan/frame { height, width }
import ../state/pictures

pub view FaceList() {
  <div class="faces">
    <ul class="remarks" aria-label="Faces on the film">
      for i, face in pictures.faces key i {
        found = verdict(face.cloth_percent)
        <li>
          <span class="muted">"{face.name}, {face.pose.label.lower_ascii()}: "</span>
          <span class="verdict-{found.name}">"{found.label}, {face.cloth_percent}% cloth"</span>
        </li>
      }
      if pictures.faces.is_empty() { <li class="muted">"No face is on the film yet."</li> }
    </ul>
    <label data-tip="Color the parts of a face that the cloth shows through">
      <input
        type="checkbox"
        role="switch"
        checked={pictures.marks_ghosts}
        on.change={pictures.mark_ghosts(checked)}
      />
      "Mark ghosts"
    </label>
  </div>
}

pub view FaceRings() {
  <svg class="overlay" viewBox="0 0 {width} {height}" aria-hidden="true">
    for i, face in pictures.faces key i {
      <g transform="translate({face.middle.x} {face.middle.y})">
        <ellipse rx="42" ry="50"/>
        <rect x="-52" y="54" width="104" height="27" rx="13"/>
        <text y="74">"{face.cloth_percent}% cloth"</text>
      </g>
    }
  </svg>
}
