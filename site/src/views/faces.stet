// Says where the cloth ghosts through a face.
import ../picture/ghosts { Face, Verdict, verdict }
import ../plan/frame { height, width }
import ../state/pictures
import ./fields { Switch }
import ./remarks { Remarks }

pub view FaceList() {
  <Remarks class="faces" label="Faces on the film" counts={counts_of(pictures.faces)}>
    for i, face in pictures.faces key i {
      found = verdict(face.cloth_percent)
      <li>
        <span class="muted">"{face.name}, {face.pose.label.lower_ascii()}: "</span>
        <span class="verdict-{found.name}">"{found.label}, {face.cloth_percent}% cloth"</span>
      </li>
    }
    if pictures.faces.is_empty() { <li class="muted">"No face is on the film yet."</li> }
    view control() {
      <Switch
        class="ghost-switch"
        data-tip="Color the parts of a face that the cloth shows through"
        label="Mark ghosts"
        is_on={pictures.marks_ghosts}
        on.flip={pictures.mark_ghosts(value)}
      />
    }
  </Remarks>
}

// As in "4 faces", "2 strong ghosts" and "1 faint ghost".
fn counts_of(faces: [Face]) -> List<Text> {
  if faces.is_empty() { return [] }

  var counts: List<Text> = [faces.size.with_noun("face", "faces")]
  for ghost in [Verdict.strong, Verdict.faint] {
    count = faces.count(face => verdict(face.cloth_percent) == ghost)
    if count > 0 { counts.push(count.with_noun(ghost.label, "{ghost.label}s")) }
  }

  counts
}

pub view FaceRings() {
  <svg class="overlay" viewBox="0 0 {width} {height}" aria-hidden="true">
    for i, face in pictures.faces key i {
      <g transform="translate({face.middle.x} {face.middle.y})">
        <ellipse rx="42" ry="50"/>
        <rect x="-52" y="54" width="104" height="27" rx="13"/>
        <text y="74">"{face.cloth_percent}% cloth"</text>
      </g>
    }
  </svg>
}
