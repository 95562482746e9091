// All the light that has been gathered.
import browser

import ../plan/frame { height, width }
import ../state/pictures
import ./faces { FaceList, FaceRings }

pub view Photograph() {
  <section class="viewer">
    <header>
      <h2>"The photograph"</h2>
      <div class="segmented" role="group" aria-label="How much of the exposure to show">
        <button
          class="small"
          aria-pressed={not pictures.shows_finished}
          on.click={pictures.show_finished(false)}
        >
          "So far"
        </button>
        <button
          class="small"
          aria-pressed={pictures.shows_finished}
          on.click={pictures.show_finished(true)}
        >
          "Finished"
        </button>
      </div>
    </header>
    <div class="picture">
      <canvas
        id="photograph"
        width={width}
        height={height}
        role="img"
        aria-label="The light on the film"
        on.mount={await pictures.follow_photograph(element)}
      ></canvas>
      if pictures.marks_ghosts { <FaceRings/> }
      if pictures.has_failed {
        <p class="picture-note" role="alert">"Part of the page didn't load. Please reload it."</p>
      } else if pictures.is_developing {
        <p class="picture-note developing">"Developing…"</p>
      }
    </div>
    <FaceList/>
  </section>
}
