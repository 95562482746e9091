// Finds the faces in a photograph, and how much the cloth shows through each.
import ../plan/frame { Point, width }
import ../plan/plan { Plan }
import ../plan/sitter { Pose, Sitter, Stance }
import ../plan/ticks { Tick }
import ./beams { stroke_of }
import ./body { shapes_of }
import ./film { room_source }
import ./head { face_radii }
import ./light { Light, Source, full_exposure }
import ./skeleton { skeleton_of }
import ./surface { Area, Patch, white }
import ./totals { Totals }

// A face needs this percentage of a full exposure, in one place or near where it is in one pose, to
// be made out. The three colors are taken together.
const least_percent = 8
const least_exposure = 3 * white * (full_exposure * least_percent / 100)

// Two places that are nearer than a quarter of a face's width make one blurred face.
const least_gap = face_radii.x / 2.0

// A pixel is marked if the cloth gave it this percentage of its light.
const marked_percent = 20
const ghost_color: [u8; 3] = [111, 243, 255]

// `cloth_percent` is how much of a pixel's light came off the cloth, averaged over the face.
pub data Face { name: Text, pose: Pose, middle: Point, cloth_percent: Int }

pub table Verdict | label: Str {
  clear           | "clear"
  faint           | "faint ghost"
  strong          | "strong ghost"
}

pub table verdict(cloth_percent: Int) -> Verdict {
  0..=4  => :clear
  5..=14 => :faint
  else   => :strong
}

// The faces that have reached the film before `end`, from left to right.
pub fn faces_on(totals: Totals, plan: Plan, end: Int) -> List<Face> {
  var faces = List<Face>()
  for row, name in plan.sitter_names() {
    for sighting in made_out(plan.sitters[row], glimpses_of(plan, row, end)) {
      middle = sighting.middle
      cloth_percent = cloth_share(totals, middle)
      faces.push(Face { name, pose: sighting.pose, middle, cloth_percent })
    }
  }

  faces.sorted_by(face => face.middle.x.to_int_clamped())
}

// The light that fell on the middle of a face in one tick, while the lens could see it.
data Glimpse { head: Point, pose: Pose, light: Int }

fn glimpses_of(plan: Plan, row: Int, end: Int) -> List<Glimpse> {
  var glimpses = List<Glimpse>()
  for tick in 0..end {
    if not plan.is_exposing(tick) { continue }

    stances = plan.stances(tick)
    (head, pose) = (skeleton_of(stances[row]).head, stances[row].nearest_placement().pose)
    (x, y) = pixel_at(head)
    if not 0 <= x <= width or stances[row + 1..].any(nearer => hides(nearer, head)) { continue }
    glimpses.push(Glimpse { head, pose, light: light_on(plan, tick, x, y) })
  }

  glimpses
}

fn pixel_at(point: Point) -> (Int, Int) { (point.x.to_int_clamped(), point.y.to_int_clamped()) }

// The light that has fallen on a face in one place, and the pose at its brightest moment.
data Sighting { middle: Point, pose: Pose, exposure: Int = 0, brightest: Int = 0 }

fn sightings(glimpses: [Glimpse]) -> List<Sighting> {
  var found = Map<(Int, Int), Sighting>()
  for glimpse in glimpses {
    (x, y) = pixel_at(glimpse.head)
    (pose, light) = (glimpse.pose, glimpse.light)
    edit sighting = found.get_or_insert((x, y), Sighting { middle: Point(F64(x), F64(y)), pose })
    sighting.exposure += light
    if light > sighting.brightest { (sighting.brightest, sighting.pose) = (light, pose) }
  }

  found.values()
}

// The sightings of one sitter that show as faces. A blurred face goes by its brightest place.
fn made_out(sitter: Sitter, glimpses: [Glimpse]) -> List<Sighting> {
  var shown = sightings(glimpses).filter(sighting => sighting.exposure >= least_exposure)

  // Light adds up from place to place only near a planned pose, or a slow walk would be a row of
  // faces.
  for key in sitter.moves.keys {
    posed_head = skeleton_of(sitter.holding(key.value.placement)).head
    near = glimpses.filter(glimpse => is_one_face(glimpse.head, posed_head))
    if near.sum(glimpse => glimpse.light) < least_exposure { continue }
    shown.push(sightings(near).max_by(sighting => sighting.exposure) else panic("some light fell"))
  }

  var kept = List<Sighting>()
  for sighting in shown.sorted_by(sighting => -sighting.exposure) {
    if not kept.any(other => is_one_face(other.middle, sighting.middle)) { kept.push(sighting) }
  }

  kept
}

fn is_one_face(a: Point, b: Point) -> Bool { (a - b).length() < least_gap }

fn hides(stance: Stance, point: Point) -> Bool { shapes_of(stance).any(shape => shape.has(point)) }

// The light that falls on a sitter at this pixel, in one tick.
fn light_on(plan: Plan, tick: Tick, x: Int, y: Int) -> Int {
  var light = metered(room_source(plan.room_light), x, y)
  for flash in plan.flashes {
    if plan.flash_light_tick(flash) == tick { light += metered(:flash(flash), x, y) }
  }

  for lamp in plan.lamps {
    if stroke_of(lamp, tick) is some(stroke) and not stroke.is_behind {
      light += metered(:lamp(stroke), x, y)
    }
  }

  light
}

// What a white cloth there would send to the film. That leaves out a lamp's own trail.
fn metered(source: Source, x: Int, y: Int) -> Int {
  source.shine(Patch { red: white, green: white, blue: white }, x, y).cloth
}

fn face_pixels(middle: Point) -> List<Int> {
  area = Area.around(middle - face_radii, middle + face_radii, 0.0)
  var pixels = List<Int>()
  for y in area.top..area.bottom {
    for x in area.left..area.right {
      scaled = Point((F64(x) - middle.x) / face_radii.x, (F64(y) - middle.y) / face_radii.y)

      // The very edge is left out, since a pixel there is partly cloth in any photograph.
      if scaled.length() < 0.95 { pixels.push(y * width + x) }
    }
  }

  pixels
}

// Each pixel counts alike, since a lamp's trail across a few has more light than all the rest.
fn cloth_share(totals: Totals, middle: Point) -> Int {
  pixels = face_pixels(middle)
  parts = pixels.sum(pixel => ten_thousandths_of_cloth(totals.pixels[pixel]))
  (parts + 50 * pixels.size) / (100 * pixels.size)
}

fn ten_thousandths_of_cloth(light: Light) -> Int {
  if light.total() == 0 { 0 } else { 10_000 * light.cloth / light.total() }
}

// Colors the parts of each ghosted face that the cloth shows through, in a screen's pixels.
pub fn mark_ghosts(edit screen: [u8], totals: Totals, faces: [Face]) {
  // Even in a clear face, the cloth can outweigh the black of the eyes.
  ghosted = faces.filter(face => verdict(face.cloth_percent) != :clear)
  for pixel in ghosted.flat_map(face => face_pixels(face.middle)) {
    light = totals.pixels[pixel]
    if 100 * light.cloth <= marked_percent * light.total() { continue }
    for channel, level in ghost_color { screen[4 * pixel + channel] = level }
  }
}
