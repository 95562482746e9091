// Dragging in the room, which moves a sitter, a lamp's point or a flash's aim, or draws a path.
import ../plan/edits { Item, shift }
import ../plan/frame { Point, width }
import ../plan/ribbons { spot_at }
import ./editing
import ./playback
import ./studio
import ./timeline_drag

// A hand-drawn path gets a point at each so many pixels, and so many ticks apart.
const sketch_spacing = 38.0
const sketch_pace = 5

data Hold { item: Item, first: Point }

var pointer: Int? = none
var hold: Hold? = none

// The points of the path that's being drawn.
pub var sketch: List<Point> = []
pub live is_sketching = studio.gesture == :sketching

pub fn start_or_stop_sketch() {
  @sketch = []
  if @is_sketching { return studio.cancel() }

  playback.seek(playback.playhead)
  studio.begin(:sketching)
  Window.scroll_into_view("room")
}

// A sitter who's on the move is taken at the pose that they're going to.
pub fn press_sitter(event: PointerEvent, row: Int) {
  if not is_free(event) { return }

  sitter = studio.plan.sitters[row]
  held = sitter.moves.reached(playback.playhead) else 0
  is_moving = sitter.stance(playback.playhead).is_moving()
  item = Item.pose(row, if is_moving { held + 1 } else { held })
  if is_moving { timeline_drag.pick(item) }
  press_item(event, item)
}

// An item hears a press first, and then the room does.
pub fn press_item(event: PointerEvent, item: Item) {
  if not is_free(event) { return }

  studio.select(item)
  studio.begin(:in_room)
  @hold = Hold { item, first: Point(event.client_x, event.client_y) }
}

pub fn press_room(event: PointerEvent) {
  if not is_free(event) { return }

  @pointer = event.id
  if @is_sketching { @sketch = [in_frame(event)] } else if @hold is none { studio.select(none) }
}

// Only the main button starts a drag, and a second finger doesn't take one over.
fn is_free(event: PointerEvent) -> Bool {
  event.button == 0 and (@pointer is none or @pointer == event.id)
}

fn in_frame(event: PointerEvent) -> Point { Point(event.x, event.y) * (F64(width) / event.width) }

pub fn move(event: PointerEvent) {
  if @pointer != event.id { return }

  if @is_sketching {
    extend_sketch(in_frame(event))
  } else if studio.gesture == :in_room and @hold is some(held) {
    by = (Point(event.client_x, event.client_y) - held.first) * (F64(width) / event.width)
    studio.preview(it => shift(edit it, held.item, by))
  }
}

// Points are evenly spaced, however fast the hand goes, so that the trail is evenly bright.
fn extend_sketch(point: Point) {
  while @sketch.last() is some(last) and (point - last).length() >= sketch_spacing {
    @sketch.push(last.toward(point, sketch_spacing / (point - last).length()))
  }
}

pub fn release(event: PointerEvent) {
  if @pointer != event.id { return }

  if @is_sketching and @sketch.size > 1 and studio.selected is some(:spot(row, _)) {
    end = in_frame(event)
    if (end - @sketch[@sketch.size - 1]).length() < sketch_spacing / 2.0 { _ = @sketch.pop() }
    editing.send_lamp(row, (@sketch + [end]).map(point => spot_at(point, :front)), sketch_pace)
  }

  (@pointer, @hold, @sketch) = (none, none, [])
  studio.finish(:in_room)
}

pub fn abandon(event: PointerEvent) {
  if @pointer == event.id { studio.cancel() }
  release(event)
}
