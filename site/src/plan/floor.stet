// The marks that are taped on the floor, for the sitters to stand on.
import ../picture/stage { is_in_frame }
import ./frame { Across }
import ./plan { Plan }

// A mark serves its own place, and those that are less than this many pixels to its right.
const reach = 16

// The marks' places, from the left.
pub type Floor { pub readonly marks: List<Across> }
  claim every later in 0..@marks.size {
    every earlier in 0..later { @marks[earlier] + 16 <= @marks[later] }
  }

pub fn Floor.new(plan: Plan) -> Floor {
  stops = plan.sitters.flat_map(sitter => sitter.stops(plan.shutter.to))
  var marks = List<Across>()
  for stop in stops.sorted_by(stop => stop.to.x) {
    if marks.last() is some(latest) and stop.to.x < latest + reach { continue }
    if is_in_frame(stop) { marks.push(stop.to.x) }
  }

  Floor { marks }
}

// The position in `marks` of the one that serves a place, which may not be the nearest.
pub fn Floor.mark_at(self, x: Int) -> Size? { @marks.find_where(mark => mark <= x < mark + reach) }

pub fn Floor.letter_at(self, x: Int) -> Text {
  letter(@mark_at(x) else panic("there's a mark wherever a sitter shows before Close"))
}

// A to Z, and then AA, AB and so on.
pub fn letter(index: Size) -> Text {
  last = "{Char(u8(65 + index % 26))}"
  if index < 26 { last } else { letter(index / 26 - 1) + last }
}
