// The marks that are taped on the floor, for the sitters to stand on.
import ../picture/stage { is_in_frame }
import ./frame { Across }
import ./plan { Plan }
import ./sitter { Sitter, Stance }

// A mark serves its own place, and those that are less than this many pixels to its right.
const reach = 16

// The marks' places, from the left.
pub type Floor { pub readonly marks: List<Across> }
  claim every later in 0..@marks.size {
    every earlier in 0..later { @marks[earlier] + 16 <= @marks[later] }
  }

pub spec fn Floor.serves(self, x: Int) -> Bool {
  any mark in @marks { 0 <= x - mark < 16 }
}

// Every place where the sitter shows, and starts or is sent before `end`, has a mark.
pub spec fn Floor.is_ready_for(self, sitter: Sitter, end: Int) -> Bool {
  every index, key in sitter.moves.keys {
    if needs_mark(sitter, index, end) { @serves(key.value.placement.x) }
  }
}

spec fn needs_mark(sitter: Sitter, index: Int, end: Int) -> Bool {
  sitter.is_due(index, end)
    and is_in_frame(sitter.holding(sitter.moves.keys[index].value.placement))
}

pub fn Floor.new(plan: Plan) -> Floor {
  claim every sitter in plan.sitters { result.is_ready_for(sitter, plan.shutter.to) }

  // Every mark is at a place that needs one.
  claim every mark in result.marks {
    any sitter in plan.sitters {
      any index, key in sitter.moves.keys {
        needs_mark(sitter, index, plan.shutter.to) and key.value.placement.x == mark
      }
    }
  }

  // Nobody is ever seen holding a pose with no mark to stand on.
  claim every sitter in plan.sitters {
    every tick in 0..plan.shutter.to {
      stance = sitter.stance(tick)
      if not stance.is_moving() and is_in_frame(stance) { result.serves(stance.to.x) }
    }
  }

  taped(stops_in(plan))
}

fn stops_in(plan: Plan) -> List<Stance> {
  spec close = plan.shutter.to
  claim every sitter in plan.sitters { has_stops_of(result, sitter, close) }
  claim every stop in result {
    any sitter in plan.sitters { sitter.stops_at(stop, close) }
  }

  var stops = List<Stance>()
  for sitter in plan.sitters { stops += sitter.stops(plan.shutter.to) }

  stops
}

spec fn has_stops_of(stops: [Stance], sitter: Sitter, end: Int) -> Bool {
  every index, key in sitter.moves.keys {
    if sitter.is_due(index, end) { stops.has(sitter.holding(key.value.placement)) }
  }
}

fn taped(stops: [Stance]) -> Floor {
  claim every stop in stops {
    if is_in_frame(stop) { result.serves(stop.to.x) }
  }

  claim every mark in result.marks {
    any stop in stops { is_in_frame(stop) and stop.to.x == mark }
  }

  from_left = stops.sorted_by(stop => stop.to.x)
  var marks = List<Across>()
  for at, stop in from_left {
    invariant every done in from_left[..at] {
      if is_in_frame(done) {
        any mark in marks { 0 <= done.to.x - mark < 16 }
      }
    }

    invariant every mark in marks {
      any done in from_left[..at] { is_in_frame(done) and done.to.x == mark }
    }

    if marks.last() is some(latest) and stop.to.x < latest + reach { continue }
    if is_in_frame(stop) { marks.push(stop.to.x) }
  }

  Floor { marks }
}

// The position in `marks` of the one that serves a place, which may not be the nearest.
pub fn Floor.mark_at(self, x: Int) -> Size? {
  claim (result is not none) == @serves(x)
  claim every index, mark in @marks { (result == index) == (0 <= x - mark < 16) }

  @marks.find_where(mark => mark <= x < mark + reach)
}

pub fn Floor.letter_at(self, x: Int) -> Text {
  proved require @serves(x)
  claim any index, mark in @marks { result == letter(index) and 0 <= x - mark < 16 }

  letter(@mark_at(x) else panic("a mark serves this place"))
}

// A to Z, and then AA, AB and so on.
pub fn letter(index: Size) -> Text {
  last = "{Char(u8(65 + index % 26))}"
  if index < 26 { last } else { letter(index / 26 - 1) + last }
}
