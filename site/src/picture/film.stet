// The film holds exactly the light that the plan lets in before `end`, by whatever way the playhead
// came there. `gathered` says what that light is, and the film is proved to match it.
import ../plan/frame { pixel_count }
import ../plan/lamp { Lamp }
import ../plan/plan { Flash, Plan, RoomLight }
import ../plan/ticks { last_tick }
import ./beams { stroke_of }
import ./light { Source }
import ./stage { staged }
import ./surface { Surface }
import ./totals { Cell, Totals, sent }

// The first tick that hasn't happened yet.
pub type End = Int where 0 <= it <= last_tick + 1

// A plan, and the cloth that has been hung for it.
pub data Scene { plan: Plan, backdrop: Surface } where backdrop.size == pixel_count

pub fn Scene.surface(self, tick: Int) -> Surface {
  claim never panics

  staged(@backdrop, @plan.stances(tick))
}

// At 10, the room makes a full exposure in about five seconds.
pub fn room_source(level: RoomLight) -> Source { :room(u16(6 * level * level)) }

// The light on a pixel is each caught flash once, and the room and the lamps at each exposed tick.
pub spec fn gathered(scene: Scene, end: Int, cell: Cell) -> Int {
  flash_light(scene, scene.plan.flashes, end, cell) + steady_light(scene, end, cell)
}

spec fn flash_light(scene: Scene, flashes: [Flash], end: Int, cell: Cell) -> Int {
  flashes.sum(flash => one_flash(scene, flash, end, cell))
}

spec fn one_flash(scene: Scene, flash: Flash, end: Int, cell: Cell) -> Int {
  tick = scene.plan.flash_light_tick(flash)
  if tick >= end or not scene.plan.is_exposing(tick) { return 0 }
  sent(:flash(flash), scene.surface(tick), cell)
}

spec fn steady_light(scene: Scene, end: Int, cell: Cell) -> Int {
  if end <= 0 { return 0 }
  steady_light(scene, end - 1, cell) + tick_light(scene, end - 1, cell)
}

spec fn tick_light(scene: Scene, tick: Int, cell: Cell) -> Int {
  if not scene.plan.is_exposing(tick) { return 0 }
  surface = scene.surface(tick)
  sent(room_source(scene.plan.room_light), surface, cell)
    + scene.plan.lamps.sum(lamp => lamp_light(lamp, tick, surface, cell))
}

pub spec fn lamp_light(lamp: Lamp, tick: Int, surface: Surface, cell: Cell) -> Int {
  stroke = stroke_of(lamp, tick) else return 0
  sent(:lamp(stroke), surface, cell)
}

pub type Film { pub readonly scene: Scene, pub readonly end: End, pub readonly totals: Totals }
  claim every cell: Cell { @totals.at(cell) == gathered(@scene, @end, cell) }

pub fn Film.new(take scene: Scene) -> Film { Film { scene, end: 0, totals: Totals() } }

// Shows the film as it is at another moment. Going back undoes the very sums that going forward
// made, which is much quicker than starting again.
pub fn Film.seek(edit self, end: End) {
  claim @end == end and identical(@scene, old @scene)

  (from, to, sign) = if end >= @end { (@end, end, 1) } else { (end, @end, -1) }
  add_flashes(edit @totals, @scene, from, to, sign)
  add_steady_light(edit @totals, @scene, from, to, sign)
  @end = end
}

// It's 1 for going forward, and -1 for going back.
type Sign = Int where it == 1 or it == -1

fn add_flashes(edit totals: Totals, scene: Scene, from: End, to: End, sign: Sign) {
  spec all = scene.plan.flashes
  require from <= to
  claim every cell: Cell {
    totals.at(cell)
      == (old totals).at(cell)
        + sign * (flash_light(scene, all, to, cell) - flash_light(scene, all, from, cell))
  }

  for index, flash in scene.plan.flashes {
    spec done = scene.plan.flashes[..index]

    invariant every cell: Cell {
      totals.at(cell)
        == (old totals).at(cell)
          + sign * (flash_light(scene, done, to, cell) - flash_light(scene, done, from, cell))
    }

    tick = scene.plan.flash_light_tick(flash)
    if from <= tick and scene.plan.has_caught(flash, to) {
      totals.add(:flash(flash), scene.surface(tick), sign)
    }
  }
}

// Painting the sitters is slow, so each stretch in which they hold still is painted just once.
fn add_steady_light(edit totals: Totals, scene: Scene, from: End, to: End, sign: Sign) {
  require from <= to
  claim every cell: Cell {
    totals.at(cell)
      == (old totals).at(cell)
        + sign * (steady_light(scene, to, cell) - steady_light(scene, from, cell))
  }

  var tick = from
  while tick < to {
    if scene.plan.is_exposing(tick) {
      tick = add_still_stretch(edit totals, scene, tick, to, sign)
    } else {
      tick += 1
    }
  }
}

// Goes on until someone moves, the lens is covered or `limit` is reached, and returns that tick.
fn add_still_stretch(edit totals: Totals, scene: Scene, from: End, limit: End, sign: Sign) -> End {
  require from < limit, scene.plan.is_exposing(from)
  claim from < result <= limit
  claim every cell: Cell {
    totals.at(cell)
      == (old totals).at(cell)
        + sign * (steady_light(scene, result, cell) - steady_light(scene, from, cell))
  }

  plan = scene.plan
  surface = scene.surface(from)
  var tick = from
  while tick < limit and plan.is_exposing(tick) and plan.stances(tick) == plan.stances(from) {
    // The totals are up to date but for the room's light, which is added in one go at the end.
    invariant from <= tick <= limit
    invariant every cell: Cell {
      totals.at(cell) + sign * (tick - from) * sent(room_source(plan.room_light), surface, cell)
        == (old totals).at(cell)
          + sign * (steady_light(scene, tick, cell) - steady_light(scene, from, cell))
    }

    add_lamps(edit totals, plan.lamps, tick, surface, sign)
    tick += 1
  }

  totals.add(room_source(plan.room_light), surface, sign * (tick - from))
  tick
}

fn add_lamps(edit totals: Totals, lamps: [Lamp], tick: Int, surface: Surface, sign: Sign) {
  claim every cell: Cell {
    totals.at(cell)
      == (old totals).at(cell) + sign * lamps.sum(lamp => lamp_light(lamp, tick, surface, cell))
  }

  for lamp in lamps {
    if stroke_of(lamp, tick) is some(stroke) { totals.add(:lamp(stroke), surface, sign) }
  }
}
