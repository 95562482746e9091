// The things on the timeline, and how they're added, moved and removed.
import ./frame { Point, height, nearest_across, width }
import ./lamp { Gel, Lamp, Spot }
import ./plan { Flash, Plan }
import ./ribbons { spot_at }
import ./sitter { Dye, Move, Outfit, Placement, Sitter }
import ./ticks { Span, Tick, last_tick, per_second }
import ./track { Track }

const names: List<Text> = ["Awa", "Madou", "Fanta", "Sékou", "Oumou", "Bakary"]

pub type Item =
  | shutter
  | cover(Int)
  | flash(Int)
  | pose(sitter: Int, index: Int)
  | spot(lamp: Int, index: Int)

// The shutter and a cover can be held by either end, as well as by the middle.
pub type Grip = start | whole | end

pub fn items_of(plan: Plan) -> List<Item> {
  var items: List<Item> = [:shutter]
  for index in 0..plan.covers.size { items.push(:cover(index)) }
  for index in 0..plan.flashes.size { items.push(:flash(index)) }
  for row, sitter in plan.sitters {
    for index in 0..sitter.moves.keys.size { items.push(:pose(row, index)) }
  }

  for row, lamp in plan.lamps {
    for index in 0..lamp.path.keys.size { items.push(:spot(row, index)) }
  }

  items
}

pub fn time_of(plan: Plan, item: Item, grip: Grip = :whole) -> Tick {
  claim if item is :flash(index) {
    result == if plan.flashes[index].is_at_close { plan.shutter.to } else { plan.flashes[index].at }
  }

  match item {
    :shutter => if grip == :end { plan.shutter.to } else { plan.shutter.from }
    :cover(index) => if grip == :end { plan.covers[index].to } else { plan.covers[index].from }
    :flash(index) => plan.flash_call_tick(plan.flashes[index])
    :pose(sitter, index) => plan.sitters[sitter].moves.keys[index].at
    :spot(lamp, index) => plan.lamps[lamp].path.keys[index].at
  }
}

// Moves an item as near to a moment as it can go.
pub fn retime(edit plan: Plan, item: Item, grip: Grip, wanted: Int) {
  // A flash at Close keeps its switch and its own time, and pulling on it moves nothing at all.
  claim every index, flash in old plan.flashes {
    if flash.is_at_close {
      plan.flashes[index] == flash and (item != :flash(index) or identical(plan, old plan))
    }
  }

  tick = wanted.clamp(0, last_tick)
  match item {
    :shutter => plan.shutter = moved(plan.shutter, grip, tick)
    :cover(index) => plan.covers[index] = moved(plan.covers[index], grip, tick)
    :flash(index) if plan.flashes[index].is_at_close => {}
    :flash(index) => plan.flashes[index].at = tick
    :pose(sitter, index) => plan.sitters[sitter].moves.retime(index, tick)
    :spot(lamp, index) => plan.lamps[lamp].path.retime(index, tick)
  }
}

fn moved(span: Span, grip: Grip, tick: Tick) -> Span {
  match grip {
    :start => Span { from: min(tick, span.to - 1), to: span.to }
    :end => Span { from: span.from, to: max(tick, span.from + 1) }
    :whole => {
      from = min(tick, last_tick - span.length())
      Span { from, to: from + span.length() }
    }
  }
}

// Moves an item about the room. Sitters and flashes only go from side to side.
pub fn shift(edit plan: Plan, item: Item, by: Point) {
  match item {
    :shutter | :cover(_) => {}
    :flash(index) => plan.flashes[index].aim = nearest_across(F64(plan.flashes[index].aim) + by.x)
    :pose(sitter, index) => {
      edit move = plan.sitters[sitter].moves.value(index)
      move.placement.x = nearest_across(F64(move.placement.x) + by.x)
    }
    :spot(lamp, index) => {
      edit spot = plan.lamps[lamp].path.value(index)
      spot = spot_at(spot.point() + by, spot.glow)
    }
  }
}

// A sitter or a lamp goes with its last key. The shutter stays.
pub fn remove(edit plan: Plan, item: Item) {
  match item {
    :shutter => {}
    :cover(index) => _ = plan.covers.remove(index)
    :flash(index) => _ = plan.flashes.remove(index)
    :pose(sitter, _) if plan.sitters[sitter].moves.keys.size == 1 => _ = plan.sitters.remove(sitter)
    :pose(sitter, index) => plan.sitters[sitter].moves.remove(index)
    :spot(lamp, _) if plan.lamps[lamp].path.keys.size == 1 => _ = plan.lamps.remove(lamp)
    :spot(lamp, index) => plan.lamps[lamp].path.remove(index)
  }
}

pub fn add_cover(edit plan: Plan, at: Tick) -> Item {
  cover = moved(Span { from: 0, to: 2 * per_second }, :whole, at)

  // A second press would only hide one cover under another.
  if plan.covers.find(cover) is some(index) { return :cover(index) }
  plan.covers.push(cover)
  :cover(plan.covers.size - 1)
}

// A new flash is aimed at the first sitter.
pub fn add_flash(edit plan: Plan, at: Tick) -> Item {
  existing = plan.flashes.find_where(flash => flash.at == at and not flash.is_at_close)
  if existing is some(index) { return :flash(index) }

  aim = if plan.sitters.is_empty() {
    width / 2
  } else {
    plan.sitters[0].stance(at).nearest_placement().x
  }

  plan.flashes.push(Flash { at, aim })
  :flash(plan.flashes.size - 1)
}

pub fn add_pose(edit plan: Plan, row: Int, at: Tick) -> Item {
  edit sitter = plan.sitters[row]
  if sitter.moves.keys.find_where(key => key.at == at) is some(index) { return :pose(row, index) }

  placement = sitter.stance(at).nearest_placement()
  :pose(row, sitter.moves.set(at, Move(placement)))
}

pub fn add_spot(edit plan: Plan, row: Int, at: Tick) -> Item {
  edit lamp = plan.lamps[row]
  spot = spot_at(lamp.position(at), lamp.glow(at))
  :spot(row, lamp.path.set(at, spot))
}

pub fn add_sitter(edit plan: Plan) -> Item {
  count = plan.sitters.size
  turn = names.find_where(name => plan.sitters.all(sitter => sitter.name != name)) else 0
  placement = Placement { x: [360, 590, 130][count % 3], pose: :standing }
  plan.sitters.push(Sitter {
    name: names[turn],
    outfit: Outfit.all[turn % Outfit.all.size],
    dye: Dye.all[turn % Dye.all.size],
    moves: Track(0, Move(placement)),
  })

  :pose(count, 0)
}

// A new lamp is off, since one that's left lit in one place burns a hole in the picture.
pub fn add_lamp(edit plan: Plan, at: Tick) -> Item {
  gel = Gel.all.first_where(gel => plan.lamps.all(lamp => lamp.gel != gel)) else :gold
  plan.lamps.push(Lamp { gel, path: Track(at, Spot { x: width / 2, y: height / 6, glow: :off }) })
  :spot(plan.lamps.size - 1, 0)
}
