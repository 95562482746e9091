// All that the photographer has decided about one exposure.
import json { Json }
import unicode { name_key }

import ./frame { Across, width }
import ./lamp { Lamp }
import ./scale { FrameWidth }
import ./sitter { Sitter, Stance }
import ./ticks { Span, Tick, last_tick, per_second }

pub table Cloth | label: Str {
  bogolan       | "Bògòlan mud cloth"
  indigo        | "Indigo rings"
  wax           | "Wax-print flowers"
  checks        | "Checked blanket"
  black         | "Plain black"
}

// At 100, one flash is a full exposure.
pub type Power = Int where 10 <= it <= 200

// Half the width of a flash's pool of light, in pixels.
pub type Spread = Int where 100 <= it <= 700

// One that's at Close keeps `at` only to go back to, so ask the plan when a flash fires.
pub data Flash {
  at: Tick,
  power: Power = 100,
  aim: Across = width / 2,
  spread: Spread = 220,
  is_at_close: Bool = false,
}

pub type RoomLight = Int where 0 <= it <= 10

pub fn room_light_text(level: RoomLight) -> Text {
  if level == 0 { "pitch dark" } else { "{level} of 10" }
}

pub data Plan {
  title: Text = "",
  cloth: Cloth = :bogolan,
  room_light: RoomLight = 0,
  frame_width: FrameWidth = 270,
  shutter: Span,
  covers: List<Span> = [],
  flashes: List<Flash> = [],
  sitters: List<Sitter> = [],
  lamps: List<Lamp> = [],
}

pub Plan is Json

pub table Lens | label: Str {
  closed       | "Shutter closed"
  covered      | "Lens covered"
  open         | "Gathering light"
}

pub fn Plan.label(self) -> Text {
  trimmed = unicode.trim(@title)
  if trimmed.is_empty() { "Untitled" } else { trimmed }
}

pub fn Plan.is_covered(self, tick: Int) -> Bool { @covers.any(cover => cover.has(tick)) }

pub fn Plan.lens(self, tick: Int) -> Lens {
  if not @shutter.has(tick) { return :closed }
  if @is_covered(tick) { :covered } else { :open }
}

pub fn Plan.is_exposing(self, tick: Int) -> Bool {
  spec is_uncovered = every cover in @covers { tick < cover.from or cover.to <= tick }
  claim result == (@shutter.from <= tick < @shutter.to and is_uncovered)

  @lens(tick) == :open
}

// How many of the ticks before `end` let light in.
pub fn Plan.exposed_ticks(self, end: Int) -> Int {
  var count = 0
  for tick in 0..end {
    if @is_exposing(tick) { count += 1 }
  }

  count
}

// When a flash is called, and where the timeline and the room show it.
pub fn Plan.flash_call_tick(self, flash: Flash) -> Tick {
  if flash.is_at_close { @shutter.to } else { flash.at }
}

// The tick that a flash's light falls in. An ordinary flash begins its tick, and one at Close ends
// the last for which the shutter is open.
pub fn Plan.flash_light_tick(self, flash: Flash) -> Tick {
  if flash.is_at_close { @shutter.to - 1 } else { flash.at }
}

pub fn Plan.loses(self, flash: Flash) -> Bool { not @is_exposing(@flash_light_tick(flash)) }

// Whether a flash has reached the film before `end`.
pub fn Plan.has_caught(self, flash: Flash, end: Int) -> Bool {
  @flash_light_tick(flash) < end and not @loses(flash)
}

// Where the timeline ends, which leaves some room after everything that's planned.
pub fn Plan.length(self) -> Tick {
  ends = [@shutter.to]
    + @covers.map(cover => cover.to)
    + @flashes.map(flash => @flash_call_tick(flash))
    + @sitters.map(sitter => sitter.moves.end())
    + @lamps.map(lamp => lamp.path.end())
  block = 5 * per_second
  min(((ends.max() else 0) + 2 * per_second).ceil_div(block) * block, last_tick)
}

pub fn Plan.stances(self, tick: Int) -> List<Stance> { @sitters.map(sitter => sitter.stance(tick)) }

// A sitter goes by their name, with a number if an earlier one has that name too.
pub fn Plan.sitter_names(self) -> List<Text> {
  // Everyone has a name to answer to, and no call is for two people.
  claim result.size == @sitters.size
  claim every later in 0..result.size {
    every earlier in 0..later { name_key(result[earlier]) != name_key(result[later]) }
  }

  typed = @sitters.map(sitter => name_key(sitter.name))
  var names = List<Text>()
  for sitter in @sitters {
    trimmed = unicode.trim(sitter.name)
    plain: Text = if trimmed.is_empty() { "Sitter" } else { trimmed }
    var name = copy plain, number = 1

    // A number is passed over if it would make someone else's own name.
    while names.any(taken => name_key(taken) == name_key(name))
        or (number > 1 and typed.has(name_key(name))) {
      number += 1
      name = "{plain} {number}"
    }

    names.push(name)
  }

  names
}

// A lamp goes by its color, with a number if an earlier one has that color too.
pub fn Plan.lamp_name(self, index: Int) -> Text {
  gel = @lamps[index].gel
  earlier = @lamps[..index].count(lamp => lamp.gel == gel)
  if earlier == 0 { gel.label } else { "{gel.label} {earlier + 1}" }
}
