import ../plan/builders { sitter_with, standing }
import ../plan/frame { pixel_count, width }
import ../plan/lamp { Glow, Spot }
import ../plan/sitter { Sitter }
import ../plan/ticks { Span }
import ../plan/track { Track }
import ./light { Light, full_light }
import ./surface { Patch }

const dark = Plan { shutter: Span { from: 10, to: 50 }, covers: [Span { from: 20, to: 30 }] }

// The cloth is a plain gray that reflects half of the light.
fn film_of(plan: Plan, end: End) -> Film {
  backdrop: Surface = List.filled(pixel_count, Patch { red: 2048, green: 2048, blue: 2048 })
  var film = Film(Scene { plan, backdrop })
  film.seek(end)
  film
}

fn red_at(film: Film, x: Int, y: Int) -> Int { film.totals.pixels[y * width + x].red }

// She is at 200 until tick 30, and at 500 from tick 34.
fn walker() -> Sitter {
  sitter_with([(0, standing(200)), (34, standing(500))], travel: 4)
}

// It crosses the whole frame between ticks 10 and 20.
fn crossing(glow: Glow) -> Lamp {
  var path = Track(10, Spot { x: 0, y: 300, glow })
  path.set(20, Spot { x: width, y: 300, glow: :off })
  Lamp { gel: :gold, path }
}

test "a flash is caught only while the shutter is open and the lens uncovered" {
  (at, caught) = each((9, 0), (10, 1), (19, 1), (20, 0), (29, 0), (30, 1), (49, 1), (50, 0))
  film = film_of(Plan { ..dark, flashes: [Flash { at }] }, 60)
  expect red_at(film, 360, 230) == caught * full_light / 2
}

test "two flashes at one moment each count once, however often they're passed" {
  var film = film_of(Plan { ..dark, flashes: [Flash { at: 15 }, Flash { at: 15, power: 50 }] }, 0)
  for end in [16, 15, 16, 16, 60, 3, 40] {
    film.seek(end)
    expect red_at(film, 360, 230) == if end > 15 { full_light * 3 / 4 } else { 0 }
  }
}

test "flashes that are listed out of order, or are just alike, each count once" {
  twin = Flash { at: 15, power: 25 }
  flashes = [Flash { at: 40 }, twin, Flash { at: 25 }, twin, Flash { at: 12, power: 200 }]
  var film = film_of(Plan { ..dark, flashes }, 0)
  for (end, power) in [(41, 350), (13, 200), (26, 250)] {
    film.seek(end)
    expect red_at(film, 360, 230) == full_light / 2 * power / 100
  }
}

test "the room's light builds up for each tick that's exposed" {
  expect red_at(film_of(Plan { ..dark, room_light: 10 }, 60), 5, 5) == 30 * 600 * 2048
}

test "a lamp behind is hidden where the sitter is then, and not where she goes later" {
  film = film_of(Plan { ..dark, sitters: [walker()], lamps: [crossing(:behind)] }, 60)
  expect film.totals.pixels[300 * width + 200] == Light {}
  expect red_at(film, 500, 300) > 0
  in_front = film_of(Plan { ..dark, sitters: [walker()], lamps: [crossing(:front)] }, 60)
  expect red_at(in_front, 200, 300) > 0
}

// She walks from 200 to 500 in the first hundred ticks. The shutter is open for just one tick,
// when a flash fires and a lamp is held behind her way.
fn passing(tick: Int, lamp_x: Int) -> Plan {
  Plan {
    shutter: Span { from: tick, to: tick + 1 },
    flashes: [Flash { at: tick }],
    sitters: [sitter_with([(0, standing(200)), (100, standing(500))], travel: 100)],
    lamps: [Lamp { gel: :gold, path: Track(0, Spot { x: lamp_x, y: 124, glow: :behind }) }],
  }
}

test "a sitter on the move hides the cloth and a lamp, from her first step to her last" {
  (tick, x) = each((1, 200), (25, 247), (50, 350), (81, 472), (99, 500), (100, 500))
  plan = passing(tick, x)
  (lit, unlit) = (film_of(plan, 200).totals, film_of(Plan { ..plan, lamps: [] }, 200).totals)
  nose = 124 * width + x
  for face in [nose - 28, nose, nose + 28] {
    expect lit.pixels[face] == unlit.pixels[face]
    expect lit.pixels[face].red > 0 and lit.pixels[face].cloth == 0
  }

  for beside in [nose - 40, nose + 40] {
    expect lit.pixels[beside].red > unlit.pixels[beside].red
    expect unlit.pixels[beside].cloth == unlit.pixels[beside].total()
  }
}

test "scrubbing to and fro ends with the same film as going straight there" {
  lit = Plan { ..dark, room_light: 4, flashes: [Flash { at: 12 }, Flash { at: 32 }] }
  plan = Plan { ..lit, sitters: [walker()], lamps: [crossing(:behind)] }
  var film = film_of(plan, 60)
  for end in [13, 33, 12, 31, 45] { film.seek(end) }
  is_same = film.totals == film_of(plan, 45).totals
  expect is_same
}

const closing = Flash { at: 15, is_at_close: true }

test "a flash at Close comes once, with the last of the light, however often it's passed" {
  var film = film_of(Plan { ..dark, flashes: [closing] }, 0)
  for end in [16, 49, 50, 51, 49, 60, 50, 3] {
    film.seek(end)
    expect red_at(film, 360, 230) == if end >= 50 { full_light / 2 } else { 0 }
  }
}

test "a flash at Close is lost just when the lens is covered to the end" {
  (close, caught) = each((11, 1), (20, 1), (21, 0), (30, 0), (31, 1), (1200, 1))
  film = film_of(Plan { ..dark, shutter: Span { from: 10, to: close }, flashes: [closing] }, 1201)
  expect red_at(film, 360, 230) == caught * full_light / 2
}

test "a flash at Close catches a walker where the exposure leaves her" {
  plan = Plan { ..passing(50, 0), shutter: Span { from: 0, to: 51 }, flashes: [closing], lamps: [] }
  pixels = film_of(plan, 51).totals.pixels
  is_cloth = [200, 310, 322, 378, 390].map(x => pixels[124 * width + x].cloth > 0)
  expect is_cloth == [true, true, false, false, true]
}
