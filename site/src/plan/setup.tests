import ./builders { sitter_with, standing }
import ./examples { Example }
import ./lamp { Glow, Spot }
import ./plan { Flash }
import ./ticks { Span }
import ./track { Track }

test "a sitter starts on the mark that she shares, or out of the frame if none of her shows" {
  sitters = [300, 315, 316, 880, -200, -50].map(x => sitter_with([(30, standing(x))]))
  starts = starts_for(Plan { shutter: Span { from: 0, to: 10 }, sitters })
  expect starts.map(start => "{start.name}: {start.mark}") == [
    "Awa: B",
    "Awa 2: B",
    "Awa 3: C",
    "Awa 4: out of frame, right",
    "Awa 5: out of frame, left",
    "Awa 6: A",
  ]
}

test "flashes are numbered by time and then as they were added, and lost ones are too" {
  var plan = Example.twice_over.plan()
  for (at, power) in [(460, 10), (40, 50), (240, 20), (40, 30), (19, 40), (320, 60)] {
    plan.flashes.push(Flash { at, power })
  }

  expect flash_settings(plan).map(flash => "{flash.name} {flash.time} {flash.power}") == [
    "Flash 1, lost 0.95 s 40%",
    "Flash 2 2 s 100%",
    "Flash 3 2 s 50%",
    "Flash 4 2 s 30%",
    "Flash 5, lost 12 s 20%",
    "Flash 6 16 s 60%",
    "Flash 7 17 s 100%",
    "Flash 8, lost 23 s 10%",
  ]
}

test "flashes at Close come after those before it and ahead of the rest, as they were added" {
  var plan = Plan { shutter: Span { from: 20, to: 100 } }
  for (at, is_at_close) in [(100, false), (500, true), (120, false), (0, true), (99, false)] {
    plan.flashes.push(Flash { at, is_at_close, power: 10 * (plan.flashes.size + 1) })
  }

  expect flash_settings(plan).map(flash => "{flash.name} {flash.time} {flash.power}") == [
    "Flash 1 4.95 s 50%",
    "Flash 2 at Close 20%",
    "Flash 3 at Close 40%",
    "Flash 4, lost 5 s 10%",
    "Flash 5, lost 6 s 30%",
  ]
  plan.covers.push(Span { from: 90, to: 100 })
  expect flash_settings(plan)[1].name == "Flash 2, lost"
}

test "a lamp has a stretch until it's put out, and one that's left on lasts until Close" {
  glows: List<Glow> = [:behind, :front, :off, :off, :front, :off, :behind]
  var path = Track(10, Spot { x: 0, y: 0 })
  for index, glow in glows { path.set(10 + 10 * index, Spot { x: 0, y: 0, glow }) }
  lamp = Lamp { gel: :gold, path }
  lit = [10, 25, 70, 99].map(close => lamp.stretches(close).map(span => "{span.from}-{span.to}"))
  expect lit.map(spans => spans.join(" ")) == ["", "10-25", "10-30 50-60", "10-30 50-60 70-99"]
}

test "a lamp that Close finds between two points is measured where it has got to" {
  var path = Track(0, Spot { x: 160, y: 540 })
  path.set(40, Spot { x: 560, y: 140 })
  expect [0, 20].map(tick => whereabouts(Lamp { gel: :gold, path }, tick, 270))
    == ["0 s (75 cm left, 0 cm up)", "1 s (middle, 68 cm up)"]
}
