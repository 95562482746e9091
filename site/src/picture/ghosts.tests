import ../plan/frame { pixel_count }
import ../plan/plan { Flash }
import ../plan/sitter { Mark, Move, Sitter }
import ../plan/ticks { Span }
import ../plan/track { Track }
import ./surface { Patch, Surface, solid }

// Awa stands on the right for a flash at 10, and sits on the left for one at 90.
fn two_places() -> Plan {
  var moves = Track(0, Move { mark: Mark { x: 550, pose: :standing } })
  moves.set(80, Move { mark: Mark { x: 150, pose: :seated } })
  Plan {
    shutter: Span { from: 0, to: 100 },
    flashes: [Flash { at: 10, aim: 550 }, Flash { at: 90, aim: 150 }],
    sitters: [Sitter { name: "Awa", outfit: :boubou, dye: :white, moves }],
  }
}

fn seen(plan: Plan, end: Int) -> List<Text> {
  faces_on(Sheet(), plan, end).map(face => "{face.name} {face.pose.name}")
}

test "a face appears with the flash that shows it" {
  expect seen(two_places(), 10).is_empty()
  expect seen(two_places(), 11) == ["Awa standing"]
  expect seen(two_places(), 100) == ["Awa seated", "Awa standing"]
}

test "a face doesn't appear if its flash misses it, or the lens is covered" {
  var plan = two_places()
  plan.flashes[0].aim = 100
  expect seen(plan, 100) == ["Awa seated"]
  plan.covers.push(Span { from: 90, to: 91 })
  expect seen(plan, 100).is_empty()
}

test "the room's light shows a face that holds still, and not one that's passing" {
  plan = Plan { ..two_places(), flashes: [], room_light: 10 }
  expect seen(plan, 100) == ["Awa seated", "Awa standing"]
}

test "a face that's behind another sitter doesn't appear" {
  var plan = two_places()
  moves = Track(0, Move { mark: Mark { x: 150, pose: :standing } })
  plan.sitters.push(Sitter { name: "Madou", outfit: :suit, dye: :sky, moves })
  expect seen(plan, 100) == ["Madou standing", "Awa standing"]
}

test "one part of cloth to three of sitter is a quarter, and is marked inside the face alone" {
  cloth: Surface = List.filled(pixel_count, Patch { blue: 1000 })
  sitter: Surface = List.filled(pixel_count, Patch { red: 1000, sitter: solid })
  var sheet = Sheet()
  sheet.add(:room(300), sitter, 1)
  middle = Point(100.0, 100.0)
  expect cloth_share(sheet, middle) == 0
  sheet.add(:room(100), cloth, 1)
  expect cloth_share(sheet, middle) == 25

  var screen = List.filled(4 * pixel_count, u8(0))
  mark_ghosts(edit screen, sheet, [Face { name: "", pose: :seated, middle, cloth_percent: 25 }])
  expect screen[4 * (100 * width + 125)] == 111 and screen[4 * (100 * width + 135)] == 0
}
