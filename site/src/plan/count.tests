// Worked examples of the count, and its seconds. The tests in which a model of the crew follows it
// are in crew.tests and crew_sitters.tests.
import ./builders { sitter_with, standing, touring }
import ./examples { Example }
import ./plan { Flash }
import ./sitter { Facing }
import ./ticks { Span, to_seconds }

fn script(plan: Plan) -> List<Text> {
  count_for(plan).map(line => "{to_seconds(line.at)} {line.words}")
}

test "the first example's count" {
  expect script(Example.twice_over.plan()) == [
    "-3 Places, please.",
    "-1 Ready.",
    "0 0",
    "1 Open.",
    "2 Flash!",
    "3 Gold on, behind.",
    "4 4",
    "4.5 Gold in front.",
    "6 Gold behind.",
    "7 7",
    "7.5 Gold in front.",
    "9 Gold behind.",
    "10 Gold off.",
    "11 11",
    "12 Cover. Awa, mark B, hands on hips, face your right.",
    "15 Awa, hold.",
    "16 Uncover.",
    "17 Flash!",
    "18 Teal on, behind.",
    "19 Teal in front.",
    "20 20",
    "20.5 Teal behind.",
    "21.5 Teal off.",
    "23 Close.",
  ]
}

test "a sitter who goes out of the frame is told to leave" {
  expect script(Example.visitor.plan()).has("8 Cover. Madou, leave to your left.")
}

fn heard_by_awa(plan: Plan) -> List<Text> {
  count_for(plan).map(line => line.words).filter(words => words.starts_with("Awa"))
}

test "a sitter who turns on the spot is told which way" {
  (from, to, call) = each(
    (Facing.right, Facing.left, "Awa, face your right."),
    (Facing.camera, Facing.right, "Awa, face your left."),
    (Facing.left, Facing.camera, "Awa, face the camera."),
  )
  placements = [from, to].map(facing => Placement { x: 360, pose: :standing, facing })
  expect heard_by_awa(touring(placements)) == [call, "Awa, hold."]
}

test "a sitter is given her pose past the edge, unless not even her hand will show" {
  (to, call) = each(
    (
      Placement { x: 730, pose: :offering, facing: :left },
      "Awa, mark B, hand out, face your right.",
    ),
    (
      Placement { x: 880, pose: :offering, facing: :left },
      "Awa, mark B, hand out, face your right.",
    ),
    (Placement { x: 880, pose: :standing }, "Awa, leave to your left."),
  )
  expect heard_by_awa(touring([Placement { x: 360, pose: :seated }, to])) == [call, "Awa, hold."]
}

test "a sitter who comes back into the picture is told her pose and her facing" {
  placements = [
    Placement { x: 240, pose: :seated },
    Placement { x: 920, pose: :proud },
    Placement { x: 500, pose: :proud },
  ]
  expect heard_by_awa(touring(placements)) == [
    "Awa, leave to your left.",
    "Awa, hold.",
    "Awa, mark B, hands on hips, face the camera.",
    "Awa, hold.",
  ]
}

test "a sitter who comes nearer in the wings isn't told to leave across the picture" {
  (from, to, call) = each(
    (-200, -150, "Awa, your left."),
    (920, 850, "Awa, your right."),
    (-200, -50, "Awa, mark A, stand, face the camera."),
    (920, 800, "Awa, mark A, stand, face the camera."),
  )
  placements = [from, to].map(standing)
  expect heard_by_awa(touring(placements)) == [call, "Awa, hold."]
}

test "a sitter who stays on her mark is told the side, and is told the mark when it's another" {
  var plan = touring([300, 315, 316].map(standing))
  plan.sitters.push(sitter_with([(0, standing(310))], name: "Madou", outfit: :suit))
  expect heard_by_awa(plan) == ["Awa, your left.", "Awa, hold.", "Awa, mark B.", "Awa, hold."]
}

test "a sitter who turns until her hand shows is given a mark, whose letter goes by Close" {
  (close, calls) = each(
    (140, "2 Awa, mark A, hand out, face your right. | 5 Awa, hold."),
    (
      160,
      "2 Awa, mark B, hand out, face your right. | 5 Awa, hold. | 7 Awa, mark A, stand, face the camera.",
    ),
  )
  reaching = Placement { x: 880, pose: :offering, facing: :left }
  awa = sitter_with([(0, standing(880)), (100, reaching), (200, standing(200))])
  plan = Plan { shutter: Span { from: 20, to: close }, sitters: [awa] }
  expect script(plan).filter(line => line.contains("Awa")).join(" | ") == calls
}

test "a sitter is told to hold before the flash that she arrives for" {
  var plan = Example.twice_over.plan()
  (plan.covers[0].to, plan.flashes[1].at) = (300, 300)
  expect script(plan).has("15 Awa, hold. Uncover. Flash!")
}

test "a lamp that goes off as the cover comes off is put out first" {
  var plan = Example.twice_over.plan()
  plan.covers[0] = Span { from: 190, to: 200 }
  expect script(plan).has("10 Gold off. Uncover.")
}

test "a flash at Close is called with it, and not at its own time" {
  var plan = Example.twice_over.plan()
  plan.flashes[1].is_at_close = true
  expect script(plan).filter(line => line.contains("Flash")) == ["2 Flash!", "23 Flash! Close."]
  expect script(plan).has("17 17")
  plan.flashes += [Flash { at: 460 }, Flash { at: 900, is_at_close: true }]
  expect script(plan).last() == "23 Flash! Flash! Close."
}

type WithinTenSeconds = Int where 0 <= it <= 200

test "the count is in order, and says each second unless a call is in its way" (
  closes: WithinTenSeconds,
  flashes: List<WithinTenSeconds>,
) {
  shutter = Span { from: closes / 3, to: closes + 1 }
  count = count_for(Plan { shutter, flashes: flashes.map(at => Flash { at }) })
  for index in 1..count.size { expect count[index - 1].at < count[index].at }
  expect count.last() == Line { at: shutter.to, words: "Close." }

  // A word takes six ticks to say.
  calls = count.filter(line => line.is_call)
  free = List.filled_by(closes / 20 + 1, second => second).filter(second => {
    not calls.any(call => call.at - 6 < 20 * second < call.at + 6 * call.words.words().list().size)
  })

  numbers = count.filter(line => not line.is_call).map(line => (line.at, line.words))
  expect numbers == free.map(second => (20 * second, "{second}"))
}
