import ./examples { Example }
import ./sitter { Facing, Move, Outfit, Placement, Pose, Sitter }
import ./ticks { Span, Tick }
import ./track { Track }

// She takes 3 s to get to each place, and is there by 5 s, 10 s and so on.
fn sitter_at(placements: [Placement]) -> Sitter {
  var moves = Track(0, Move(placements[0]))
  for index, placement in placements { moves.set(100 * index, Move(placement)) }
  Sitter { name: "Awa", outfit: :boubou, dye: :white, moves }
}

fn standing(x: Across) -> Placement { Placement { x, pose: :standing } }

fn floor_of(sitters: List<Sitter>, close: Tick = 1200) -> Floor {
  Floor(Plan { shutter: Span { from: 0, to: close }, sitters })
}

test "the examples' marks, of which there's none for someone who has left" {
  expect Example.all.map(example => Floor(example.plan()).marks)
    == [[195, 525], [150, 360, 570], [240, 490], []]
}

test "a place shares the latest mark if it's under 16 pixels from it, though the next is nearer" {
  floor = floor_of([sitter_at([300, 315, 316].map(standing)), sitter_at([standing(310)])])
  expect floor.marks == [300, 316]
  expect [299, 300, 315, 316, 331, 332].map(x => floor.mark_at(x)) == [none, 0, 0, 1, 1, none]
}

test "a place is marked if only her hand shows there, and if she sets off before Close" {
  reaching = Placement { x: 880, pose: :offering, facing: :left }
  awa = sitter_at([standing(880), reaching, standing(200)])
  expect floor_of([awa], close: 40).marks == []
  expect floor_of([awa], close: 41).marks == [880]
  expect floor_of([awa], close: 140).marks == [880]
  expect floor_of([awa], close: 141).marks == [200, 880]
}

test "marks are lettered A to Z, and then AA, AB and so on" {
  expect [0, 1, 25, 26, 27, 51, 52, 70].map(index => letter(index))
    == ["A", "B", "Z", "AA", "AB", "AZ", "BA", "BS"]
  expect Set.of(List.filled_by(71, index => letter(index))).size == 71
}

type Early = Int where 0 <= it <= 12
type Offset = Int where 0 <= it <= 40
type Huddle = left_wing | middle | right_wing
data Key { at: Early, huddle: Huddle, offset: Offset, pose: Pose, facing: Facing, slowness: Early }

fn Key.move(self) -> Move {
  x = match @huddle {
    :left_wing => -130 + @offset
    :middle => 340 + @offset
    :right_wing => 810 + @offset
  }

  Move { placement: Placement { x, pose: @pose, facing: @facing }, travel: @slowness + 1 }
}

test "the marks are those of someone who watches each tick, and then walks across the floor" (
  last: Early,
  cast: [(Outfit, Key, List<Key>); 3],
) {
  sitters = cast.map(((outfit, first, rest)) => {
    var moves = Track(first.at, first.move())
    for key in rest { moves.set(key.at, key.move()) }
    Sitter { name: "", outfit, dye: :white, moves }
  })

  // Whoever has set off before Close is on the way by then.
  var places = Set<Int>()
  for sitter in sitters {
    for tick in 0..=last + 1 {
      heading = sitter.stance(tick).to
      if is_in_frame(sitter.holding(heading)) { places.add(heading.x) }
    }
  }

  var expected = List<Across>(), latest = -1000
  for x in -200..=920 {
    if places.has(x) and x - latest >= 16 {
      expected.push(x)
      latest = x
    }
  }

  expect floor_of(sitters, close: last + 1).marks == expected
}
