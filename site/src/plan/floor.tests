import ./builders { Early, Huddler, sitter_with, spaced, standing }
import ./examples { Example }
import ./sitter { Placement }
import ./ticks { Span, Tick }

fn floor_of(sitters: List<Sitter>, close: Tick = 1200) -> Floor {
  Floor(Plan { shutter: Span { from: 0, to: close }, sitters })
}

test "the examples' marks, of which there's none for someone who has left" {
  expect Example.all.map(example => Floor(example.plan()).marks)
    == [[195, 525], [150, 360, 570], [240, 490], []]
}

test "a place shares the latest mark if it's under 16 pixels from it, though the next is nearer" {
  awa = sitter_with(spaced([300, 315, 316].map(standing), 100))
  floor = floor_of([awa, sitter_with([(0, standing(310))])])
  expect floor.marks == [300, 316]
  expect [299, 300, 315, 316, 331, 332].map(x => floor.mark_at(x)) == [none, 0, 0, 1, 1, none]
}

test "a place is marked if only her hand shows there, and if she sets off before Close" {
  reaching = Placement { x: 880, pose: :offering, facing: :left }
  awa = sitter_with([(0, standing(880)), (100, reaching), (200, standing(200))])
  expect floor_of([awa], close: 40).marks == []
  expect floor_of([awa], close: 41).marks == [880]
  expect floor_of([awa], close: 140).marks == [880]
  expect floor_of([awa], close: 141).marks == [200, 880]
}

test "marks are lettered A to Z, and then AA, AB and so on" {
  expect [0, 1, 25, 26, 27, 51, 52, 70].map(index => letter(index))
    == ["A", "B", "Z", "AA", "AB", "AZ", "BA", "BS"]
  expect Set.of(List.filled_by(71, index => letter(index))).size == 71
}

test "the marks are those of someone who watches each tick, and then walks across the floor" (
  last: Early,
  cast: [Huddler; 3],
) {
  sitters = cast.map(huddler => huddler.sitter())

  // Whoever has set off before Close is on the way by then.
  var places = Set<Int>()
  for sitter in sitters {
    for tick in 0..=last + 1 {
      heading = sitter.stance(tick).to
      if is_in_frame(sitter.holding(heading)) { places.add(heading.x) }
    }
  }

  var expected = List<Across>(), latest = -1000
  for x in -200..=920 {
    if places.has(x) and x - latest >= 16 {
      expected.push(x)
      latest = x
    }
  }

  expect floor_of(sitters, close: last + 1).marks == expected
}
