import ./count { count_for }
import ./examples { Example }
import ./setup { flash_settings }

const bare = Plan { shutter: Span { from: 20, to: 100 } }

test "the shutter's ends can't cross, and it keeps its length when it's moved whole" {
  (grip, wanted, from, to) = each(
    (Grip.start, 500, 99, 100),
    (Grip.end, -5, 20, 21),
    (Grip.whole, 50, 50, 130),
    (Grip.whole, 5000, 1120, 1200),
  )
  var plan = bare
  retime(edit plan, :shutter, grip, wanted)
  expect plan.shutter == Span { from, to }
}

test "adding something twice at one moment adds it once" {
  var plan = Example.twice_over.plan()
  before = items_of(plan).size
  for _ in 0..2 {
    expect add_flash(edit plan, 65) == :flash(2) and add_cover(edit plan, 65) == :cover(1)
    expect add_pose(edit plan, 0, 65) == :pose(0, 1) and add_spot(edit plan, 0, 65) == :spot(0, 1)
  }

  expect items_of(plan).size == before + 4
}

test "a new flash is its own, at the time that one at Close left or at Close itself" {
  var plan = Plan { ..bare, flashes: [Flash { at: 50, is_at_close: true }] }
  expect add_flash(edit plan, 50) == :flash(1) and add_flash(edit plan, 100) == :flash(2)
  expect plan.flashes.map(flash => flash.is_at_close) == [true, false, false]
}

test "a new flash is aimed at where the sitter is then" {
  var plan = Example.twice_over.plan()
  _ = add_flash(edit plan, 400)
  expect plan.flashes[2].aim == 525
}

test "a new pose takes 3 s to reach, and so does every move in an example" {
  var plan = bare
  _ = add_sitter(edit plan)
  _ = add_pose(edit plan, 0, 90)
  sitters = plan.sitters + Example.all.flat_map(example => example.plan().sitters)
  for sitter in sitters { expect sitter.moves.keys.all(key => key.value.travel == 60) }
}

test "a new sitter takes a name that's free, and goes with their last pose" {
  var plan = bare
  first = add_sitter(edit plan)
  _ = add_sitter(edit plan)
  remove(edit plan, first)
  _ = add_sitter(edit plan)
  expect plan.sitters.map(sitter => sitter.name) == ["Madou", "Awa"]
}

type Step = add(u8, Tick) | retime(u8, Grip, Int) | remove(u8)

fn add_any(edit plan: Plan, kind: u8, at: Tick) -> Item {
  match kind % 6 {
    0 => add_cover(edit plan, at)
    1 => add_flash(edit plan, at)
    2 if plan.sitters.size > 0 => add_pose(edit plan, 0, at)
    3 if plan.lamps.size > 0 => add_spot(edit plan, 0, at)
    4 => add_sitter(edit plan)
    else => add_lamp(edit plan, at)
  }
}

test "after any edits, everything is on the timeline" (steps: List<Step>) {
  var plan = bare
  for step in steps {
    items = items_of(plan)
    match step {
      :add(kind, at) => {
        added = add_any(edit plan, kind, at)
        expect items_of(plan).has(added)
      }
      :retime(pick, grip, tick) => retime(edit plan, items[pick % items.size], grip, tick)
      :remove(pick) => remove(edit plan, items[pick % items.size])
    }

    expect items_of(plan).all(item => time_of(plan, item, grip: :end) <= plan.length())
  }
}

test "whatever is moved or added, a flash at Close stays there and keeps its own time" (
  own_time: Tick,
  moves: List<(u8, Grip, Tick)>,
  added: List<Tick>,
) {
  closing = Flash { at: own_time, power: 35, is_at_close: true }
  var plan = Plan { ..bare, flashes: [closing] }
  for (pick, grip, tick) in moves {
    retime(edit plan, if pick % 3 == 0 { :flash(0) } else { :shutter }, grip, tick)
  }

  for at in added { _ = add_flash(edit plan, at) }

  close = plan.shutter.to
  expect plan.flashes[0] == closing and time_of(plan, :flash(0)) == close
  last = count_for(plan).last() else panic("a count ends with Close")
  expect last.at == close and last.words == "Flash! Close."
  earlier = Set.of(added).count(at => at < close)
  row = flash_settings(plan)[earlier]
  expect (row.name, row.time, row.power) == ("Flash {earlier + 1}", "at Close", "35%")
}
