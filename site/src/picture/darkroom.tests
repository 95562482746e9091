import ../plan/examples { Example }

fn printed_at(edit darkroom: Darkroom, plan: Plan, end: End) -> List<u8> {
  while not darkroom.develop(plan, end) {}
  darkroom.print(false).pixels
}

test "no pixel on the screen gets darker as the exposure goes on" {
  set_time_limit(2m)
  plan = Example.twice_over.plan()
  var darkroom = open_darkroom(plan), before = printed_at(edit darkroom, plan, 0)
  for end in [41, 130, 300, 341, 460] {
    after = printed_at(edit darkroom, plan, end)
    var darkened = 0
    for index, level in after {
      if level < before[index] { darkened += 1 }
    }

    expect darkened == 0
    before = after
  }
}

test "a darkroom that has had other plans and moments makes the same print as a fresh one" {
  set_time_limit(2m)
  (other, plan) = (Example.twice_over.plan(), Example.visitor.plan())
  var darkroom = open_darkroom(other)
  _ = printed_at(edit darkroom, other, 100)
  for end in [270, 100, 60] { _ = printed_at(edit darkroom, plan, end) }
  is_same = printed_at(edit darkroom, plan, 400) == finished_photograph(plan)
  expect is_same
}
