type Kind = Int where 0 <= it < 8

// These differ in one setting, and not in their titles.
fn plan_of(kind: Kind) -> Plan { Plan { ..Example.empty.plan(), room_light: kind + 1 } }

test "the shelf has the last five different plans that were put there, newest first" (
  kinds: List<Kind>,
) {
  var shelf = Shelf {}
  for kind in kinds { shelf.put(plan_of(kind)) }

  var newest = List<Kind>()
  for kind in reverse kinds {
    if newest.size < 5 and not newest.has(kind) { newest.push(kind) }
  }

  expect shelf.plans == newest.map(plan_of)
}

test "an example needs keeping once it's touched, unless its exact copy replaces it" {
  for example in Example.all {
    touched = Plan { ..example.plan(), room_light: 10 }
    expect not needs_keeping(example.plan(), touched) and not needs_keeping(touched, touched)
    expect needs_keeping(touched, example.plan())
    expect needs_keeping(touched, Plan { ..touched, cloth: :checks })
  }
}
