fn events(owner_stay: Stay) -> List<(Int, Event)> {
  var found = List<(Int, Event)>()
  for elapsed in -5..30 {
    visit = Visit { elapsed, owner_stay, shadow_stay: 5 }
    if visit.event() is some(event) { found.push((elapsed, event)) }
  }

  found
}

test "an owner who stays less than ten minutes misses the shadow" {
  stay = each(1, 3, 9)
  expect events(stay)
    == [(0, :owner_arrives), (stay, :owner_leaves), (10, :shadow_arrives), (15, :shadow_leaves)]
}

test "an owner who stays ten minutes meets the shadow" {
  expect events(each(10, 13)) == [(0, :owner_arrives), (10, :they_meet)]
}
