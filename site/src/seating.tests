fn plan_of(members: Int) -> Plan {
  var chamber = Chamber("Senate")
  chamber.add("Everyone", members, :undecided)
  plan(chamber)
}

test "every member has a seat inside the half circle, and no two overlap" {
  members = each(1, 2, 3, 4, 14, 15, 16, 90, 160, 435, 650)
  found = plan_of(members)
  (seats, radius) = (found.benches[0].seats, found.seat_radius)
  expect seats.size == members
  for at, seat in seats {
    expect seat.y + radius <= 0.0 and seat.x.hypot(seat.y) + radius <= outer_radius
    expect seats[..at].all(other => (seat.x - other.x).hypot(seat.y - other.y) > 2.0 * radius)
  }
}

test "the largest chamber and an empty one can be seated" {
  expect plan_of(10_000).benches[0].seats.size == 10_000
  expect plan(Chamber("Empty")).benches.is_empty()
}

test "those who are for sit on the left, whatever order they were entered in" {
  var chamber = Chamber("Senate")
  chamber.add("Noes", 20, :firmly_against)
  chamber.add("Ayes", 20, :firmly_for)
  [left, right] = plan(chamber).benches else panic("there are two blocs")
  expect left.bloc.name == "Ayes" and left.seats.all(seat => seat.x < 0.001)
  expect right.seats.all(seat => seat.x > -0.001)
}
