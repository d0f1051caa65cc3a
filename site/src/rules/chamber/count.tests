test "each stance is counted in its place, and a lean isn't a commitment" {
  var chamber = Chamber("Senate")
  for at, stance in Stance.all { chamber.add(stance.label, 1 << at, stance) }
  firm = Division { ayes: 1, noes: 16, abstaining: 32, absent: 64 }
  expect chamber.count() == Count { firm, uncommitted: 14 }
  expect chamber.if_leanings_hold() == Division { ayes: 3, noes: 24, abstaining: 36, absent: 64 }
}
