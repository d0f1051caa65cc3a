test "any condition is read back from the fields that show it" (condition: Condition) {
  expect of_condition(condition).condition() == condition
}

test "any quorum is read back from the fields that show it" (rules: Rules) {
  entry = of_quorum(rules)
  expect entry.number() == rules.quorum and entry.portion() == rules.quorum_share
}
