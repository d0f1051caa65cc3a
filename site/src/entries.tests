test "any condition is read back from the fields that show it" (condition: Condition) {
  expect of_condition(condition).condition() == condition
}
