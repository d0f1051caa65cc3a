// What the rules form says that the rules come to, before they're saved.
import ../rules/voting { Division, Members, Portion, Rules }
import ../wording { members, seats }
import ./summary { bound_label, condition_label, share_label }

// What the rules come to if every member votes, so that a mistake in them is easy to see.
pub fn full_house(rules: Rules, size: Members) -> Text {
  unanimous = Division { ayes: size }
  var obstacles = List<Text>()
  if rules.quorum_of(size) > size {
    obstacles.push("No vote can count, since the quorum is more than the {members(size)}.")
  } else if rules.ayes_for_main_test(unanimous) > size {
    obstacles.push("Not even a unanimous vote passes outright. To ask for one, let a tie pass.")
  }

  for at, condition in rules.conditions {
    if condition.ayes_needed(unanimous) <= size { continue }
    needs = condition_label(condition)
    obstacles.push("Condition {at + 1}, {needs}, can't be met with {seats(size)}.")
  }

  if not obstacles.is_empty() { return obstacles.join(" ") }
  "If all {size.with_commas()} vote, it takes {rules.ayes_to_pass(unanimous).with_commas()} to pass."
}

pub fn quorum_share(portion: Portion, size: Members) -> Text {
  required = members(Rules { quorum_share: portion }.quorum_of(size))
  "With {seats(size)}, {bound_label(portion.bound)} {share_label(portion.share)} comes to {required}."
}
