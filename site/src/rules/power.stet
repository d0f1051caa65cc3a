// How often each uncommitted bloc holds the result in its hands. Here a bloc acts as one. A
// line-up is a choice for each of the other uncommitted blocs, and a bloc is decisive in a line-up
// if the outcome then depends on its own choice.
import ./chamber { Bloc, Chamber }
import ./outlook { Choice, Count, can_end_as, verdict }
import ./voting { Members, Rules }

// What blocs are supposed to choose among. The line-ups multiply with each bloc, so each has a
// limit that keeps the count quick enough to follow a drag.
pub table Options | max_blocs: Int {
  for_or_against  | 12
  any_choice      | 8
}

pub table choices_in(options: Options) -> List<Choice> {
  :for_or_against => [:aye, :no]
  :any_choice     => [:aye, :no, :abstain, :stay_away]
}

pub data Power { decisive: Int, line_ups: Int }

// Each uncommitted bloc's power, by its id. Returns none if there are too many blocs to count.
pub fn powers(chamber: Chamber, options: Options) -> Map<Int, Power>? {
  blocs = chamber.uncommitted_blocs()
  if blocs.size > options.max_blocs { return none }

  (count, choices) = (chamber.count(), choices_in(options))
  Map.of(blocs, bloc => {
    others = blocs.filter(other => other.id != bloc.id).map(other => Members(other.seats))
    decisive = times_decisive(chamber.rules, count, others, choices)
    (bloc.id, Power { decisive, line_ups: choices.size.pow(others.size) })
  })
}

// Tries every line-up of the `others`. Whoever is still uncommitted after them is the bloc in
// question.
fn times_decisive(rules: Rules, count: Count, others: [Members], choices: [Choice]) -> Int {
  // No bloc is said to matter to a vote that's already won or lost.
  claim if verdict(rules, count) != :open { result == 0 }

  next = others.first() else return if is_decisive(rules, count, choices) { 1 } else { 0 }
  var total = 0
  for choice in choices {
    total += times_decisive(rules, count.after(next, choice), others[1..], choices)
  }

  total
}

// Turning a defeat into a missed quorum doesn't count, since the motion is lost either way.
fn is_decisive(rules: Rules, count: Count, choices: [Choice]) -> Bool {
  if_for = rules.decide(count.if_all(:aye)).rank
  choices.any(choice => rules.decide(count.if_all(choice)).rank != if_for)
}
