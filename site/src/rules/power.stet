// How often each uncommitted bloc holds the result in its hands. Here a bloc acts as one. A
// line-up is a choice for each of the other uncommitted blocs, and a bloc is decisive in a line-up
// if the outcome then depends on its own choice.
import ./chamber { Bloc, Chamber }
import ./outlook { Choice, Count, can_end_as, verdict }
import ./voting { Division, Rules }

must only panic explicitly

part proofs/power

// What blocs are supposed to choose among. The line-ups multiply with each bloc, so each has a
// limit that keeps the count quick enough to follow a drag.
pub table Options | max_blocs: Int {
  for_or_against  | 12
  any_choice      | 8
}

pub table choices_in(options: Options) -> List<Choice> {
  :for_or_against => [:aye, :no]
  :any_choice     => [:aye, :no, :abstain, :stay_away]
}

claim choices_in(:for_or_against) == [Choice.aye, :no] and choices_in(:any_choice) == Choice.all

pub data Power { decisive: Int, line_ups: Int }

// The votes so far, as a proof counts them.
spec data Tally { ayes: Int, noes: Int, abstaining: Int, absent: Int }

spec fn tally_of(division: Division) -> Tally {
  Tally {
    ayes: division.ayes,
    noes: division.noes,
    abstaining: division.abstaining,
    absent: division.absent,
  }
}

spec fn Tally.after(self, seats: Int, choice: Choice) -> Tally {
  match choice {
    :aye => Tally { ..self, ayes: @ayes + seats }
    :no => Tally { ..self, noes: @noes + seats }
    :abstain => Tally { ..self, abstaining: @abstaining + seats }
    :stay_away => Tally { ..self, absent: @absent + seats }
  }
}

spec fn Tally.rank(self, rules: Rules) -> Int {
  rules.ruling(@ayes, @noes, @abstaining, @absent).rank
}

// The tally that each line-up of the `others` leads to, with one entry for every line-up.
spec fn line_ups(start: Tally, others: [Bloc], choices: [Choice]) -> [Tally] {
  next = others.first() else return [start]
  choices.flat_map(choice => line_ups(start.after(next.seats, choice), others[1..], choices))
}

// Whether the choice of the last bloc decides between passing, a tie and losing.
spec fn hangs_on(rules: Rules, tally: Tally, seats: Int, choices: [Choice]) -> Bool {
  any one in choices {
    any other in choices {
      tally.after(seats, one).rank(rules) != tally.after(seats, other).rank(rules)
    }
  }
}

spec fn is_power_of(power: Power, chamber: Chamber, bloc: Bloc, choices: [Choice]) -> Bool {
  opaque

  others = chamber.uncommitted_blocs().filter(other => other.id != bloc.id)
  tallies = line_ups(tally_of(chamber.count().firm), others, choices)
  power.line_ups == tallies.size
    and power.decisive
      == tallies.count(tally => hangs_on(chamber.rules, tally, bloc.seats, choices))
}

// Each uncommitted bloc's power, by its id. Returns none if there are too many blocs to count.
pub fn powers(chamber: Chamber, options: Options) -> Map<Int, Power>? {
  claim (result is none)
    == (chamber.uncommitted_blocs().size > if options == :for_or_against { 12 } else { 8 })
  claim if result is some(found) {
    found.size == chamber.uncommitted_blocs().size and every bloc in chamber.uncommitted_blocs() {
      found.get(bloc.id) is some(power) and is_power_of(power, chamber, bloc, choices_in(options))
    }
  }

  // No bloc is said to matter to a vote that's already won or lost.
  claim if result is some(found) and verdict(chamber.rules, chamber.count()) != :open {
    every _, power in found { power.decisive == 0 }
  }

  blocs = chamber.uncommitted_blocs()
  if blocs.size > options.max_blocs { return none }

  choices = choices_in(options)
  Map.of(blocs, bloc => (bloc.id, power_of(chamber, bloc, choices)))
}

fn power_of(chamber: Chamber, bloc: Bloc, choices: [Choice]) -> Power {
  proved require choices.size <= 4 and chamber.uncommitted_blocs().size <= 12
  proved require chamber.uncommitted_blocs().has(bloc) and choices.has(:aye)
  claim is_power_of(result, chamber, bloc, choices)
  claim if verdict(chamber.rules, chamber.count()) != :open { result.decisive == 0 }

  (blocs, count) = (chamber.uncommitted_blocs(), chamber.count())
  others = blocs.filter(other => other.id != bloc.id)
  proof others_leave_one_out(blocs, bloc)
  prove count.uncommitted - others.sum(other => other.seats) == bloc.seats
  proof line_ups_multiply(tally_of(count.firm), others, choices)
  decisive = times_decisive(chamber.rules, count, others, choices)
  proof line_ups_are_few(choices.size, others.size)
  Power { decisive, line_ups: choices.size.checked_pow(others.size) else never }
}

// Tries every line-up of the `others`. Whoever is still uncommitted after them is the bloc in
// question.
fn times_decisive(rules: Rules, count: Count, others: [Bloc], choices: [Choice]) -> Int {
  proved require choices.size <= 4 and others.size <= 12
  proved require others.sum(other => other.seats) <= count.uncommitted
  proved require choices.has(:aye)
  spec start = tally_of(count.firm)
  spec seats = count.uncommitted - others.sum(other => other.seats)
  claim result
    == line_ups(start, others, choices).count(tally => hangs_on(rules, tally, seats, choices))
  claim if verdict(rules, count) != :open { result == 0 }
  claim result <= 4.power(others.size)

  next = others.first() else return if is_decisive(rules, count, choices) { 1 } else { 0 }
  proof line_ups_are_few(4, others.size - 1)
  var total = 0
  for at, choice in choices {
    invariant total
      == choices[..at]
        .flat_map(done => line_ups(start.after(next.seats, done), others[1..], choices))
        .count(tally => hangs_on(rules, tally, seats, choices))
    invariant if verdict(rules, count) != :open { total == 0 }
    invariant total <= at * 4.power(others.size - 1)

    total += times_decisive(rules, count.after(next.seats, choice), others[1..], choices)
  }

  total
}

// Turning a defeat into a missed quorum doesn't count, since the motion is lost either way.
fn is_decisive(rules: Rules, count: Count, choices: [Choice]) -> Bool {
  proved require choices.has(:aye)
  claim result == hangs_on(rules, tally_of(count.firm), count.uncommitted, choices)
  claim if verdict(rules, count) != :open { not result }

  if_for = rules.decide(count.if_all(:aye)).rank
  choices.any(choice => choice != :aye and rules.decide(count.if_all(choice)).rank != if_for)
}
