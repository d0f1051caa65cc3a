// The notes on the decisive counts and the winning combinations.
import ../rules/combinations { Combination }
import ../rules/leanings { Basis, Counted }
import ../rules/outlook { Goal, hangs_on_quorum_alone }
import ../rules/power { Options, Power }
import ../wording { choosers, proviso }

pub fn times(power: Power) -> Text {
  "{power.decisive.with_commas()} of {power.line_ups.with_commas()}"
}

// What goes above the decisive counts if they're all 0 only because walkouts aren't counted.
pub fn why_none_is_decisive(counted: Counted) -> Text? {
  if counted.chamber.uncommitted_blocs().size <= Options.any_choice.max_blocs { return none }
  if not hangs_on_quorum_alone(counted.chamber.rules, counted.chamber.count()) { return none }
  "Votes against can't stop the motion, and only the loss of the quorum can{proviso(counted.basis)}."
}

pub fn too_many_blocs(counted: Counted, limit: Int) -> Text {
  blocs = counted.chamber.uncommitted_blocs().size.with_commas()
  "{blocs} blocs are {choosers(counted.basis)}, and this is worked out for up to {limit}. Place or join some of them."
}

// What a combination of blocs has to bring, given the members that the goal still needs.
pub fn requirement(goal: Goal, needed: Int?, basis: Basis) -> Text {
  sentence = match (goal, needed) {
    (:pass, none) => "No combination can pass the motion outright"
    (:block, none) => "No combination can be sure of stopping the motion by voting against"
    (:pass, some(0)) => "The motion already has all the votes it needs"
    (:block, some(0)) => "The motion is already stopped"
    (:pass, some(count)) => "With {more_votes(count)} in favour it passes, whatever the rest do"
    (:block, some(count)) => "With {more_votes(count)} against it is stopped, whatever the rest do"
  }

  "{sentence}{proviso(basis)}."
}

fn more_votes(count: Int) -> Text { count.with_noun("more vote", "more votes") }

pub fn partners(combination: Combination) -> Text {
  combination.blocs.map(bloc => bloc.name).join(" + ")
}
