import ./combinations { smallest }
import ./drawn { Drawn, with_leaners_moved }
import ./outlook { Goal }
import ./power { Options, powers }
import ./voting { Rules }

test "counting the leanings gives what moving those blocs would" (drawn: Drawn) {
  chamber = drawn.chamber()
  (firmed, moved) = (counted(chamber, :leanings).chamber, with_leaners_moved(chamber))
  expect firmed.count() == moved.count() and firmed.if_leanings_hold() == chamber.if_leanings_hold()
  for options in Options.all { expect powers(firmed, options) == powers(moved, options) }
  for goal in Goal.all { expect smallest(firmed, goal) == smallest(moved, goal) }
  expect counted(chamber, :firm_votes).chamber == chamber
}

fn leaning_for(rules: Rules, ayes: Int, leaning: Int, noes: Int) -> Chamber {
  var chamber = Chamber("Senate", rules: rules)
  chamber.add("Ayes", ayes, :firmly_for)
  chamber.add("Leaners", leaning, :leaning_for)
  chamber.add("Noes", noes, :firmly_against)
  chamber
}

test "a win rests on the leanings until the firm votes outnumber all the rest" {
  (ayes, rests_on_leanings) = each((15, true), (16, false))
  expect verdict_on(leaning_for(Rules {}, ayes, 5, 10), :leanings)
    == Finding { answer: Verdict.certain(:passes), rests_on_leanings }
}

test "a quorum rests on the leanings until the firm members make it" {
  (needed, rests_on_leanings) = each((31, true), (30, false))
  expect quorum_on(leaning_for(Rules { quorum: needed }, 20, 5, 10), :leanings)
    == Finding { answer: Quorum.assured, rests_on_leanings }
}
