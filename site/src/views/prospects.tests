import test_tabs { css, open_tab }
import ../briefing
import ../rules/chamber { Chamber }
import ../rules/fixtures {
  at_least, chamber_of, double_majority, more_than, three_conditions, with_absent,
}
import ../rules/voting { Rules, TieRule }
import ../samples { Sample }
import ../steps { drag, open_with, text_of }

with test_tabs

// Of 160 members, 61 are for, 57 against, 2 abstain and 3 are away. So 155 vote, and 78 win.
test "the first chamber's vote is open" {
  tab = open_tab("/")
  expect text_of(tab, "#chamber") == "Assembly of Valmere, 160 seats"
  expect text_of(tab, "#rules")
    == "Needs more than half of the votes cast. The quorum is 81 present."
  expect text_of(tab, ".verdict")
    == "Still open 37 members are uncommitted. 17 more in favour would make it certain to pass. 21 more against would stop it."
  expect tab.texts(css(".scenarios li")) == [
    "Best case The uncommitted all vote for 78 to pass, 157 present 98–57 Passes",
    "If leanings hold The undecided abstain 68 to pass, 157 present 70–64 Passes",
    "Worst case The uncommitted all vote against 78 to pass, 157 present 61–94 Defeated",
  ]
  expect text_of(tab, ".quorum") == "Quorum assured. At least 120 will be present, of 81 required."
}

test "a bar's ayes and its winning post are drawn to scale" {
  tab = open_tab("/")
  track = tab.bounding_box(css(".scenarios li:first-child .track"))
  ayes = tab.bounding_box(css(".scenarios li:first-child [data-stance=firmly_for]"))
  post = tab.bounding_box(css(".scenarios li:first-child .post"))
  expect (ayes.width / track.width * 160.0).round() == 98.0
  expect ((post.x + 1.0 - track.x) / track.width * 160.0).round() == 78.0
}

test "a lean makes nothing certain, but a commitment does" {
  tab = open_tab("/")
  drag(tab, "Centre Party", :firmly_for)
  drag(tab, "Farmers' List", :leaning_for)
  expect text_of(tab, ".verdict h2") == "Still open"
  drag(tab, "Farmers' List", :firmly_for)
  expect text_of(tab, ".verdict")
    == "Certain to pass Nothing that the 19 members still uncommitted can do would change that."
}

// 88 of 150 are sure to attend and 147 can, so 48 absences would leave 99.
test "the worst case is a walkout when that's what would stop the motion" {
  tab = open_with(Sample.walkout.chamber())
  expect text_of(tab, ".verdict p")
    == "59 members are uncommitted. 12 more in favour would make it certain to pass. Too few are left to vote it down, but a walkout could stop it."
  expect text_of(tab, ".scenarios li:last-child")
    == "Worst case The uncommitted all stay away 45 to pass, 88 present 82–6 No quorum"
  expect text_of(tab, ".quorum")
    == "Quorum at risk. Only 88 of the 100 required can be relied on. 48 members could break it by staying away."
}

test "two thirds of 90 seats is 60, whoever attends" {
  tab = open_with(Sample.senate.chamber())
  expect text_of(tab, "#rules")
    == "Needs at least two thirds of all seats. The quorum is 46 present."
  expect text_of(tab, ".result") == "69–19 Passes | 55–23 Defeated | 45–43 Defeated"
  expect tab.count(css(".figures", text: "60 to pass, 88 present")) == 3
}

test "each kind of verdict is explained" {
  chair = Rules { tie: :chair_undeclared }
  (chamber, expected) = each(
    (chamber_of(chair, 5, 5, []), "Up to the chair The vote is tied. Every member is committed."),
    (chamber_of(Rules {}, 5, 5, []), "Certain to be defeated Every member is committed."),
    (
      chamber_of(Rules { quorum: 11 }, 9, 1, []),
      "Certain to lack a quorum Every member is committed.",
    ),
    (
      chamber_of(Rules { quorum: 11 }, 1, 9, [2]),
      "Cannot pass It's defeated if there's a quorum, even with every uncommitted member for it.",
    ),
    (
      chamber_of(chair, 4, 5, [1]),
      "Still open 1 member is uncommitted. At best it ties, and the chair decides. 1 more against would stop it.",
    ),
    (
      chamber_of(chair, 5, 4, [1]),
      "Still open 1 member is uncommitted. 1 more in favour would make it certain to pass. At worst it ties, and the chair decides.",
    ),
  )
  expect text_of(open_with(chamber), ".verdict") == expected
}

// For a chamber with nobody uncommitted, whose three cases are all the same vote.
fn check_cases(chamber: Chamber, headline: Str, to_pass: Int, missed: [Str]) {
  tab = open_with(chamber)
  expect text_of(tab, ".verdict h2") == headline
  expect tab.texts(css(".figures")).count(text => text.starts_with("{to_pass} to pass, ")) == 3

  why = "Missed: {missed.join("; ")}."
  times = if missed.is_empty() { 0 } else { 3 }
  expect tab.texts(css(".missed")) == List.filled(times, why)
  lines = briefing.write(chamber).lines().filter(line => line.contains("Missed"))
  expect lines.size == times and lines.all(line => line.ends_with(". {why}"))
}

const defeated = "Certain to be defeated"
const passes = "Certain to pass"

test "a double majority names whichever of its two tests was missed" {
  thirds = "at least two thirds of the votes cast"
  half = "more than half of all seats (76 needed)"
  vote = each(0..5)
  (ayes, noes) = [(60, 20), (76, 38), (76, 39), (75, 39), (60, 20)][vote]
  var chamber = with_absent(chamber_of(double_majority, ayes, noes, []), 150 - ayes - noes)
  match vote {
    0 => check_cases(chamber, defeated, 76, [half])
    1 => check_cases(chamber, passes, 76, [])
    2 => check_cases(chamber, defeated, 77, ["{thirds} (77 needed)"])
    3 => check_cases(chamber, defeated, 76, ["{thirds} (76 needed)", half])
    else => {
      chamber.rules.conditions = []
      check_cases(chamber, passes, 54, [])
    }
  }
}

test "an open vote's cases, counts and combinations follow both majorities" {
  tab = open_with(with_absent(chamber_of(double_majority, 42, 20, [9, 6, 4]), 19))
  expect text_of(tab, ".verdict")
    == "Still open 19 members are uncommitted. 12 more in favour would make it certain to pass. 8 more against would stop it."
  expect tab.texts(css(".scenarios li")) == [
    "Best case The uncommitted all vote for 54 to pass, 81 present 61–20 Passes",
    "If leanings hold The undecided abstain 51 to pass, 81 present 42–20 Defeated Missed: more than half of all seats (51 needed).",
    "Worst case The uncommitted all vote against 54 to pass, 81 present 42–39 Defeated Missed: at least two thirds of the votes cast (54 needed); more than half of all seats (51 needed).",
  ]
  expect text_of(tab, "#power tbody tr")
    == "Bloc 1 9 3 of 4 13 of 16 | Bloc 2 6 1 of 4 5 of 16 | Bloc 3 4 1 of 4 3 of 16"
  expect text_of(tab, "#coalitions .partners") == "Bloc 1 9 Bloc 3 4 | Bloc 1 9 Bloc 2 6"
  tab.click("To block")
  expect text_of(tab, "#coalitions .partners") == "Bloc 1 9 | Bloc 2 6 Bloc 3 4"
}

test "the winning post stands at the highest figure that any test needs" {
  tab = open_with(with_absent(chamber_of(double_majority, 60, 20, []), 70))
  track = tab.bounding_box(css(".scenarios li:first-child .track"))
  post = tab.bounding_box(css(".scenarios li:first-child .post"))
  expect ((post.x + 1.0 - track.x) / track.width * 150.0).round() == 76.0
}

test "a tie that the chair could pass isn't a miss, but the condition beside it may be" {
  (tie, votes) = (each(TieRule.chair_undeclared, TieRule.chair_for), each(50, 51))
  chamber = with_absent(chamber_of(Rules { tie, conditions: [:votes(votes)] }, 50, 50, []), 20)
  if votes == 51 {
    check_cases(chamber, defeated, 51, ["at least 51 votes for (51 needed)"])
  } else if tie == :chair_for {
    check_cases(chamber, passes, 50, [])
  } else {
    check_cases(chamber, "Up to the chair", 51, [])
  }
}

test "the main test is named when it would defeat the motion on its own" {
  (tie, ayes, needed, or_tie) = each(
    (TieRule.falls, 50, 51, ""),
    (TieRule.chair_against, 50, 51, ""),
    (TieRule.chair_undeclared, 49, 51, ""),
    (TieRule.chair_for, 49, 50, ", or a tie"),
  )
  chamber = chamber_of(Rules { tie, conditions: [:votes(9)] }, ayes, 100 - ayes, [])
  main = "more than half of the votes cast{or_tie} ({needed} needed)"
  check_cases(chamber, defeated, needed, [main])
}

test "exactly half of all seats is at least half, but not more" {
  portion = each(at_least(1, 2), more_than(1, 2))
  rules = Rules { conditions: [:share(portion, :all_seats)] }
  chamber = with_absent(chamber_of(rules, 60, 10, []), 50)
  if portion.bound == :at_least {
    check_cases(chamber, passes, 60, [])
  } else {
    check_cases(chamber, defeated, 61, ["more than half of all seats (61 needed)"])
  }
}

test "of three conditions, only those that were missed are named" {
  var chamber = with_absent(chamber_of(three_conditions, 60, 10, []), 19)
  chamber.add("Neutrals", 31, :abstaining)
  check_cases(chamber, defeated, 65, [
    "at least three fifths of the members present (61 needed)",
    "at least 65 votes for (65 needed)",
  ])
}

test "every test needs a vote for, even if nobody votes" {
  var chamber =
    Chamber("", rules: Rules { tie: :carries, conditions: [:share(at_least(1, 2), :votes_cast)] })

  chamber.add("Neutrals", 5, :abstaining)
  check_cases(chamber, defeated, 1, List.filled(2, "at least half of the votes cast (1 needed)"))
}

test "no missed test is named without a quorum, or without further conditions" {
  if each(true, false) {
    chamber = chamber_of(Rules { conditions: [:votes(8)], quorum: 11 }, 1, 9, [])
    check_cases(chamber, "Certain to lack a quorum", 8, [])
  } else {
    check_cases(chamber_of(Rules {}, 1, 9, []), defeated, 6, [])
  }
}

test "the board doesn't jump as tests are missed and met" {
  tab = open_with(Sample.convention.chamber())
  tab.resize(1280, 900)
  height = tab.bounding_box(css(".overview")).height
  for bloc in ["Guild Members", "Northern List"] { drag(tab, bloc, :firmly_for) }
  expect tab.count(css(".missed")) == 0 and tab.bounding_box(css(".overview")).height == height
}
