// What the page and the briefing say of the quorum.
import test_tabs { BrowserTab }
import ../briefing
import ../rules/chamber { Chamber }
import ../rules/fixtures { at_least, chamber_of, more_than, with_absent, with_leaners }
import ../rules/voting { Members, Rules }
import ../samples { Sample }
import ../steps { choose, drag, open_with, switched_on, text_of }

with test_tabs

test "abstainers are left out of a quorum of those voting" {
  var chamber = chamber_of(Rules { quorum: 13, abstainers_make_quorum: false }, 6, 4, [2])
  chamber.add("Neutrals", 5, :abstaining)
  expect text_of(open_with(chamber), ".quorum")
    == "Quorum out of reach. At most 12 can be voting, of 13 required."
}

// Ten are sure to vote and 14 can, so it takes three who don't to leave 11.
test "a quorum of those voting is at risk from abstainers too" {
  var chamber = chamber_of(Rules { quorum: 12, abstainers_make_quorum: false }, 8, 2, [4])
  chamber.add("Neutrals", 5, :abstaining)
  tab = open_with(chamber)
  expect text_of(tab, ".quorum")
    == "Quorum at risk. Only 10 of the 12 required can be relied on. 3 members could break it by not voting."
  expect text_of(tab, ".figures")
    == "8 to pass, 14 voting | 6 to pass, 10 voting | 6 to pass, 10 voting"
}

fn check_quorum_share(tab: BrowserTab, share: Str, members: Int, headline: Str) {
  expect text_of(tab, "#rules")
    == "Needs more than half of the votes cast. The quorum is {share} of all seats, which comes to {members} present."
  expect text_of(tab, ".quorum").ends_with(" present, of {members} required.")
  expect text_of(tab, ".verdict h2") == headline
}

test "half of all seats is one short of a quorum of more than half" {
  chamber = with_absent(chamber_of(Rules { quorum_share: more_than(1, 2) }, 30, 20, []), 50)
  check_quorum_share(open_with(chamber), "more than half", 51, "Certain to lack a quorum")
  expect briefing.write(chamber).contains(" of all seats, which comes to 51 present.\n")
  expect briefing.write(chamber).contains("At most 50 can be present, of 51 required.\n")
}

test "a quorum that's a share follows the chamber's seats" {
  rules = Rules { quorum_share: at_least(1, 2) }
  tab = open_with(with_absent(chamber_of(rules, 30, 20, []), 50))
  check_quorum_share(tab, "at least half", 50, "Certain to pass")
  choose(tab, "Ayes", "Split off rebels…")
  tab.click("Split")
  check_quorum_share(tab, "at least half", 50, "Certain to pass")

  tab.click("Add a bloc")
  tab.type("Name", "Vacant")
  tab.type("Seats", "1")
  tab.type("Stance", "Absent")
  tab.click("Add")
  check_quorum_share(tab, "at least half", 51, "Certain to lack a quorum")
  tab.click("Undo")
  check_quorum_share(tab, "at least half", 50, "Certain to pass")

  choose(tab, "Away", "Edit…")
  tab.type("Seats", "40")
  tab.click("Save")
  check_quorum_share(tab, "at least half", 45, "Certain to pass")
  choose(tab, "Away", "Remove")
  check_quorum_share(tab, "at least half", 25, "Certain to pass")
}

// Two thirds of all 19 seats is 13. Ten are sure to vote and 14 can.
test "a share of all seats counts the uncommitted among them" {
  rules = Rules { quorum_share: at_least(2, 3), abstainers_make_quorum: false }
  tab = open_with(with_absent(chamber_of(rules, 8, 2, [4]), 5))
  expect text_of(tab, "#rules").ends_with(" two thirds of all seats, which comes to 13 voting.")
  expect text_of(tab, ".quorum")
    == "Quorum at risk. Only 10 of the 13 required can be relied on. 2 members could break it by not voting."
}

test "a quorum that needs the leaners is assured only if they hold" {
  tab = switched_on(open_with(Sample.walkout.chamber()))
  expect text_of(tab, ".quorum")
    == "Quorum assured if leanings hold. At least 142 will be present, of 100 required."
}

fn with_quorum(quorum: Members) -> Chamber {
  with_leaners(chamber_of(Rules { quorum }, 60, 20, [5]), [], [15])
}

fn check_quorum_text(tab: BrowserTab, expected: Str) {
  expect text_of(tab, ".quorum") == expected
  tab.click("Briefing")
  tab.click("Copy")
  expect (tab.copied() else "").contains("\n{expected}\n")
}

test "the quorum says once that its figure counts on those who lean" {
  (quorum, headline, expected) = each(
    (
      51,
      "Certain to pass",
      "Quorum assured. At least 95 will be present if leanings hold, of 51 required.",
    ),
    (
      90,
      "Passes if leanings hold",
      "Quorum assured if leanings hold. At least 95 will be present, of 90 required.",
    ),
    (
      98,
      "Still open",
      "Quorum at risk. Only 95 of the 98 required can be relied on if leanings hold. 3 members could break it by staying away.",
    ),
    (
      101,
      "Certain to lack a quorum",
      "Quorum out of reach. At most 100 can be present, of 101 required.",
    ),
  )
  tab = switched_on(open_with(with_quorum(quorum)))
  expect text_of(tab, ".verdict h2") == headline
  check_quorum_text(tab, expected)
}

test "the quorum doesn't mention leanings with the switch off, or once the leaners are firm" {
  tab = open_with(with_quorum(51))
  if each(true, false) {
    check_quorum_text(tab, "Quorum assured. At least 80 will be present, of 51 required.")
  } else {
    drag(switched_on(tab), "Leaning against 1", :firmly_against)
    check_quorum_text(tab, "Quorum assured. At least 95 will be present, of 51 required.")
  }
}
