import json
import test_tabs { BrowserTab, css, role, wait }
import ../rules/fixtures { at_least, chamber_of, double_majority, three_conditions, with_absent }
import ../rules/voting { Rules }
import ../steps { open_with, text_of }

with test_tabs

fn open_form(rules: Rules, ayes: Int = 60, noes: Int = 60) -> BrowserTab {
  tab = open_with(chamber_of(rules, ayes, noes, []))
  tab.click("Edit the motion and rules")
  tab
}

fn enter_share(tab: BrowserTab, number: Int, bound: Str, numerator: Str, denominator: Str) {
  tab.type("Condition {number}", "{bound} a share")
  tab.type("Condition {number} numerator", numerator)
  tab.type("Condition {number} denominator", denominator)
}

fn enter_votes(tab: BrowserTab, number: Int, votes: Str) {
  tab.type("Condition {number}", "At least a number")
  tab.type("Condition {number} votes", votes)
}

fn check_saves(tab: BrowserTab, rules: Rules) {
  tab.click("Save")
  expect tab.stored(:local, "chamber") == json.encode(chamber_of(rules, 60, 60, []))
}

test "three conditions can be added, and no more" {
  tab = open_form(Rules {})
  for _ in 0..3 { tab.click("Add a condition") }
  expect tab.is_disabled("Add a condition") and tab.is_focused("Condition 3")
  enter_share(tab, 1, "At least", "3", "5")
  tab.type("Condition 1 out of", "the members present")
  enter_share(tab, 2, "At least", "1", "2")
  enter_votes(tab, 3, "65")
  expect text_of(tab, "#rules-preview") == "If all 120 vote, it takes 72 to pass."
  check_saves(tab, three_conditions)
}

test "removing a condition leaves the others as they were typed, and makes room for another" {
  tab = open_form(three_conditions)
  tab.type("Condition 3 votes", "1,200")
  tab.click("Remove condition 2")
  expect tab.is_focused("Add a condition")
  tab.click("Add a condition")
  enter_votes(tab, 3, "7")
  check_saves(tab, Rules { conditions: [three_conditions.conditions[0], :votes(1200), :votes(7)] })
}

test "a motion passes once the condition that it missed is removed" {
  tab = open_with(with_absent(chamber_of(double_majority, 60, 20, []), 70))
  tab.click("Edit the motion and rules")
  tab.click("Remove condition 1")
  tab.click("Save")
  expect text_of(tab, ".verdict h2") == "Certain to pass"
  tab.click("Undo")
  expect text_of(tab, ".verdict h2") == "Certain to be defeated"
}

// The fault is in the second of three conditions.
fn check_refuses(tab: BrowserTab, complaint: Str) {
  expect tab.count(role(:alert)) == 0 and tab.count(css("#rules-preview")) == 0
  tab.click("Save")
  expect tab.texts(role(:alert)) == ["Condition 2 {complaint}"]
  tab.click("Cancel")
  expect tab.is_disabled("Undo")
}

test "a condition's share is refused if it's incomplete, out of range or more than the whole" {
  incomplete = "is incomplete. Give both numbers of its share."
  bad_term = "is out of range. A share's numbers go from 1 to 1,000."
  whole = "asks for more than the whole. To ask for everyone, choose “at least”."
  (bound, numerator, denominator, complaint) = each(
    ("At least", "4", "3", "is out of range. It has to be a fraction of at most 1, such as 2/3."),
    ("More than", "1", "1", whole),
    ("More than", "7", "7", whole),
    ("At least", "", "3", incomplete),
    ("At least", "1", "", incomplete),
    ("At least", "0", "3", bad_term),
    ("At least", "1", "1001", bad_term),
  )
  tab = open_form(three_conditions)
  enter_share(tab, 2, bound, numerator, denominator)
  check_refuses(tab, complaint)
}

test "a condition's votes are refused if they're blank or out of range" {
  (tab, votes) = (open_form(three_conditions), each("", "0", "-1", "10001"))
  enter_votes(tab, 2, votes)
  check_refuses(
    tab,
    if votes.is_empty() {
      "is incomplete. Give its number of votes."
    } else {
      "is out of range. Its votes have to be from 1 to 10,000."
    },
  )
}

test "a condition may ask for everyone, and only the fields of its kind are read" {
  tab = open_form(Rules { conditions: [:votes(1), :votes(1)] })
  enter_votes(tab, 1, "0")
  enter_share(tab, 1, "At least", "1", "1")
  expect text_of(tab, "#rules-preview") == "If all 120 vote, it takes 120 to pass."
  enter_share(tab, 2, "At least", "4", "3")
  enter_votes(tab, 2, "10000")
  check_saves(tab, Rules { conditions: [:share(at_least(1, 1), :all_seats), :votes(10_000)] })
}

test "more votes than there are seats are accepted, but the preview says they can't be met" {
  tab = open_form(Rules {}, ayes: 98, noes: 1)
  tab.click("Add a condition")
  enter_votes(tab, 1, "99")
  expect text_of(tab, "#rules-preview") == "If all 99 vote, it takes 99 to pass."
  enter_votes(tab, 1, "100")
  unmet = "Condition 1, at least 100 votes for, can't be met with 99 seats."
  expect text_of(tab, "#rules-preview") == unmet
  tab.type("Quorum, in members", "100")
  expect text_of(tab, "#rules-preview")
    == "No vote can count, since the quorum is more than the 99 members. {unmet}"
  tab.type("Quorum, in members", "")
  tab.click("Save")
  expect text_of(tab, ".verdict h2") == "Certain to be defeated"
}

test "the longest rules fit a phone, and a refusal is brought into sight" {
  tab = open_with(
    with_absent(
      chamber_of(
        Rules { ..three_conditions, tie: :chair_for, quorum_share: at_least(1, 1000) },
        1,
        4999,
        [],
      ),
      5000,
    )
  )
  tab.resize(340, 640)
  expect tab.count(css(".missed")) == 3 and not tab.overflows_horizontally(css("html"))
  tab.click("Edit the motion and rules")
  expect not tab.overflows_horizontally(css("dialog"))
  tab.type("Condition 1 numerator", "")
  tab.press_in("Motion", "enter")
  wait(1s)
  (dialog, alert) = (tab.bounding_box(css("dialog")), tab.bounding_box(css("#problem")))
  expect alert.y + alert.height <= dialog.y + dialog.height + 1.0
}

test "a condition's number that isn't a whole one stops the form" {
  tab = open_form(three_conditions)
  tab.type(each("Condition 1 numerator", "Condition 3 votes"), each("2.5", "ten"))
  tab.click("Save")
  expect tab.count(role(:dialog)) == 1
  tab.click("Cancel")
  expect tab.is_disabled("Undo")
}
