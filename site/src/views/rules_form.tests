import test_tabs { BrowserTab, css, open_tab, role, wait }
import ../rules/fixtures { at_least, chamber_of, three_conditions }
import ../rules/voting { Rules, Share }
import ../samples { Sample }
import ../steps { open_with, text_of }

with test_tabs

const tie_field = "On a tie, with exactly that share for"

fn preview(tab: BrowserTab) -> Text { text_of(tab, "#rules-preview") }

test "each common rule says what it takes in a house of 160" {
  (preset, needed, summary) = each(
    ("Simple majority", 81, "Needs more than half of the votes cast."),
    ("Absolute majority", 81, "Needs more than half of all seats."),
    ("Three fifths", 96, "Needs at least three fifths of all seats."),
    ("Two thirds", 107, "Needs at least two thirds of the votes cast."),
    (
      "Double majority",
      107,
      "Needs at least two thirds of the votes cast. It also needs more than half of all seats.",
    ),
  )
  tab = open_tab("/")
  tab.click("Edit the motion and rules")
  tab.click(preset)
  expect preview(tab) == "If all 160 vote, it takes {needed} to pass."
  tab.click("Save")
  expect text_of(tab, "#rules") == "{summary} The quorum is 81 present."
}

// The best case has 98 of 157 present, and 5/8 of 157 is 98.125.
test "rules that are entered by hand are kept and applied" {
  tab = open_tab("/")
  tab.click("Edit the motion and rules")
  tab.type("Motion", "Budget")
  tab.type("Chamber", "Diet")
  tab.type("Numerator", "5")
  tab.type("Denominator", "8")
  tab.type("Out of", "the members present")
  tab.type(tie_field, "the chair casts a vote for")
  tab.type("Quorum, in members", "100")
  tab.click("Abstainers count toward it")
  tab.click("Save")
  tab.reload()
  expect text_of(tab, "hgroup") == "Budget Diet, 160 seats"
  expect text_of(tab, "#rules")
    == "Needs more than 5/8 of the members present. On a tie, the chair casts a vote for. A tie is exactly 5/8 of the members present voting for. The quorum is 100 voting."
  expect text_of(tab, ".verdict h2") == "Certain to be defeated"
}

test "a level vote follows the rule for ties" {
  (rule, expected) = each(
    ("the motion falls", "Certain to be defeated"),
    ("the motion passes", "Certain to pass"),
    ("the chair casts a vote for", "Certain to pass"),
    ("the chair casts a vote against", "Certain to be defeated"),
    ("the chair decides, and hasn't said how", "Up to the chair"),
  )
  tab = open_with(chamber_of(Rules {}, 7, 7, []))
  tab.click("Edit the motion and rules")
  tab.type(tie_field, rule)
  tab.click("Save")
  expect text_of(tab, ".verdict h2") == expected
}

test "a share that's missing or over 1 is refused, and Cancel keeps the old rules" {
  tab = open_tab("/")
  tab.click("Edit the motion and rules")
  tab.type("Numerator", each("3", ""))
  tab.click("Save")
  expect tab.texts(role(:alert)) == ["The share has to be a fraction of at most 1, such as 2/3."]
  tab.click("Cancel")
  expect tab.is_disabled("Undo")
  tab.click("Edit the motion and rules")
  expect tab.value("Numerator") == "1"
}

test "rules that nothing could meet are pointed out" {
  tab = open_tab("/")
  tab.click("Edit the motion and rules")
  tab.type("Numerator", "2")
  expect preview(tab)
    == "Not even a unanimous vote passes outright. To ask for one, let a tie pass."
  tab.type("Quorum, in members", "161")
  expect preview(tab) == "No vote can count, since the quorum is more than the 160 members."
}

test "a blank quorum is none" {
  tab = open_tab("/")
  tab.click("Edit the motion and rules")
  tab.type("Quorum, in members", "")
  tab.click("Save")
  expect text_of(tab, "#rules") == "Needs more than half of the votes cast. No quorum is required."
}

test "saving the form untouched changes no rule" {
  share = Share { numerator: 3, denominator: 4 }
  rules = Rules {
    share,
    base: :all_seats,
    tie: :chair_for,
    quorum: 9,
    abstainers_make_quorum: false,
  }

  tab = open_with(
    chamber_of(each(rules, Rules { ..three_conditions, quorum_share: at_least(2, 5) }), 7, 7, [])
  )
  tab.click("Edit the motion and rules")
  tab.click("Save")
  expect tab.count(role(:dialog)) == 0 and tab.is_disabled("Undo")
}

test "a quorum of everyone, and a share that takes everyone, can be met" {
  rules = Rules { share: Share { numerator: 3, denominator: 4 }, quorum: 4 }
  tab = open_with(chamber_of(rules, 2, 2, []))
  expect text_of(tab, "#rules")
    == "Needs more than three quarters of the votes cast. The quorum is 4 present."
  tab.click("Edit the motion and rules")
  expect preview(tab) == "If all 4 vote, it takes 4 to pass."
}

fn enter_quorum(tab: BrowserTab, bound: Str, numerator: Str, denominator: Str) {
  tab.click("Edit the motion and rules")
  tab.type("Quorum", "{bound} a share of all seats")
  tab.type("Quorum numerator", numerator)
  tab.type("Quorum denominator", denominator)
}

test "a share takes the place of a fixed quorum, and the form says what it comes to" {
  (bound, numerator, denominator, share, members) = each(
    ("More than", "1", "2", "more than half", 81),
    ("At least", "1", "2", "at least half", 80),
    ("At least", "1", "3", "at least 1/3", 54),
    ("At least", "1", "1", "at least 100%", 160),
  )
  tab = open_tab("/")
  enter_quorum(tab, bound, numerator, denominator)
  expect text_of(tab, "#quorum-preview") == "With 160 seats, {share} comes to {members} members."
  tab.click("Abstainers count toward it")
  tab.click("Save")
  expect text_of(tab, "#rules")
    == "Needs more than half of the votes cast. The quorum is {share} of all seats, which comes to {members} voting."
}

test "a number takes the place of a share again, even one that was left unfinished" {
  tab = open_with(chamber_of(Rules { quorum_share: at_least(1, 2) }, 7, 7, []))
  enter_quorum(tab, "At least", "", "2")
  tab.type("Quorum", "A number of members")
  tab.type("Quorum, in members", "9")
  tab.click("Save")
  expect text_of(tab, "#rules")
    == "Needs more than half of the votes cast. The quorum is 9 present."
}

test "a quorum's share is refused if it's incomplete, out of range or more than the whole" {
  (numerator, denominator, complaint) = each(
    ("1", "1", "asks for more than the whole. To ask for everyone, choose “at least”."),
    ("1", "", "is incomplete. Give both numbers of its share."),
    ("4", "3", "is out of range. It has to be a fraction of at most 1, such as 2/3."),
    ("0", "3", "is out of range. A share's numbers go from 1 to 1,000."),
  )
  tab = open_tab("/")
  enter_quorum(tab, "More than", numerator, denominator)
  expect text_of(tab, "#quorum-preview") == "" and preview(tab) == ""
  tab.click("Save")
  expect tab.texts(role(:alert)) == ["The quorum {complaint}"]
  tab.click("Cancel")
  expect tab.is_disabled("Undo")
}

fn chosen(tab: BrowserTab) -> Text { text_of(tab, ".presets [aria-pressed=true]") }

test "a preset replaces the conditions with its own, and leaves the quorum alone" {
  preset = each(Preset.all)
  tab = open_with(
    chamber_of(Rules { ..three_conditions, quorum_share: at_least(2, 5) }, 75, 75, [])
  )
  tab.click("Edit the motion and rules")
  expect chosen(tab) == ""
  tab.click(preset.label)
  expect chosen(tab) == preset.label
  expect tab.count(css(".condition")) == if preset == :double { 1 } else { 0 }
  tab.click("Save")
  summary = text_of(tab, "#rules")
  expect summary.contains("It also needs") == (preset == :double)
  expect summary.ends_with(" The quorum is at least 2/5 of all seats, which comes to 60 present.")
}

test "a preset shows as chosen only while its conditions match" {
  tab = open_with(chamber_of(Rules {}, 75, 75, []))
  tab.click("Edit the motion and rules")
  tab.click("Double majority")
  expect preview(tab) == "If all 150 vote, it takes 100 to pass."
  (field, other, same) = each(
    ("Condition 1", "At least a share", "More than a share"),
    ("Condition 1 numerator", "", "1"),
    ("Condition 1 denominator", "3", "2"),
    ("Condition 1 out of", "the votes cast", "all seats"),
  )
  tab.type(field, other)
  expect chosen(tab) == ""
  tab.type(field, same)
  expect chosen(tab) == "Double majority"
  tab.click("Remove condition 1")
  expect chosen(tab) == "Two thirds"
}

fn bottom_of(tab: BrowserTab, selector: Str) -> F64 {
  box = tab.bounding_box(css(selector))
  box.y + box.height
}

// Whether it's wholly inside the dialog, and not behind the buttons.
fn is_in_sight(tab: BrowserTab, selector: Str) -> Bool {
  tab.bounding_box(css(selector)).y >= tab.bounding_box(css("dialog")).y
    and bottom_of(tab, selector) <= tab.bounding_box(css("dialog footer")).y
}

fn shows_buttons(tab: BrowserTab) -> Bool {
  bottom_of(tab, "dialog footer") <= bottom_of(tab, "dialog") <= 800.0
}

test "Save and Cancel stay in sight, and hide no field, preview or refusal" {
  set_time_limit(2m)
  longest = chamber_of(Rules { ..three_conditions, quorum_share: at_least(1, 2) }, 60, 60, [])
  tab = open_with(each(Sample.convention.chamber(), longest))
  tab.resize(each(1280, 390), 800)
  tab.click("Edit the motion and rules")
  wait(1s)
  expect shows_buttons(tab) and is_in_sight(tab, "dialog h2")
  while not tab.is_focused("Abstainers count toward it") {
    tab.press("tab")
    expect shows_buttons(tab) and is_in_sight(tab, "dialog :focus")
  }

  tab.scroll_by(css("dialog"), 0.0, 2000.0)
  wait(1s)
  expect shows_buttons(tab) and is_in_sight(tab, "#rules-preview")

  tab.type("Numerator", "")
  tab.click("Save")
  wait(1s)
  expect shows_buttons(tab) and is_in_sight(tab, "#problem")
}

test "the toast that an example brings doesn't cover Save and Cancel on a phone" {
  tab = open_tab("/")
  tab.resize(390, 800)
  tab.click("Examples")
  tab.click(Sample.convention.label)
  tab.click("Edit the motion and rules")
  wait(1s)
  expect bottom_of(tab, ".toast") <= tab.bounding_box(css("dialog footer")).y
}

test "Save names the first mistake from the top, and the number of members outlasts a share" {
  tab = open_tab("/")
  enter_quorum(tab, "More than", "2", "2")
  tab.type("Motion", "x".repeat(121))
  tab.type("Numerator", "3")
  tab.click("Add a condition")
  tab.type("Condition 1 numerator", "")
  tab.click("Save")
  expect text_of(tab, "#problem") == "The motion has 121 characters. Keep it to 120."
  tab.type("Motion", "Budget")
  expect text_of(tab, "#problem") == "The share has to be a fraction of at most 1, such as 2/3."
  tab.type("Numerator", "1")
  expect text_of(tab, "#problem") == "Condition 1 is incomplete. Give both numbers of its share."
  tab.type("Condition 1 numerator", "1")
  expect text_of(tab, "#problem").starts_with("The quorum asks for more than the whole.")
  tab.type("Quorum", "A number of members")
  expect tab.value("Quorum, in members") == "81" and text_of(tab, "#problem") == ""
  tab.click("Save")
  expect text_of(tab, "#rules").ends_with("more than half of all seats. The quorum is 81 present.")
}

// The field itself stops the form, so the page has no refusal of its own to show.
test "a main share or a number of members that's out of range keeps the form open" {
  (field, typed) =
    each(("Numerator", "0"), ("Denominator", "1001"), ("Quorum, in members", "10001"))
  tab = open_tab("/")
  tab.click("Edit the motion and rules")
  tab.type(field, typed)
  tab.click("Save")
  expect tab.count(role(:dialog)) == 1 and tab.value(field) == typed
  expect text_of(tab, "#problem") == "" and tab.is_disabled("Undo")
}

test "the main share may be the whole, even if a tie falls" {
  tab = open_tab("/")
  tab.click("Edit the motion and rules")
  tab.type("Numerator", "2")
  tab.click("Save")
  expect text_of(tab, "#rules").starts_with("Needs more than 100% of the votes cast.")
}
