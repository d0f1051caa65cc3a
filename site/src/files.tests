import test_tabs { TestFile, open_tab }
import ./rules/chamber { Bloc, Chamber }
import ./rules/fixtures { chamber_of, three_conditions, with_absent }
import ./rules/voting { Rules, more_than_half }
import ./samples { Sample }
import ./steps { cards, choose, open_file, open_with, starting_totals, text_of, totals }

// A control character is the longest kind in JSON, at six bytes.
test "the largest chamber that can be saved isn't too large to open" {
  blocs = List.filled_by(10_000, at => Bloc {
    id: 999_990_000 + at,
    name: "{at}".pad_end(60, fill: '\u{1}'),
    seats: 1,
    stance: :leaning_against,
    split_from: 999_000_000,
  })

  written = Written { name: "", motion: "", rules: Rules {}, blocs, next_id: 1_000_000_000 }
  expect 4_000_000 < json.encode(read(written) else panic("it keeps the rules")).size <= max_bytes
}

test "a saved file opens in another browser, with its rules" with test_tabs {
  tab = open_tab("/")
  tab.click("Save to a file")
  [saved] = tab.downloads() else panic("one file is saved")
  expect saved.name == "Harbour Bridge Bill.json"

  other = open_tab("/", browser: "office")
  open_file(other, "senate.json", json.encode(Sample.senate.chamber()))
  expect text_of(other, "#rules")
    == "Needs at least two thirds of all seats. The quorum is 46 present."
  open_file(other, "bridge.json", saved.body)
  expect text_of(other, "main") == text_of(tab, "main")
}

test "a file with the same blocs still brings its rules, but the same chamber is no change"
    with test_tabs {
  tab = open_tab("/")
  var chamber = Sample.assembly.chamber()
  open_file(tab, "same.json", json.encode(chamber))
  expect tab.is_disabled("Undo")
  chamber.rules.quorum = 159
  open_file(tab, "stricter.json", json.encode(chamber))
  expect text_of(tab, ".verdict h2") == "Certain to lack a quorum"
}

test "a CSV file is shown in the form before it's used" with test_tabs {
  tab = open_tab("/")
  open_file(tab, "diet.csv", "Party,Seats\nHats,30\nCaps,31\n")
  tab.click("Start")
  expect cards(tab, :undecided) == ["Hats 30", "Caps 31"]
}

test "a file that isn't a chamber leaves the board alone" with test_tabs {
  tab = open_tab("/")
  open_file(tab, "notes.json", `{"name": "Diet"}`)
  expect tab.is_visible("notes.json isn't a chamber that this page saved.")
  open_file(tab, "photo.txt", [0xff, 0xd8])
  expect tab.is_visible("photo.txt isn't UTF-8 text.")
  crowded = json.encode(Sample.senate.chamber()).replace(`"seats":33`, `"seats":9999`)
  open_file(tab, "crowd.json", crowded)
  expect tab.is_visible("crowd.json isn't a chamber that this page saved.")
  expect totals(tab) == starting_totals and tab.is_disabled("Undo")
}

const not_a_chamber = "edited.json isn't a chamber that this page saved."

test "a file whose quorum is misspelt isn't opened as if it had none" with test_tabs {
  tab = open_tab("/")
  edited = json.encode(Sample.walkout.chamber()).replace(`"quorum"`, `"quorom"`)
  open_file(tab, "edited.json", edited)
  expect text_of(tab, ".verdict h2") == "Still open" and tab.is_visible(not_a_chamber)
}

test "a file whose bloc is split from itself, and whose ids have run out, can still be worked on"
    with test_tabs {
  tab = open_tab("/")
  open_file(tab, "edited.json", concat([
    `{"name":"Diet","motion":"","rules":{},"next_id":9223372036854775807,"blocs":[`,
    `{"id":7,"name":"Hats","seats":30,"stance":"firmly_for","split_from":7}]}`,
  ]))
  tab.click("Options for Hats")
  expect not tab.is_visible("Rejoin Hats")
  tab.click("Split off rebels…")
  tab.click("Split")
  tab.reload()
  expect totals(tab) == "29 0 0 0 1 0 0"
  choose(tab, "Hats rebels", "Rejoin Hats")
  expect cards(tab, :firmly_for) == ["Hats 30"]
}

fn with_bad_names() -> Text {
  var blocs = List<Text>()
  for id, name in ["A", "a", "", "x".repeat(80)] {
    blocs.push(json.fill(`{"id":?,"name":?,"seats":?,"stance":"absent"}`, id, name, id + 1))
  }

  `{"name":"Diet","motion":"","rules":{},"next_id":4,"blocs":[` + blocs.join(",") + "]}"
}

const renamed = "Blocs whose names were blank, too long or repeated have been renamed."

test "a file's repeated, blank and long names are mended, and the page says so" with test_tabs {
  tab = open_tab("/")
  open_file(tab, "senate.json", json.encode(Sample.senate.chamber()))
  expect not tab.is_visible(renamed)
  open_file(tab, "edited.json", with_bad_names())
  expect cards(tab, :absent) == ["A 1", "a (2) 2", "Unnamed 3", "{"x".repeat(59)}… 4"]
  expect tab.is_visible(renamed)
}

test "the browser's copy has its repeated, blank and long names mended, and isn't lost"
    with test_tabs {
  tab = open_tab("/")
  tab.store(:local, "chamber", with_bad_names())
  tab.reload()
  expect cards(tab, :absent) == ["A 1", "a (2) 2", "Unnamed 3", "{"x".repeat(59)}… 4"]
}

test "a saved chamber isn't a list, so it keeps a bloc whatever that's called" with test_tabs {
  var chamber = chamber_of(Rules {}, 48, 40, [])
  chamber.add("Total", 88, :undecided)
  from_file = open_tab("/", browser: "office")
  open_file(from_file, "saved.json", json.encode(chamber))
  for tab in [from_file, open_with(chamber)] { expect cards(tab, :undecided) == ["Total 88"] }
}

fn strict_chamber() -> Chamber {
  rules = Rules { ..three_conditions, quorum_share: more_than_half }
  with_absent(chamber_of(rules, 60, 10, [31]), 19)
}

const strict_summary = "Needs more than half of the votes cast. It also needs at least three fifths of the members present, and at least half of all seats, and at least 65 votes for. The quorum is more than half of all seats, which comes to 61 present."

test "conditions and a quorum's share survive Save, Open, Undo and a reload, and reach other tabs"
    with test_tabs {
  tab = open_with(strict_chamber())
  tab.click("Save to a file")
  [saved] = tab.downloads() else panic("one file is saved")

  (first, second) = (open_tab("/", browser: "office"), open_tab("/", browser: "office"))
  plain = text_of(first, "#rules")
  open_file(first, "strict.json", saved.body)
  expect text_of(first, "#rules") == strict_summary and text_of(second, "#rules") == strict_summary
  first.click("Undo")
  expect text_of(first, "#rules") == plain and text_of(second, "#rules") == plain
  first.click("Redo")
  first.reload()
  expect text_of(first, "main") == text_of(tab, "main")
}

// Files that are already saved depend on these names.
test "conditions and a quorum's share are written as they first were" {
  expect json.encode(strict_chamber().rules).bytes == concat([
    `{"share":{"numerator":1,"denominator":2},"base":"votes_cast","tie":"falls","conditions":[`,
    `{"share":[{"bound":"at_least","share":{"numerator":3,"denominator":5}},"members_present"]},`,
    `{"share":[{"bound":"at_least","share":{"numerator":1,"denominator":2}},"all_seats"]},`,
    `{"votes":65}],"quorum":0,`,
    `"quorum_share":{"bound":"more_than","share":{"numerator":1,"denominator":2}},`,
    `"abstainers_make_quorum":true}`,
  ])
}

test "a file with a rule that the form would refuse is refused" with test_tabs {
  three_fifths = `"at_least","share":{"numerator":3,"denominator":5}`
  quorum = `"more_than","share":{"numerator":1,"denominator":2}`
  (was, now) = each(
    (`{"votes":65}`, `{"votes":65},{"votes":66}`),
    (`{"votes":65}`, `{"votes":0}`),
    (`{"votes":65}`, `{"votes":10001}`),
    (`{"votes":65}`, `{"votes":null}`),
    (`{"votes":65}`, `{"votes":65,"share":[]}`),
    (`,"members_present"`, ""),
    (three_fifths, `"at_least","share":{"numerator":4,"denominator":3}`),
    (three_fifths, `"more_than","share":{"numerator":1,"denominator":1}`),
    (three_fifths, `"at_least","share":{"numerator":3,"denominator":1001}`),
    (three_fifths, `"at_least","share":{"numerator":3}`),
    (quorum, `"more_than","share":{"numerator":1,"denominator":1}`),
    (quorum, `"more_than","share":{"numerator":0,"denominator":2}`),
    (quorum, `"more_than"`),
    (`"quorum":0`, `"quorum":9`),
    (`"conditions"`, `"condition"`),
  )
  tab = open_tab("/")
  open_file(tab, "edited.json", json.encode(strict_chamber()).replace(was, now))
  expect tab.is_visible("edited.json isn't a chamber that this page saved.")
  expect text_of(tab, "#chamber") == "Assembly of Valmere, 160 seats" and tab.is_disabled("Undo")
}

// The page wrote this file and this briefing before it had conditions.
test "an older chamber keeps its fixed quorum and its briefing" with test_tabs {
  older = concat([
    `{"name":"Assembly","motion":"A bill","rules":{"share":{"numerator":1,"denominator":2},`,
    `"base":"votes_cast","tie":"falls","quorum":81,"abstainers_make_quorum":true},"blocs":[`,
    `{"id":0,"name":"Red","seats":50,"stance":"firmly_for"},`,
    `{"id":1,"name":"Green","seats":40,"stance":"undecided"},`,
    `{"id":2,"name":"Blue","seats":30,"stance":"firmly_against"}],"next_id":3}`,
  ])
  tab = open_tab("/")
  if each(true, false) {
    open_file(tab, "older.json", older)
  } else {
    tab.store(:local, "chamber", older.utf8_lossy())
    tab.reload()
  }

  expect json.decode<Chamber>(older).rules == Rules { quorum: 81 }
  tab.click("Briefing")
  tab.click("Copy")
  expect tab.copied() == """
    A bill
    Assembly, 120 seats
    Needs more than half of the votes cast. The quorum is 81 present.

    Still open. 40 members are uncommitted. 11 more in favour would make it certain to pass. 30 more against would stop it.
    - Best case: Passes, 90–30 (61 to pass, 120 present). The uncommitted all vote for.
    - If leanings hold: Passes, 50–30 (41 to pass, 120 present). The undecided abstain.
    - Worst case: Defeated, 50–70 (61 to pass, 120 present). The uncommitted all vote against.
    Quorum at risk. Only 80 of the 81 required can be relied on. 40 members could break it by staying away.

    Where the blocs stand:
    - For, 50: Red 50
    - Undecided, 40: Green 40
    - Against, 30: Blue 30

    Line-ups in which each bloc is decisive, if each votes as one, for or against:
    - Green: 1 of 1 (1 of 1 if blocs may sit it out)

    Smallest combinations that would make it certain to pass:
    - Green (40 seats)
    """
}

fn saved_with(motion: Str) -> TestFile {
  tab = open_with(Chamber("Senate", motion))
  tab.click("Save to a file")
  [saved] = tab.downloads() else panic("one file is saved")
  saved
}

test "a file's name has as much of the motion as fits in 200 bytes, and the file has it all"
    with test_tabs {
  (piece, written, kept) =
    each(("🗳", 120, 48), ("议", 80, 65), ("ж", 120, 97), ("a", 120, 120), ("Budget", 1, 1))
  saved = saved_with(piece.repeat(written))
  expect saved.name == "{piece.repeat(kept)}.json"
  other = open_tab("/", browser: "office")
  open_file(other, saved.name, saved.body)
  expect text_of(other, "h1") == piece.repeat(written)
}

test "a chamber with no motion is saved as Chamber.json" with test_tabs {
  expect saved_with("").name == "Chamber.json"
}
