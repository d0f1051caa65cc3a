import test_tabs { BrowserTab, css }
import ../rules/fixtures { chamber_of, double_majority, with_absent, with_leaners }
import ../rules/voting { Rules }
import ../samples { Sample }
import ../steps { leanings_switch, open_with, text_of }

with test_tabs

fn copied_briefing(tab: BrowserTab) -> Text {
  tab.click("Briefing")
  tab.click("Copy")
  tab.copied() else panic("nothing was copied")
}

// Either side needs 8 of the 14. The decisive counts were worked out by a separate script.
test "the briefing gives the whole count" {
  expect copied_briefing(open_with(Sample.council.chamber())) == """
    Sunday opening for the library
    Eastwick Town Council, 14 seats
    Needs more than half of the votes cast. On a tie, the chair decides, and hasn't said how. The quorum is 7 present.

    Still open. 4 members are uncommitted. 3 more in favour would make it certain to pass. 3 more against would stop it.
    - Best case: Passes, 9–5 (8 to pass, 14 present). The uncommitted all vote for.
    - If leanings hold: Chair decides, 6–6 (7 to pass, 14 present). The undecided abstain.
    - Worst case: Defeated, 5–9 (8 to pass, 14 present). The uncommitted all vote against.
    Quorum assured. At least 10 will be present, of 7 required.

    Where the blocs stand:
    - For, 5: Residents First 5
    - Leaning for, 1: Cllr Okafor 1
    - Undecided, 2: Old Town ward 2
    - Leaning against, 1: Cllr Brandt 1
    - Against, 5: Ratepayers 5

    Line-ups in which each bloc is decisive, if each votes as one, for or against:
    - Old Town ward: 4 of 4 (16 of 16 if blocs may sit it out)
    - Cllr Okafor: 2 of 4 (10 of 16 if blocs may sit it out)
    - Cllr Brandt: 2 of 4 (10 of 16 if blocs may sit it out)

    Smallest combinations that would make it certain to pass:
    - Old Town ward + Cllr Okafor (3 seats)
    - Old Town ward + Cllr Brandt (3 seats)
    """
}

test "a settled vote's briefing ends with the blocs" {
  text = copied_briefing(open_with(chamber_of(Rules {}, 9, 2, [3])))
  expect text.contains("\nCertain to pass. ") and text.ends_with("- Against, 2: Noes 2")
}

test "a briefing says how many combinations it leaves out" {
  text = copied_briefing(open_with(chamber_of(Rules {}, 5, 5, List.filled(5, 1))))
  expect text.ends_with("(3 seats)\n- and 2 more")
}

// The six can pass it with any of the seven single votes, and those can with all seven together.
test "a briefing with eight combinations leaves none out" {
  text = copied_briefing(open_with(chamber_of(Rules {}, 2, 2, [6, 1, 1, 1, 1, 1, 1, 1])))
  expect text.ends_with("Bloc 8 (7 seats)")
}

const only_the_quorum = "Votes against can't stop the motion, and only the loss of the quorum can."
const not_counted = "Abstaining and staying away aren't counted past 8 uncommitted blocs, so a bloc with 0 may still matter."

test "nine members who can only break the quorum aren't left looking as if none matters" {
  tab = open_with(chamber_of(Rules { quorum: 55 }, 40, 10, List.filled(9, 1)))
  expect tab.texts(css("#power .meter")) == List.filled(9, Text("0 of 256"))
  text = copied_briefing(tab)
  expect text.contains("\n{only_the_quorum}\nLine-ups in which")
  expect text.contains("\n- Bloc 9: 0 of 256\n{not_counted}\n")
  expect text_of(tab, "#power").starts_with("Who is decisive? {only_the_quorum}")
}

test "eight members who can only break the quorum have their walkouts counted, with no caveat" {
  tab = open_with(chamber_of(Rules { quorum: 55 }, 40, 10, List.filled(8, 1)))
  text = copied_briefing(tab)
  expect text.contains("\n- Bloc 8: 0 of 128 (2,835 of 16,384 if blocs may sit it out)\n")
  expect not text.contains(only_the_quorum) and not text.contains(not_counted)
  expect not text_of(tab, "#power").contains(only_the_quorum)
}

test "nine members whose votes matter only need the note on what isn't counted" {
  tab = open_with(chamber_of(Rules {}, 40, 40, List.filled(9, 1)))
  text = copied_briefing(tab)
  expect text.contains("\n- Bloc 9: 70 of 256\n{not_counted}\n")
  expect not text.contains(only_the_quorum) and not text_of(tab, "#power").contains(only_the_quorum)
}

const not_worked_out =
  "13 blocs are uncommitted. Decisive counts and combinations are worked out for up to 12."

test "a briefing says where thirteen blocs stand, and why they have no counts or combinations" {
  firm = each(5, 40)
  text = copied_briefing(open_with(chamber_of(Rules {}, firm, firm, List.filled(13, 1))))
  expect text.contains("\nStill open. ")
    and text.ends_with("- Against, {firm}: Noes {firm}\n\n{not_worked_out}")
}

test "a settled vote's briefing says nothing of the limit of twelve blocs" {
  text = copied_briefing(open_with(chamber_of(Rules {}, 60, 40, List.filled(13, 1))))
  expect text.contains("\nCertain to pass. ") and text.ends_with("- Against, 40: Noes 40")
}

test "a level vote that isn't a tie comes with what a tie is" {
  (ayes, noes, headline) = each((6, 6, "Certain to be defeated"), (7, 5, "Certain to pass"))
  var chamber = chamber_of(Rules { base: :members_present, tie: :chair_for }, ayes, noes, [])
  chamber.add("Neutrals", 2, :abstaining)
  tab = open_with(chamber)
  summary = "Needs more than half of the members present. On a tie, the chair casts a vote for. A tie is exactly half of the members present voting for. No quorum is required."
  expect text_of(tab, ".verdict h2") == headline and text_of(tab, "#rules") == summary
  expect copied_briefing(tab).contains("\n{summary}\n\n{headline}. ")
}

test "a briefing gives the conditions, and the tests that each defeated case missed" {
  chamber = with_absent(chamber_of(double_majority, 42, 20, [9, 6, 4]), 19)
  expect copied_briefing(open_with(chamber)).lines()[2..8] == [
    "Needs at least two thirds of the votes cast. It also needs more than half of all seats. No quorum is required.",
    "",
    "Still open. 19 members are uncommitted. 12 more in favour would make it certain to pass. 8 more against would stop it.",
    "- Best case: Passes, 61–20 (54 to pass, 81 present). The uncommitted all vote for.",
    "- If leanings hold: Defeated, 42–20 (51 to pass, 81 present). The undecided abstain. Missed: more than half of all seats (51 needed).",
    "- Worst case: Defeated, 42–39 (54 to pass, 81 present). The uncommitted all vote against. Missed: at least two thirds of the votes cast (54 needed); more than half of all seats (51 needed).",
  ]
}

test "with the leanings counted, a briefing says so and leaves each bloc where it stands" {
  tab = open_with(Sample.assembly.chamber())
  before = copied_briefing(tab)
  tab.click("Close")
  tab.click(leanings_switch)
  expect copied_briefing(tab) == """
    Harbour Bridge Bill
    Assembly of Valmere, 160 seats
    Needs more than half of the votes cast. The quorum is 81 present.

    “Count the leanings” is on. Blocs that lean are counted as voting that way, so only the undecided are left to choose.

    Still open. With the leanings counted, 21 members are undecided. 8 more in favour would pass it. 14 more against would stop it.
    - Best case: Passes, 91–64 (78 to pass, 157 present). The undecided all vote for.
    - If leanings hold: Passes, 70–64 (68 to pass, 157 present). The undecided abstain.
    - Worst case: Defeated, 70–85 (78 to pass, 157 present). The undecided all vote against.
    Quorum assured. At least 136 will be present if leanings hold, of 81 required.

    Where the blocs stand:
    - For, 61: Labour Union 50; Greens 11
    - Leaning for, 9: Coastal League 9
    - Undecided, 21: Centre Party 12; Farmers' List 6; Islanders 3
    - Leaning against, 7: Liberal Reform 7
    - Against, 57: National Party 45; Heritage 12
    - Abstaining, 2: Speaker's panel 2
    - Absent, 3: On leave 3

    Line-ups in which each bloc is decisive, if each votes as one, for or against:
    - Centre Party: 3 of 4 (15 of 16 if blocs may sit it out)
    - Farmers' List: 1 of 4 (7 of 16 if blocs may sit it out)
    - Islanders: 1 of 4 (3 of 16 if blocs may sit it out)

    Smallest combinations that would pass it, so long as leanings hold:
    - Centre Party (12 seats)
    - Farmers' List + Islanders (9 seats)
    """
  tab.click("Close")
  tab.click(leanings_switch)
  expect copied_briefing(tab) == before
}

test "with the leanings counted, the caveats count only the undecided" {
  tab = open_with(
    with_leaners(chamber_of(Rules { quorum: 55 }, 20, 10, List.filled(9, 1)), [5, 5, 5, 5], [])
  )
  tab.click(leanings_switch)
  reason = only_the_quorum.replace("can.", "can, so long as leanings hold.")
  expect text_of(tab, "#power").starts_with("Who is decisive? {reason}")
  text = copied_briefing(tab)
  expect text.contains("\n{reason}\nLine-ups in which")
  expect text.contains("\n- Bloc 9: 0 of 256\n{not_counted.replace("uncommitted", "undecided")}\n")
}

test "with the leanings counted, thirteen undecided blocs are still too many" {
  tab = open_with(with_leaners(chamber_of(Rules {}, 40, 40, List.filled(13, 1)), [1], [1]))
  tab.click(leanings_switch)
  expect copied_briefing(tab).ends_with("\n\n{not_worked_out.replace("uncommitted", "undecided")}")
}
