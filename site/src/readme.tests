// The worked example in README.md, step by step, and the same chamber with a quorum.
import test_tabs { BrowserTab, css, open_tab }
import ./steps { leanings_switch, text_of }

with test_tabs

fn started_from_the_list() -> BrowserTab {
  tab = open_tab("/")
  tab.click("New chamber")
  tab.paste(css("#list"), """
    Red, 44, for
    Blue, 40, against
    Green, 8, leaning for
    Gold, 5, undecided
    Grey, 3, undecided
    """)
  tab.click("Start")
  tab
}

test "the README's list gives the answers that it shows" {
  tab = started_from_the_list()
  expect text_of(tab, "#chamber") == "100 seats"
  expect text_of(tab, "#rules") == "Needs more than half of the votes cast. No quorum is required."
  expect text_of(tab, ".verdict")
    == "Still open 16 members are uncommitted. 7 more in favour would make it certain to pass. 10 more against would stop it."
  expect text_of(tab, ".result") == "60–40 Passes | 52–40 Passes | 44–56 Defeated"
  expect text_of(tab, "#power td:is(:nth-child(1), :nth-child(3))")
    == "Green | 3 of 4 | Gold | 1 of 4 | Grey | 1 of 4"
  expect text_of(tab, ".partners") == "Green 8 | Gold 5 Grey 3"
  tab.click("To block")
  expect text_of(tab, ".partners") == "Green 8 Grey 3 | Green 8 Gold 5"
  tab.click(leanings_switch)
  expect text_of(tab, ".verdict h2") == "Passes if leanings hold"
  tab.click(leanings_switch)
  tab.click("To pass")
  tab.click("Try Green")
  expect text_of(tab, ".verdict h2") == "Certain to pass"
}

test "a quorum of those voting, added to the README's list, counts on Green's lean" {
  (members, expected) = each(
    ("80", "Quorum assured. At least 92 will be voting if leanings hold, of 80 required."),
    (
      "95",
      "Quorum at risk. Only 92 of the 95 required can be relied on if leanings hold. 6 members could break it by not voting.",
    ),
  )
  tab = started_from_the_list()
  tab.click(leanings_switch)
  tab.click("Edit the motion and rules")
  tab.type("Quorum, in members", members)
  tab.click("Abstainers count toward it")
  tab.click("Save")
  expect text_of(tab, ".quorum") == expected
}
