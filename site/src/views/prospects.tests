import test_tabs { css, open_tab }
import ../rules/voting { Rules }
import ../samples { Sample }
import ../steps { chamber_of, drag, open_with, text_of }

with test_tabs

// Of 160 members, 61 are for, 57 against, 2 abstain and 3 are away. So 155 vote, and 78 win.
test "the first chamber's vote is open" {
  tab = open_tab("/")
  expect text_of(tab, "#chamber") == "Assembly of Valmere, 160 seats"
  expect text_of(tab, "#rules")
    == "Needs more than half of the votes cast. The quorum is 81 present."
  expect text_of(tab, ".verdict")
    == "Still open 37 members are uncommitted. 17 more in favour would make it certain to pass. 21 more against would stop it."
  expect tab.texts(css(".scenarios li")) == [
    "Best case The uncommitted all vote for 78 to pass, 157 present 98–57 Passes",
    "If leanings hold The undecided abstain 68 to pass, 157 present 70–64 Passes",
    "Worst case The uncommitted all vote against 78 to pass, 157 present 61–94 Defeated",
  ]
  expect text_of(tab, ".quorum") == "Quorum assured. At least 120 will be present, of 81 required."
}

test "a bar's ayes and its winning post are drawn to scale" {
  tab = open_tab("/")
  track = tab.bounding_box(css(".scenarios li:first-child .track"))
  ayes = tab.bounding_box(css(".scenarios li:first-child [data-stance=firmly_for]"))
  post = tab.bounding_box(css(".scenarios li:first-child .post"))
  expect (ayes.width / track.width * 160.0).round() == 98.0
  expect ((post.x + 1.0 - track.x) / track.width * 160.0).round() == 78.0
}

test "a lean makes nothing certain, but a commitment does" {
  tab = open_tab("/")
  drag(tab, "Centre Party", :firmly_for)
  drag(tab, "Farmers' List", :leaning_for)
  expect text_of(tab, ".verdict h2") == "Still open"
  drag(tab, "Farmers' List", :firmly_for)
  expect text_of(tab, ".verdict")
    == "Certain to pass Nothing that the 19 members still uncommitted can do would change that."
}

// 88 of 150 are sure to attend and 147 can, so 48 absences would leave 99.
test "the worst case is a walkout when that's what would stop the motion" {
  tab = open_with(Sample.walkout.chamber())
  expect text_of(tab, ".verdict p")
    == "59 members are uncommitted. 12 more in favour would make it certain to pass. Too few are left to vote it down, but a walkout could stop it."
  expect text_of(tab, ".scenarios li:last-child")
    == "Worst case The uncommitted all stay away 45 to pass, 88 present 82–6 No quorum"
  expect text_of(tab, ".quorum")
    == "Quorum at risk. Only 88 of the 100 required can be relied on. 48 members could break it by staying away."
}

test "two thirds of 90 seats is 60, whoever attends" {
  tab = open_with(Sample.senate.chamber())
  expect text_of(tab, "#rules")
    == "Needs at least two thirds of all seats. The quorum is 46 present."
  expect text_of(tab, ".result") == "69–19 Passes | 55–23 Defeated | 45–43 Defeated"
  expect tab.count(css(".figures", text: "60 to pass, 88 present")) == 3
}

test "each kind of verdict is explained" {
  chair = Rules { tie: :chair_undeclared }
  (chamber, expected) = each(
    (chamber_of(chair, 5, 5, []), "Up to the chair The vote is tied. Every member is committed."),
    (chamber_of(Rules {}, 5, 5, []), "Certain to be defeated Every member is committed."),
    (
      chamber_of(Rules { quorum: 11 }, 9, 1, []),
      "Certain to lack a quorum Every member is committed.",
    ),
    (
      chamber_of(Rules { quorum: 11 }, 1, 9, [2]),
      "Cannot pass It's defeated if there's a quorum, even with every uncommitted member for it.",
    ),
    (
      chamber_of(chair, 4, 5, [1]),
      "Still open 1 member is uncommitted. At best it ties, and the chair decides. 1 more against would stop it.",
    ),
    (
      chamber_of(chair, 5, 4, [1]),
      "Still open 1 member is uncommitted. 1 more in favour would make it certain to pass. At worst it ties, and the chair decides.",
    ),
  )
  expect text_of(open_with(chamber), ".verdict") == expected
}

test "abstainers are left out of a quorum of those voting" {
  var chamber = chamber_of(Rules { quorum: 13, abstainers_make_quorum: false }, 6, 4, [2])
  chamber.add("Neutrals", 5, :abstaining)
  expect text_of(open_with(chamber), ".quorum")
    == "Quorum out of reach. At most 12 can be voting, of 13 required."
}

// Ten are sure to vote and 14 can, so it takes three who don't to leave 11.
test "a quorum of those voting is at risk from abstainers too" {
  var chamber = chamber_of(Rules { quorum: 12, abstainers_make_quorum: false }, 8, 2, [4])
  chamber.add("Neutrals", 5, :abstaining)
  tab = open_with(chamber)
  expect text_of(tab, ".quorum")
    == "Quorum at risk. Only 10 of the 12 required can be relied on. 3 members could break it by not voting."
  expect text_of(tab, ".figures")
    == "8 to pass, 14 voting | 6 to pass, 10 voting | 6 to pass, 10 voting"
}
