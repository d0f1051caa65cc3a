# Chamber Vote Count Board

A web page for answering "could this motion pass?". Sort a chamber's blocs from firmly for to firmly against, and it gives the best and worst outcomes, whether enough members will attend, which blocs are decisive, and the smallest combinations that win. It has no server, and keeps your chamber in the browser. It's written in Stet, whose pages are experimental.

    stet run --watch    # serves it at http://127.0.0.1:8080, with Node 22.15 or later
    stet test           # runs the tests, some of them in Chromium
    stet prove          # proves the claims
    stet release        # writes the site to site/dist

## Using it

- Start from one of the invented **Examples**, or choose **New** and type or paste lines such as `Labour, 48, for`. **Open** takes the same list as a CSV file, or a chamber from **Save**.
- Under **Rules**, set the share needed, what it's a share of, the rule for ties and the quorum.
- Drag blocs among the columns. From the keyboard, press Space on a card's handle, then the arrows, then Space.
- A card's menu splits off rebels or abstainers, joins blocs, and moves, edits or removes one.
- **Try** puts a winning combination on the board, and **Briefing** gives the count as text for a reply.
- Every change can be undone, until the page is reloaded or another tab changes the chamber.

## The rules that it keeps

1. Splitting and joining blocs never changes the number of seats.
2. A result is called certain only if no choice by the uncommitted members could change it.
3. Thresholds are tested with exact whole numbers, using the chamber's rule for ties.

The brief leaves these open, and the page settles them like this.

- **Uncommitted** means undecided or leaning either way. Each such member may vote for, vote against, abstain or stay away, whatever their bloc does. So a safe majority isn't certain while a walkout could break the quorum.
- **Abstaining** is a seventh column. Abstainers are present, and the rules say whether they count toward the quorum.
- **A tie** is a vote that lands exactly on the share, whatever the share is. So "at least two thirds" is 2/3 with a tie passing. A casting vote is extra to the seats on the board, and if the chair hasn't declared, a tie is a win for neither side.
- **A motion with no votes for it** never passes or ties.
- **"Cannot pass"** is for a motion that may be either defeated or short of a quorum.
- **A bloc is decisive** in a line-up of the other uncommitted blocs if its own choice then decides between passing, a tie that's left to the chair, and losing. Blocs act as one here. Voting for or against is counted for up to 12 blocs, and abstaining or staying away as well for up to 8.
- **A winning combination** settles the vote whatever the other members do, quorum included, and has no bloc to spare. They're listed for up to 12 uncommitted blocs.
- **Limits.** A chamber has up to 10,000 seats, and a share's denominator is up to 1,000. A list has up to 1,000 blocs. Blocs need different names, of up to 60 characters.

## What's proved

These hold for every chamber, in any call that returns. The claims are in site/src/rules.

- A split, a join or a move leaves the number of seats as it was. A split or a join is refused only if it's impossible, and then changes nothing (chamber.stet).
- The count has every seat once, and the only firm votes are those under For and Against (chamber.stet).
- A vote that has a quorum and at least one aye passes above the share, is defeated below it, and goes by the rule for ties exactly on it. Nothing passes with too few in the room, or, where half or more is needed, with more against than for. The number "to pass" is exact (voting.stet). Who counts toward the share and the quorum, and what each rule for ties means, are short definitions that these claims share with the code, so those are only tested.
- A result is called certain if, and only if, every way that the uncommitted could divide gives it. The quorum is called assured or out of reach on the same terms (outlook.stet).
- The best and worst cases can both happen, and no choice gives a better or a worse outcome (outlook.stet).
- The number of further votes that makes a motion certain to pass, or stops it, is the least that does (outlook.stet).
- Each listed combination is made of uncommitted blocs, brings enough seats, and wouldn't without any one of them (combinations.stet).

## What's only tested

- The decisive counts, against a separate table of every line-up and the known figures for the first Council of the EEC.
- That every smallest combination is listed, once, in order and with no bloc repeated.
- "If leanings hold", the attendance figures, the seating plan, reading lists and files, and the briefing.
- Everything on the screen. Page tests read back the figures, lists, bars and seats. They also try mistakes in the forms, an interrupted drag, two tabs, damaged or full storage, a phone's width and random use.

## The code

site/src/rules has the rules, with no page in them. session.stet holds the chamber and its history, and site/src/views draws it. Tests are beside the files that they test.

The page uses Stet's look, sortable, data_table, undo, uploads, icons, dialog, toasts, menus, tabs, tooltips and shortcuts. It leaves out combobox, since a plain select is enough to pick the bloc to join, and zoomable, since no single seat has anything to read.
