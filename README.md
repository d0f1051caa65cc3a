# Chamber Vote Count Board

This web page answers the question "could this motion pass?". You enter a chamber's voting rules, and sort its blocs from firmly for to firmly against. The page gives the best and worst outcomes, and says whether enough members will attend, which blocs are decisive and which combinations of them would win.

It has no server, and keeps your chamber in the browser. It's written in Stet, whose pages are experimental.

## Could this motion pass?

Run this in the project's folder, and open http://127.0.0.1:8080. It needs Stet, and Node 22.15 or later.

    stet run --watch

The page opens on an invented example. Press **New**, paste this list into **Blocs**, and press **Start**.

    Red, 44, for
    Blue, 40, against
    Green, 8, leaning for
    Gold, 5, undecided
    Grey, 3, undecided

A new chamber needs a simple majority, and has no quorum. The answer is that the motion could pass, but isn't sure to:

> **Still open.** 16 members are uncommitted. 7 more in favour would make it certain to pass. 10 more against would stop it.

- The motion passes by 60–40 in the best case, and by 52–40 if leanings hold and the undecided abstain. In the worst case it's defeated by 44–56.
- Under **Who is decisive?**, each bloc is tried against the four ways that the other two could vote. Green decides the result in 3 of 4, and Gold and Grey each in 1 of 4.
- The **smallest winning combinations** to pass it are Green alone, and Gold with Grey. Under **To block** they are Green with Grey, and Green with Gold.

Now turn on **Count the leanings**, which takes Green at its word. The verdict becomes "Passes if leanings hold". Turn it off again and press **Try** beside Green under **To pass**. That moves Green to For, and the verdict becomes "Certain to pass".

## What else you can do

- Drag a bloc to another column. From the keyboard, press Space on its handle, then the arrows, then Space.
- Use a card's menu to split off rebels or abstainers, or to join, move, edit or remove its bloc. A breakaway can **Rejoin** for as long as the bloc that it left is on the board.
- Under **Rules**, set the share needed, the rule for ties, further conditions and the quorum. A preset replaces all of those but the quorum, and shows as chosen only if the conditions match too.
- Press **Briefing** to get the count as text for a reply.
- **Save** writes the chamber to a file, and **Open** reads that or a list in a CSV file. New, Open and **Examples** ask before they replace a chamber, unless it's an untouched example, or is as this tab last saved or opened it.
- Undo any of the last 200 changes, until the page is reloaded or another tab changes the chamber.
- Work in several tabs, which share one chamber. A form keeps what you typed, unless another tab changes the bloc or the rules that it shows. Then it closes and says so.

## The rules that must always hold

1. Splitting and joining blocs never changes the number of seats.
2. A result is called certain only if no choice by the uncommitted members could change it. That includes those who lean, even while their leanings are counted.
3. Thresholds are tested with exact whole numbers, using the chamber's rule for ties.
4. A motion never passes, or is left to the chair, while it misses a further condition. So adding one never improves a vote's outcome.
5. "Count the leanings" never changes the chamber. With it on, the scores, the votes needed, the decisive counts and the combinations are those that moving the leaning blocs to For and Against would give.

## What's proved

Stet's prover shows that these hold for every chamber. They cover how the answers are worked out, and not how the page shows them. The claims are in site/src/rules, apart from those on a file's name, which are in site/src/files.stet.

**The blocs**

- Every chamber has at most 10,000 seats. Its blocs have different names of up to 60 characters, none is blank, and none is split from itself. What counts as blank, or as the same name, is only tested.
- A split, a join or a move leaves the number of seats as it was.
- A split gives just the seats asked for to a new bloc, with the name and stance asked for. Rejoining at once gives back the blocs that there were.
- A bloc that's joined gains the other's seats, and keeps its name and stance. A move changes only a bloc's stance and place, and an edit only its name, seats and stance.
- None of those, nor adding or removing a bloc, changes any other bloc or the rules. Each is refused only if it's impossible, goes over 10,000 seats or has a name that isn't allowed, and then changes nothing.
- The count has every seat once. Only For and Against are firm votes, and the uncommitted are those who lean or are undecided. The columns' totals and the vote "If leanings hold" add up the right blocs.

**The vote**

- A vote's outcome is the one given by a separate statement of the rules for the quorum, the conditions, the share and ties. A quorum's share comes to the fewest members that meet it.
- Nothing passes with no votes for it, with too few in the room or while it misses a condition. Where half or more is needed, nothing passes with more against than for. Adding conditions either leaves an outcome as it was or makes it a defeat.
- A vote that has its quorum passes if, and only if, it has the number "to pass". It's defeated just when it misses a test, and a test is found to be missed just when it would defeat the motion on its own.
- A result is called certain if, and only if, every way that the uncommitted could divide gives it. The quorum is called assured or out of reach on the same terms.
- The best and worst cases can both happen, and no choice gives a better or a worse outcome, where a defeat and a missed quorum are equally bad. In the best the uncommitted all vote for, and as many attend as can. In the worst they all vote against or all stay away.
- An open vote is found to hang on the quorum alone if, and only if, the motion passes whenever there's a quorum.
- The further votes needed are the fewest votes for that make a motion certain to pass, or the fewest votes against that stop it. Fewer members may be able to stop it by breaking the quorum.

**Who can change it**

- Each decisive count is the exact number of line-ups in which that bloc's choice changes the result. Nobody is decisive in a vote that's settled. The counts are given for up to 12 uncommitted blocs, or 8 with abstaining and staying away.
- For up to 12, a combination is listed if, and only if, it's made of uncommitted blocs, has none to spare, and settles the vote by all voting for (to pass) or all voting against (to block). Blocs that could stop the motion only by a walkout may be in no combination.
- No combination is listed twice or repeats a bloc. They come with the fewest blocs first, and then the fewest seats.

**Counting the leanings**

- The answers come from a copy of the chamber, which differs only with the switch on, when those who lean are under For or Against. The answers above are then proved right only so long as the leanings hold.
- With the switch on, a settled verdict is marked "if leanings hold" if, and only if, those who lean or are undecided could still change it. An assured quorum is marked if, and only if, they could break it. No other verdict or quorum is marked, and none with the switch off.
- The fewest who'll attend is the lowest attendance that those who are left to choose could bring about. It's marked if, and only if, those who lean could bring it lower.

**Files**

- Reading a saved chamber keeps its rules, and each bloc's seats, stance and the other bloc that it can rejoin. A bloc is renamed only if its name is blank, too long or an earlier bloc's. A chamber that needs no mending is read exactly as it was saved.
- The name that's worked out for a file ends in `.json` and takes at most 200 bytes. Unless the motion is blank, the rest is as much of its start as fits, cut between characters.

No sum or index in the rules can go out of range, except in the handling of names and in the counter for new blocs' ids, where that's checked at run time. The counter is at most a billion when a chamber is read, so it can't run out in use.

## What's only tested

The proofs don't say that a call ends, that the page passes on what you typed, or that it draws what it's told. Tests cover these:

- The screen and the briefing give the rules' answers, with the switch off and on, and **Try** settles the vote. Tests read those back for generated chambers.
- The wording is right, including the tests that were missed, the caveats and the other attendance figures. So are the seating plan and the order of two combinations of the same size.
- The menus, the forms, the presets, dragging and Undo make the change that was asked for, and the switch makes none. The forms preview and refuse what they should.
- The page asks before it replaces a chamber, and copes with two tabs, damaged or full storage, a phone's width and random use.
- Lists are read as described below, with their notices.
- Files are written and parsed, including those from earlier versions. Mending chooses good names, and Save asks for the name that was worked out.
- The worked example above gives the answers that it shows.

A number's range is checked at run time, where it's typed or read. Beside their proofs, the verdict, the decisive counts and the combinations are compared with brute-force models, and the counts with the known figures for the first Council of the EEC.

## The rules in detail

### How a vote is judged

1. **The quorum** comes first. It's a number of members, or at least or more than a share of all seats, absent ones included. A share follows the chamber as its seats change. Abstainers have a column of their own. They're present, and the rules say whether they count toward the quorum.
2. **Each further condition,** of up to three, asks that the votes for be at least, or more than, a share of the votes cast, the members present or all seats. Or it asks for at least a number from 1 to 10,000. A vote that misses one is defeated. A condition has no tie, and a casting vote never counts toward it.
3. **The main test,** which is the share needed with its rule for ties, decides the rest. A motion with no votes for it never passes or ties, and misses every test.

**A tie** is a vote that lands exactly on the share, so "at least two thirds" is 2/3 with a tie passing. A casting vote is extra to the seats on the board, and if the chair hasn't declared, a tie is a win for neither side. A level vote needn't be a tie: 6–6 with 2 abstaining falls short of half of those present. So a summary of the rules that mentions the chair says what a tie is, unless the rule is half of the votes cast.

### What the answers mean

- **Uncommitted** means undecided or leaning either way. Each such member may vote for, vote against, abstain or stay away, whatever their bloc does. So a safe majority isn't certain while a walkout could break the quorum.
- **"Cannot pass"** is for a motion that may be either defeated or short of a quorum.
- **"To pass"** is the highest figure that any test needs, so it can differ from case to case. Where there are further conditions, each defeated case names the tests that it missed, with the votes that each needed. A tie that's left to the chair isn't a miss.
- **A bloc is decisive** in a line-up of the other uncommitted blocs if its own choice, made as one, decides between passing, a tie that's left to the chair, and losing. With 9 to 12 blocs, the briefing says that abstaining and staying away aren't counted. If those counts are all 0, the page and the briefing say above them that only the loss of the quorum can stop the motion.
- **A winning combination** settles the vote whatever the other members do, quorum included, and has no bloc to spare. Past 12 uncommitted blocs, an open vote's briefing says how many there are, and that neither these nor the decisive counts were worked out.

### Counting the leanings

- The verdict, the best and worst cases, the quorum and the briefing follow the switch, as well as the figures in rule 5. The briefing says that it's on, and the limits of 12 and 8 blocs count only the undecided.
- A verdict that those who lean could overturn reads "Passes if leanings hold", "Defeated if leanings hold" and so on. One that stands whatever they do is worded as it is with the switch off. No further votes or combinations are said to make the motion certain.
- Wherever the fewest who'll attend includes members who lean, the quorum's text says "if leanings hold", once. If the quorum needs them, it's "assured if leanings hold". If it doesn't, the caveat comes after that figure.
- Every bloc keeps its column, on the page and in the briefing. The columns' totals, the case "If leanings hold" and the seats' picture with its firm count don't change. **Try** moves only the blocs that it names.
- The switch belongs to the tab. It's off when the page loads, and stays as it is even if the chamber is replaced. It isn't saved, and isn't a step for Undo.

### Sizes and forms

- A chamber has up to 10,000 seats, and a share's denominator is up to 1,000. A list has up to 1,000 blocs.
- Blocs need different names, of up to 60 characters, that aren't blank. Capitals don't make a name different, except as the limits below say.
- A motion has up to 120 characters and a chamber's name up to 80, not counting spaces at the ends. The forms keep all that's typed, and refuse one that's too long, giving its length and the limit. A saved chamber with a longer one opens with all of it, and Rules lets it stand unless it's edited.
- Rules refuses a condition or a quorum's share that's incomplete, out of range or more than the whole. It accepts more votes than there are seats, and its preview says that they can't be met. A chamber with no seats has no preview. Save and Cancel stay in sight while the form scrolls.

### Lists

- **A line** gives a name, the seats and a stance, with commas, semicolons, bars or tabs between them. The lines needn't all have the same separator. Seats may be written as 1,200 if commas don't separate the line, or in quotes.
- **A line that has seats but no stance** is an undecided bloc, and **one that has only a name** is one undecided member. Before Start, the form says how many there are of each, though that doesn't stop Start. It names the three largest such blocs with their seats, largest first and equals in the list's order, and the first three lone names.
- **A line that lacks its commas,** and ends in a whole number and a stance as `Labour 48 for` does, is refused.
- **A heading** is skipped. That's a line above the blocs whose second cell is Seats, Members or Votes. The first line that isn't blank is also one if its first cell is Name, Party, Bloc, Group or Member, and no other cell is a number or a stance. Capitals don't matter.
- **A total** is a line whose name is Total or Totals, in any capitals and with or without a colon. Wherever it stands, it's skipped if its first number equals the seats of all the list's blocs, and otherwise the list is refused at that line.
- **A cell that's wholly in quotation marks** is read as in a CSV file, even with spaces around it, and whichever separators the lines have. So it may hold a separator or a line break, and `"Party ""Unity"""` is `Party "Unity"`.
- **Other marks are part of a name,** if they're in its middle, at its end or a pair around its first words, as in `Robert "Bob" Smith`, `ש"ס` and `"Unity" Party`. A pair in the middle of a name doesn't hide a separator.
- **A cell that's left open** has the list refused at the line of its first mark, with a message that says how to put it right. These all count as left open:
  - A cell whose mark is never closed, or that holds both a line break and a tab, comma, semicolon or bar.
  - A pair around a name's first words that has a line break in it.
  - A cell whose second mark opens a word, as in `"Red, "1,200", for` or `"Party "Unity""`.
  - A name with an unclosed mark just after a separator that's tried before its line's own, as in `A; "B, 1, for`. They're tried in the order tab, semicolon, bar and comma.

### Files

- Save names its file after as much of the motion as fits in 200 bytes of UTF-8, ending included, or `Chamber.json` if there's no motion. The file holds the whole motion.
- A saved chamber isn't a list, so it may have a bloc called Total.
- A chamber that was edited by hand is mended as it's read, from a file or from the browser. A blank name becomes "Unnamed", a long one is cut short and a repeated one is numbered, and opening such a file says so. No bloc is given a name that another has. A bloc that's split from itself loses its Rejoin, and ids that have run out are given out afresh.
- It's refused if it has over 10,000 seats, two blocs with one id, a value out of range, a rule that the form would refuse, over three conditions or both kinds of quorum.
- A file is also refused if it's over 5 MB, or has a field that the page doesn't write, such as a misspelt rule. In the browser's own copy, such a field is skipped.

## Its limits

**Keeping your work**

- The browser keeps one chamber. One that's replaced or changed can be had back only by Undo or from a file, and a browser that's killed can lose the last minute's changes.
- The page can't tell whether a download arrived. Once Save is pressed, it will replace the chamber without asking, so check that the file is there.
- Escape or a reload discards what was typed in a form.
- A tab that has the page from before further conditions ignores them and a quorum's share, without a warning, so reload it. In Chromium, one that was already open when the newer page saved the chamber said that it couldn't save its changes, and the rules were kept. One that loaded afterwards did save a change, and dropped those rules.
- A printed briefing can have blank pages after it. In Chromium, the first example's fits on one page of US Letter and prints as three.

**Names**

- Names that only look alike are different. Two may differ by a doubled or an invisible space, and one may be nothing but an invisible space.
- Capitals can make a Turkish or Greek name different. `İYİ Parti` and `İyi Parti` are two blocs, and so are `Νέα Δημοκρατία` and `ΝΕΑ ΔΗΜΟΚΡΑΤΙΑ`.

**Lists**

- A blank cell for the seats is one member, with no notice if the line has a stance, as in `Blue, , against`.
- A list refuses 0 seats, and a stance in the seats' place, as in `Ann, for`.
- A first line such as `Bloc, 12 seats, in favour` is skipped as a heading, and so is `Party, The` above lines with tabs. `Party, 2024` is a bloc, and so is a total under another name, such as `Grand Total, 88`.
- `Labour 48` can't be told from `Ward 3`, so each is one undecided member. So is `Total 88` or `Total: 88`, with no comma.
- A line that's quoted as a whole is still split if it reads as a bloc, a heading or a total by a separator other than the list's, since a spreadsheet quotes a line that was typed into one cell. So `"Ward, 3"` among lines with tabs is Ward with 3 seats, and `"Ward, 3", 1` is the way to keep that name. Likewise `"Ward;3",200` is Ward with 3,200.
- Two stray marks with a line break and no separator between them can't be told from a spreadsheet's cell. So `"Ann` above `Bob", 3` is one bloc.

## The code

    stet test       # runs the tests, some of them in Chromium
    stet prove      # proves the claims
    stet release    # writes the site to site/dist

The code is in site/src.

- rules/ has the rules and their claims, with no page in them. Start with chamber.stet for the blocs, voting.stet for one vote and outlook.stet for the verdict.
- session.stet holds the chamber and its history, and analysis.stet what's worked out from it. views/ draws them, in the sentences of wording/.
- roster.stet reads a list. For each line, separators.stet chooses the separator, rows.stet cuts at it and cells.stet says what the cells mean.
- Tests are beside the files that they test, apart from readme.tests, for the worked example, and views/leanings_switch.tests. They share the page's steps in steps.tests, and the chambers in rules/fixtures.tests and rules/drawn.tests.

The page uses Stet's look, sortable, data_table, undo, uploads, icons, dialog, toasts, menus, tabs, tooltips and shortcuts. It leaves out combobox, since a plain select is enough to pick the bloc to join, and zoomable, since no single seat has anything to read.
