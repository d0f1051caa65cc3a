# Chamber Vote Count Board

A web page for answering "could this motion pass?". Sort a chamber's blocs from firmly for to firmly against, and it gives the best and worst outcomes, whether enough members will attend, which blocs are decisive, and the smallest combinations that win. It has no server, and keeps your chamber in the browser. It's written in Stet, whose pages are experimental.

    stet run --watch    # serves it at http://127.0.0.1:8080, with Node 22.15 or later
    stet test           # runs the tests, some of them in Chromium
    stet prove          # proves the claims
    stet release        # writes the site to site/dist

## Using it

- Start from one of the invented **Examples**, or choose **New** and type or paste lines such as `Labour, 48, for`. **Open** takes the same list as a CSV file, or a chamber from **Save**.
- Each of those asks before it replaces the chamber on the board, unless that's an untouched example, or is as this tab last saved or opened it.
- **Save** names its file after the motion. The name keeps as much of the motion's start as fits in 200 bytes of UTF-8 with its ending, cut between characters. The file holds the whole motion.
- Under **Rules**, set the share needed, what it's a share of, the rule for ties, up to three further conditions and the quorum. A preset replaces all of those but the quorum, and shows as chosen only if the conditions match too. Save and Cancel stay in sight while the form scrolls.
- Drag blocs among the columns. From the keyboard, press Space on a card's handle, then the arrows, then Space.
- A card's menu splits off rebels or abstainers, joins blocs, and moves, edits or removes one.
- **Count the leanings,** above the board, takes the leaning blocs at their word, so that only the undecided are left to choose.
- **Try** puts a winning combination on the board, and **Briefing** gives the count as text for a reply.
- The last 200 changes can be undone, until the page is reloaded or another tab changes the chamber.
- Tabs share one chamber. If another tab changes the bloc or the rules that a form shows, the form closes and says so. Otherwise it keeps what was typed.

## The rules that it keeps

1. Splitting and joining blocs never changes the number of seats.
2. A result is called certain only if no choice by the uncommitted members could change it. That includes those who lean, even while their leanings are counted.
3. Thresholds are tested with exact whole numbers, using the chamber's rule for ties.
4. A motion never passes, or is left to the chair, while it misses a further condition. So adding one never improves a vote's outcome.
5. A chamber with no further conditions, and no share for its quorum, gets the answers and the briefing that it did before those were offered.
6. "Count the leanings" never changes the chamber. With it off, every answer and the briefing are as they were before it was offered.
7. With it on, the scores, the votes needed, the decisive counts and the combinations are those that moving the leaning blocs to For and Against would give.

A vote is judged in this order.

1. **The quorum** is a number of members, or at least or more than a share of all seats, absent ones included. A share follows the chamber as its seats change.
2. **Each further condition** asks that the votes for be at least, or more than, a share of the votes cast, the members present or all seats, or else at least a number from 1 to 10,000. A vote that misses one is defeated. A condition has no tie, and the chair's casting vote never counts toward it.
3. **The main test,** which is the share needed with its rule for ties, decides the rest.

"To pass" is the highest figure that any test needs. Where there are further conditions, each defeated case names the tests that it missed, with the votes that each needed. The main test is missed only if it would defeat the motion on its own, so not by a tie that's left to the chair.

The form refuses a condition or a quorum's share that's incomplete, out of range or more than the whole, and a file that has one is refused too, as is a file with over three conditions or with both kinds of quorum. A number of votes that's above the chamber's seats is accepted, and the preview says that it can't be met. A chamber with no seats has no preview.

While **Count the leanings** is on, the verdict, the best and worst cases, the quorum, the votes needed, the decisive counts and the combinations all follow it, and the limits of 12 and 8 blocs count only the undecided. The briefing follows it too, and says that it's on.

- **A lean still isn't a commitment.** A verdict that those who lean could overturn reads "Passes if leanings hold", "Defeated if leanings hold" and so on, and a quorum that needs them is "assured if leanings hold". One that stands whatever they do is worded as it is with the switch off. No further votes or combinations are said to make the motion certain.
- **Nor is it a promise to attend.** Wherever the fewest who'll attend includes members who lean, the quorum's text says "if leanings hold", once. If the quorum doesn't need them, that's "Quorum assured. At least 95 will be present if leanings hold, of 51 required."
- **The board stays as it is.** Every bloc keeps its column, on the page and in the briefing. The columns' totals, "If leanings hold" and the seats' picture don't change, nor does the firm count that's written in that picture. **Try** moves only the blocs that it names.
- **The switch belongs to the tab.** It's off when the page loads, and stays as it is until it's pressed, even if the chamber is replaced. It isn't saved, and isn't a step for Undo.

The brief leaves these open, and the page settles them like this.

- **Uncommitted** means undecided or leaning either way. Each such member may vote for, vote against, abstain or stay away, whatever their bloc does. So a safe majority isn't certain while a walkout could break the quorum.
- **Abstaining** is a seventh column. Abstainers are present, and the rules say whether they count toward the quorum.
- **A tie** is a vote that lands exactly on the share, whatever the share is. So "at least two thirds" is 2/3 with a tie passing. A casting vote is extra to the seats on the board, and if the chair hasn't declared, a tie is a win for neither side. A level vote needn't be a tie: 6–6 with 2 abstaining falls short of half of those present, whatever the chair would do. So a summary of the rules that mentions the chair says what a tie is, unless the rule is half of the votes cast.
- **A motion with no votes for it** never passes or ties, and misses every test.
- **"Cannot pass"** is for a motion that may be either defeated or short of a quorum.
- **A bloc is decisive** in a line-up of the other uncommitted blocs if its own choice then decides between passing, a tie that's left to the chair, and losing. Blocs act as one here. Voting for or against is counted for up to 12 blocs, and abstaining or staying away as well for up to 8. With 9 to 12, the briefing says what isn't counted. If those counts are all 0, the page and the briefing say above them that only the loss of the quorum can stop the motion.
- **A winning combination** settles the vote whatever the other members do, quorum included, and has no bloc to spare. They're listed for up to 12 uncommitted blocs. Past that, an open vote's briefing says how many there are, and that neither these nor the decisive counts were worked out.
- **Sizes.** A chamber has up to 10,000 seats, and a share's denominator is up to 1,000. A list has up to 1,000 blocs. Blocs need different names, of up to 60 characters, that aren't blank. Capitals don't usually make a name different, but see the limits below.
- **A motion** has up to 120 characters and a chamber's name up to 80, not counting spaces at the ends. New and Rules keep all that's typed or pasted, and refuse one that's too long, giving its length and the limit. A saved chamber with a longer one opens with all of it, and Rules lets it stand unless it's edited.
- **A list's lines** may have commas, semicolons, bars or tabs, and needn't all have the same. Seats may be written as 1,200 if commas don't separate the line, or in quotes.
- **A cell that's wholly in quotation marks** is read as in a CSV file, even with spaces around it, and whichever separator its line and the others have. So it may hold a separator or a line break, and a doubled mark stands for one: `"Party ""Unity"""` is `Party "Unity"`.
- **Other marks are part of a name,** if they're in its middle, at its end or a pair around its first words, as in `Robert "Bob" Smith`, `ש"ס` and `"Unity" Party`. A pair in the middle of a name doesn't hide a separator.
- **A cell that's left open** has the list refused at the line of its first mark, with a message that says how to put it right. That's a cell whose mark is never closed, or one that holds both a line break and a tab, comma, semicolon or bar. These are refused in the same way:
  - A pair around a name's first words that has a line break in it.
  - A cell whose second mark opens a word, as in `"Red, "1,200", for` or `"Party "Unity""`.
  - A name with an unclosed mark just after a separator that's tried before its line's own, as in `A; "B, 1, for`. They're tried in the order tab, semicolon, bar and comma.
- **A heading** is a line above a list's blocs whose second cell is Seats, Members or Votes. The first line that isn't blank is also one if its first cell is Name, Party, Bloc, Group or Member, and no other cell is a number or a stance. Capitals don't matter, and a heading is skipped.
- **A total** is a list's line whose name is Total or Totals, in any capitals and with or without a colon. Wherever it stands, it's skipped if its first number equals the seats of all the list's blocs, and otherwise the list is refused at that line. A total under another name, such as Grand Total, is read as a bloc. A saved chamber may still have a bloc called Total.
- **A line that has seats but no stance** is an undecided bloc. Before Start, the form says how many there are, and names the three largest with their seats, largest first and equals in the list's order. That doesn't stop Start.
- **A line that has only a name** is one undecided member. Before Start, the form says how many there are, and shows the first three. One that ends in a whole number and a stance, such as `Labour 48 for`, is refused until it has commas.
- **Rejoin** is offered for as long as the bloc that was split from is on the board.
- **A saved chamber that was edited by hand** is mended as it's read, from a file or from the browser. A blank name becomes "Unnamed", a long one is cut short and a repeated one is numbered, and opening such a file says so. No bloc is given a name that another has. A bloc that's split from itself loses its Rejoin, and ids that have run out are given out afresh. It's refused if it has over 10,000 seats, two blocs with one id or a value out of range, or if the file is over 5 MB. A file is also refused if it has a field that the page doesn't write, such as a misspelt rule. In the browser's own copy, such a field is skipped.

## Its limits

- The browser keeps one chamber. One that's replaced or changed can be had back only by Undo or from a file, and a browser that's killed can lose the last minute's changes.
- The page can't tell whether a download arrived. Once Save is pressed, it takes the chamber for saved and will replace it without asking, so check that the file is there.
- A tab that has the page from before further conditions ignores them and a quorum's share, without a warning, so reload it. In Chromium, one that was already open when the newer page saved the chamber said that it couldn't save its changes, and the rules were kept. One that loaded afterwards did save a change, and dropped those rules.
- A printed briefing can have blank pages after it. In Chromium, the first example's fits on one page of US Letter and prints as three.
- Escape or a reload discards what was typed in a form.
- Names that only look alike are different. Two may differ by a doubled or an invisible space, and one may be nothing but an invisible space.
- Capitals can make a Turkish or Greek name different. `İYİ Parti` and `İyi Parti` are two blocs, and so are `Νέα Δημοκρατία` and `ΝΕΑ ΔΗΜΟΚΡΑΤΙΑ`.
- A blank cell for the seats is one member, with no notice if the line has a stance, as in `Blue, , against`.
- A first line such as `Bloc, 12 seats, in favour` is skipped as a heading, and `Party, 2024` is a bloc.
- A list refuses 0 seats, and a stance in the seats' place, as in `Ann, for`.
- In a list, `Labour 48` can't be told from `Ward 3`, so each is one undecided member. So is `Total 88` or `Total: 88`, with no comma. In a list that has tabs, a first line with nothing but `Party, The` is taken for a typed heading.
- A line that's quoted as a whole is still split if it reads as a bloc, a heading or a total by a separator other than the list's, since a spreadsheet quotes a line that was typed into one cell. So `"Ward, 3"` among lines with tabs is Ward with 3 seats, and `"Ward, 3", 1` is the way to keep that name. Likewise `"Ward;3",200` is Ward with 3,200.
- Two stray marks with a line break and no separator between them can't be told from a spreadsheet's cell. So `"Ann` above `Bob", 3` is one bloc.

## What's proved

These hold for every chamber. They cover how the answers are worked out. How the page and the briefing show and word them is only tested. The claims are in site/src/rules, apart from those on a file's name.

**The blocs** (chamber.stet and names.stet)

- Every chamber, however it was made or read, has at most 10,000 seats. Its blocs have different names of up to 60 characters, none is blank, and none is split from itself. What counts as blank, or as the same name, is left to Stet's unicode library and is only tested.
- A split, a join or a move leaves the number of seats as it was.
- A split takes just those seats from the bloc, and gives them to a new one that has the name and stance asked for and can rejoin it. Rejoining at once gives back the blocs that there were.
- When one bloc joins another, the other gains its seats and keeps its own name and stance. A move changes only a bloc's stance and place. An edit changes only its name, seats and stance.
- None of those, nor adding or removing a bloc, changes any other bloc or the rules. Each is refused only if it's impossible, goes over 10,000 seats or has a name that isn't allowed, and then changes nothing.
- Reading a saved chamber keeps its rules, and each bloc's seats, stance and the other bloc that it can rejoin. A bloc is renamed only if its name is blank, too long or an earlier bloc's. A chamber that needs no mending is read exactly as it was saved. Turning the file's text into those values is only tested.
- The count has every seat once, the only firm votes are those under For and Against, and the uncommitted are those who lean or are undecided. Each column's total is that of its blocs, and "If leanings hold" has the right four figures.

**The vote** (voting.stet and outlook.stet)

- A vote's outcome is the one given by a separate statement of the rules: the quorum, as a number or a share, and who counts toward it, each further condition, the share and what it's a share of, and each rule for ties. Nothing passes with no ayes, with too few in the room, or, where half or more is needed, with more against than for.
- Nothing passes, or is left to the chair, while it misses a further condition. Adding conditions either leaves a vote's outcome as it was or makes it a defeat.
- A quorum's share comes to the fewest members that meet it.
- A vote that has its quorum passes if, and only if, it has the number "to pass". That's the most that any one test needs, with as many voting and present as in that case, so it can differ from case to case.
- A test is found to be missed if, and only if, it would defeat the motion on its own. A vote that has its quorum is defeated just when it misses one.
- A result is called certain if, and only if, every way that the uncommitted could divide gives it. The quorum is called assured or out of reach on the same terms.
- The best and worst cases can both happen, and no choice gives a better or a worse outcome. A defeat and a missed quorum count as equally bad. In the best the uncommitted all vote for, and as many attend as can. In the worst they all vote against or all stay away.
- An open vote is found to hang on the quorum alone if, and only if, the motion passes whenever there's a quorum.
- The further votes needed are the fewest votes for that make a motion certain to pass, or the fewest votes against that stop it. Fewer members may be able to stop it by breaking the quorum.

**Who can change it** (power.stet and combinations.stet)

- Each uncommitted bloc's decisive count is exact: of all the line-ups of the others, it's the number in which that bloc's choice changes the result. Nobody is decisive in a vote that's settled. The counts are given for up to 12 blocs, or 8 with abstaining and staying away.
- For up to 12 uncommitted blocs, a combination is listed if, and only if, it's made of uncommitted blocs, has no bloc to spare, and settles the vote by all voting for (to pass) or all voting against (to block). Abstaining and staying away aren't tried, so blocs that could stop the motion by a walkout may be in no combination.
- No combination is listed twice or repeats a bloc. They come with the fewest blocs first, and then the fewest seats.

**Counting the leanings** (chamber.stet and leanings.stet)

- The answers are worked out from a copy of the chamber. With the switch off, it's the same chamber. With it on, it has the same rules and blocs, except that those who lean are under For or Against, so just the undecided are left to choose. So with it on, the best and worst cases, the votes needed, the decisive counts and the combinations are proved right only so long as the leanings hold.
- With the switch on, a settled verdict is marked "if leanings hold" if, and only if, those who lean or are undecided could still change it. An assured quorum is marked if, and only if, they could break it. No other verdict or quorum is marked, and none with the switch off.
- The fewest who'll attend is the lowest attendance that those who are left to choose could bring about. It's marked if, and only if, those who lean could bring it lower.

**A file's name** (files.stet)

- The name that's worked out for a motion ends in `.json` and takes at most 200 bytes. Unless the motion is blank, the rest is as much of its start as fits, cut between characters. That Save asks for that name is only tested.

No sum or index in the rules can go out of range, except in names.stet and in the counter for new blocs' ids, where that's checked at run time. The counter is proved to be at most a billion when a chamber is read, so it can't run out in use.

## What's only tested

The proofs stop at the rules' answers. They don't say that a call ends, that the page passes on what you typed, or that it draws what it's told.

- That the screen and the briefing give the rules' verdict, decisive counts and combinations, and that **Try** settles the vote. Tests read those back for generated chambers.
- That they name the tests that were missed, and say that only the quorum can stop the motion just when the counts for 9 to 12 blocs are all 0.
- That the page and the briefing follow the switch and say "if leanings hold", and that the switch leaves the board, the saved chamber and Undo alone. For generated chambers, tests compare their figures with those from moving the leaning blocs.
- That the menus, the forms, dragging and Undo make the change that was asked for.
- That the forms refuse a motion or a chamber's name that's too long, and keep what was typed.
- That the page asks before it replaces a chamber, and which forms stay open through another tab's change.
- The presets, the rules form's preview, which conditions and shares the form refuses, and that its buttons stay in sight.
- That a chamber with no conditions or quorum's share keeps its old briefing.
- Writing and parsing JSON, including files from earlier versions and ones whose rules are refused, and the names that mending chooses.
- Reading lists, with their quotation marks, headings and totals, and the notices of lines that give no stance.
- The seating plan, the wording and the briefing's caveats, the other attendance figures, and the order of two combinations that are the same size.
- The rest of the screen. Page tests read back the figures, lists, bars and seats. They also try mistakes in the forms, an interrupted drag, two tabs, damaged or full storage, a phone's width and random use.

A number's range is checked at run time, where it's typed or read. Beside their proofs, the verdict, the decisive counts and the combinations are compared with brute-force models, and the counts with the known figures for the first Council of the EEC.

## The code

site/src/rules has the rules, with no page in them. session.stet holds the chamber and its history, and site/src/views draws it. Tests are beside the files that they test.

The page uses Stet's look, sortable, data_table, undo, uploads, icons, dialog, toasts, menus, tabs, tooltips and shortcuts. It leaves out combobox, since a plain select is enough to pick the bloc to join, and zoomable, since no single seat has anything to read.
