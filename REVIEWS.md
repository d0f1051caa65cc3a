# Reviews

## 2027-01-09, second review, at 578fa6a

Two small bugs were found, both to do with blocs' names. No verdict or count was wrong for the chamber on the board.

### What was tried

All of it was on the release build, in headless Chromium on Linux, and was chosen to be what the first review left out.

- 804 random steps in three sittings, by mouse and keyboard: splitting, joining, rejoining, editing, adding, removing, dragging, Try, the switch, Undo, Redo and reloading. After each, the cards, the seats' picture, the decisive counts and whether the vote is open agreed with a separate brute-force model.
- 205 changes and then Undo and Redo to their ends. Dragging by touch and by keyboard, and leaving a drag half done. Another tab's change during a drag and under the Join form.
- Odd numbers in the seats, share and condition fields, presets over a field that's wrong, removing a condition from among three, and the split's slider.
- 54 more lists, mostly for their names and punctuation, and one of 250,000 lines, which was refused in about 4 s. Saved files with missing, repeated or null fields. Saving under odd and long motions.
- Storage that's switched off, a killed browser, the switch after Back, copying and printing the briefing, and small phones either way up.
- 10,000 seats with three conditions and 8 or 12 undecided blocs. The counts took under 0.1 s, and showing all 792 combinations 0.3 s.

### Bugs

1. **A list is refused if a name has a quotation mark in it, even with tabs between the cells.**
   - Input: in New, paste `Robert "Bob" Smith⇥1⇥for` or `ש"ס⇥11⇥for`, or type `Party "Unity", 12, for`, and press Start. Opening a .tsv file with such a name does the same. Unlike the first review's bug, no cell here is in quotes.
   - Right answer: a bloc with that name, under For. README.md asks only that names differ, aren't blank and have up to 60 characters. The form invites typing or pasting from a spreadsheet, and Add a bloc takes names with quotation marks.
   - What it did: it refused the whole list with "A quotation mark is out of place". `"Party ""Unity""",12,for` is read, but nothing says to write that. Nothing is lost.
2. **In Turkish and Greek, capitals do make a name different, so a repeated bloc counts twice.**
   - Input: a list of `İYİ Parti, 30, for`, `İyi Parti, 30, for` and `Blue, 40, against`. Or one with both `Νέα Δημοκρατία` and `ΝΕΑ ΔΗΜΟΚΡΑΤΙΑ`, since Greek drops its accents in capitals.
   - Right answer: line 2 is refused as a repeat. README.md says "Capitals don't make a name different", with no exception, though it leaves the comparing to Stet's unicode library.
   - What it did: it took both, and the first list gave "Certain to pass", where 30 to 40 is a defeat.

### For the owner to decide

These are in addition to the first review's. The worst are first.

1. **Save can write no file if the motion is long and isn't in Latin letters.** The file is named after the motion. With 80 Chinese characters, 120 Russian ones or a Hindi title of 102, all of which the form allows, no file appeared and the page said nothing. With 79 Chinese or 119 Russian, it did. After the Hindi one, choosing an example replaced the chamber without the question, and after a reload it was gone. That's the first review's third gap, but with downloads allowed. It isn't listed as a bug, since it was seen only in headless Chromium on Linux, and a browser with a window may shorten the name or ask for another.
2. **A pasted motion is cut to 120 characters without a word.** Of 150, the last 30 were dropped, so the briefing can go out under part of a title. README.md doesn't give that limit.
3. **Two stray quotation marks can swallow the lines between them.** `"Red⇥40⇥for`, `Blue⇥30⇥against` and `Green"⇥5⇥for` become one bloc of 5, whose name has all three lines in it, and the vote is "Certain to pass".
4. **A killed browser loses the latest changes,** as README.md says. A chamber made 2 s before the kill was gone, and the first example was shown with no notice. One made 15 s before was kept.
5. **Printing the briefing adds blank pages.** The first example's briefing fits on one page, and prints as three.

## 2027-01-09, at b4e5292

One small bug was found, in reading a list. No verdict, count or combination was wrong.

### What was tried

All of it was on the release build, in Chromium.

- 902 random chambers, with the switch off and on, against a separate brute-force model: the verdict, the best and worst outcomes, the quorum, the votes needed, the decisive counts and the combinations. All agreed. None was a settled tie, so those were tried by hand.
- About 60 lists, with mixed separators, quotes, headings, totals, repeats and odd line ends or encodings. Odd numbers in the quorum field.
- Saved files that were cut short, opened twice or had huge ids, and ones with 1,000 and 10,000 blocs. The largest opened in about 2 s.
- Double clicks, Undo during a drag and behind a dialog, two tabs, Back after another tab's change, damaged and full storage, and the rules form on a phone.

### Bugs

1. **Seats in quotes are refused after a space, or in a list that has another separator.**
   - Input: in New, type `Labour, "1,200", for` and press Start. Or put `Labour,"1,200",for` under a line that has tabs, such as `Greens⇥11⇥for`.
   - Right answer: Labour has 1,200 seats, under For. README.md says that seats may be written as 1,200 in quotes, that a list's lines needn't have the same separator, and gives `Labour, 48, for`, with its spaces, as the way to type a line.
   - What it did: it refused each list with "A quotation mark is out of place". `Labour,"1,200",for` on its own is read. Nothing is lost.

### For the owner to decide

These keep to README.md or aren't covered by it, but each could hurt a user. The worst are first.

1. **A total under another name doubles the chamber.** `Red, 60, for`, `Blue, 28, against` and `Grand Total, 88` give 176 seats and "Still open", where the vote is certain to pass. So does `Total seats, 88`. The only sign before Start is "176 seats in 3 blocs". A heading such as `Party, 2024` likewise becomes 2,024 undecided members.
2. **A blank cell for the seats is one member, with no notice.** `Red, 40, for` and `Blue, , against` give "Certain to pass". The tests want this for a list of single members, but README.md doesn't give the rule, and the notice covers only lines with nothing but a name.
3. **A download that fails still counts as saved.** With downloads blocked, make a chamber, press Save and choose an example. It's replaced without the question, and after a reload there's no copy of it.
4. **"To block" leaves out walkouts.** Take 40 for, 20 against, 10 absent, undecided blocs X of 5 and Y of 25, and a quorum of 88. Only Y is listed, though X alone stops the motion by staying away. The page does say that the list is of votes against, and that 3 members could break the quorum. README.md now says so too.
5. **A first bloc can be skipped as a heading.** `Bloc, 12 seats, in favour` above `Blue, 8, against` is dropped without a word, giving "Certain to be defeated". Under another name, such a line is refused.
6. **Names that look alike count twice.** `Red Party, 30, for`, the same line with a doubled space, and `Blue, 40, against` give "Certain to pass".
7. **Escape discards a typed list** without asking, and New then opens empty.
8. **A tab from before further conditions shows the wrong rules.** It gave the double majority example with no second test and "No quorum is required", and no warning. README.md also says that it drops those rules when it changes the chamber. Here it didn't: it said that it couldn't save, and the rules were kept.
