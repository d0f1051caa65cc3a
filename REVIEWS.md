# Reviews

## 2027-01-09, at b4e5292

One small bug was found, in reading a list. No verdict, count or combination was wrong.

### What was tried

All of it was on the release build, in Chromium.

- 902 random chambers, with the switch off and on, against a separate brute-force model: the verdict, the best and worst outcomes, the quorum, the votes needed, the decisive counts and the combinations. All agreed. None was a settled tie, so those were tried by hand.
- About 60 lists, with mixed separators, quotes, headings, totals, repeats and odd line ends or encodings. Odd numbers in the quorum field.
- Saved files that were cut short, opened twice or had huge ids, and ones with 1,000 and 10,000 blocs. The largest opened in about 2 s.
- Double clicks, Undo during a drag and behind a dialog, two tabs, Back after another tab's change, damaged and full storage, and the rules form on a phone.

### Bugs

1. **Seats in quotes are refused after a space, or in a list that has another separator.**
   - Input: in New, type `Labour, "1,200", for` and press Start. Or put `Labour,"1,200",for` under a line that has tabs, such as `Greens⇥11⇥for`.
   - Right answer: Labour has 1,200 seats, under For. README.md says that seats may be written as 1,200 in quotes, that a list's lines needn't have the same separator, and gives `Labour, 48, for`, with its spaces, as the way to type a line.
   - What it did: it refused each list with "A quotation mark is out of place". `Labour,"1,200",for` on its own is read. Nothing is lost.

### For the owner to decide

These keep to README.md or aren't covered by it, but each could hurt a user. The worst are first.

1. **A total under another name doubles the chamber.** `Red, 60, for`, `Blue, 28, against` and `Grand Total, 88` give 176 seats and "Still open", where the vote is certain to pass. So does `Total seats, 88`. The only sign before Start is "176 seats in 3 blocs". A heading such as `Party, 2024` likewise becomes 2,024 undecided members.
2. **A blank cell for the seats is one member, with no notice.** `Red, 40, for` and `Blue, , against` give "Certain to pass". The tests want this for a list of single members, but README.md doesn't give the rule, and the notice covers only lines with nothing but a name.
3. **A download that fails still counts as saved.** With downloads blocked, make a chamber, press Save and choose an example. It's replaced without the question, and after a reload there's no copy of it.
4. **"To block" leaves out walkouts.** Take 40 for, 20 against, 10 absent, undecided blocs X of 5 and Y of 25, and a quorum of 88. Only Y is listed, though X alone stops the motion by staying away. The page does say that the list is of votes against, and that 3 members could break the quorum. README.md now says so too.
5. **A first bloc can be skipped as a heading.** `Bloc, 12 seats, in favour` above `Blue, 8, against` is dropped without a word, giving "Certain to be defeated". Under another name, such a line is refused.
6. **Names that look alike count twice.** `Red Party, 30, for`, the same line with a doubled space, and `Blue, 40, against` give "Certain to pass".
7. **Escape discards a typed list** without asking, and New then opens empty.
8. **A tab from before further conditions shows the wrong rules.** It gave the double majority example with no second test and "No quorum is required", and no warning. README.md also says that it drops those rules when it changes the chamber. Here it didn't: it said that it couldn't save, and the rules were kept.
