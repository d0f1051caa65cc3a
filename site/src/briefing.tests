import ./rules/drawn { Drawn, with_leaners_moved }

type Crowd = Int where 7 <= it <= 12
type Throng = Int where 5 <= it <= 20

// A chamber with this many uncommitted blocs. A large lead often leaves just the quorum in doubt.
fn crowded(drawn: Drawn, blocs: Int, lead: Int) -> Chamber {
  var chamber = drawn.chamber()
  for at in drawn.uncommitted.size..blocs { chamber.add("Member {at}", 1, :undecided) }
  chamber.add("Lead", lead, :firmly_for)
  chamber.rules.quorum_share = none
  chamber.rules.quorum = max(Int(chamber.seats()) - 2 * drawn.quorum_in_ninths, 0)
  chamber
}

test "a briefing owns up to what its counts leave out" (drawn: Drawn, blocs: Crowd) {
  chamber = crowded(drawn, blocs, each(1, 100))
  text = write(chamber)
  (_, after_cases) = text.cut_text("\nWhere the blocs stand:")
  lines = (after_cases else panic("every briefing lists the blocs")).lines()
  counts = lines.filter(line => line.starts_with("- ") and line.contains(" of "))
  expect counts.size == if text.contains("\nStill open. ") { blocs } else { 0 }

  is_partial = counts.any(line => not line.contains("if blocs may sit it out"))
  expect text.contains("staying away aren't counted past 8") == is_partial
  expect text.contains("only the loss of the quorum can.\nLine-ups in which")
    == (is_partial and counts.all(line => line.contains(": 0 of ")))
}

test "an open vote's briefing gives each count, or says that it doesn't" (
  drawn: Drawn,
  blocs: Throng,
) {
  text = write(crowded(drawn, blocs, each(1, 100)))
  is_open = text.contains("\nStill open. ")
  is_excused =
    text.contains("\n{blocs} blocs are uncommitted. Decisive counts and combinations are")
  expect is_excused == (is_open and blocs > 12)
  expect text.contains("up to 12") == is_excused

  expect is_open == (is_excused or text.contains("\nLine-ups in which"))
  expect is_open
    == (is_excused or text.contains("may sit it out") or text.contains("aren't counted past 8"))
  expect is_open
    == (is_excused or text.contains("\nSmallest combinations") or text.contains("At best it ties"))

  // It goes to an enquirer, who has no board to change.
  expect not text.lower_ascii().contains("place") and not text.contains("join")
}

test "counting the leanings makes a briefing no more certain than it was" (drawn: Drawn) {
  chamber = drawn.chamber()
  (off, on) = (write(chamber), write(chamber, basis: :leanings))
  for certainty in [
    "\nCertain to ",
    "\nCannot pass. ",
    "\nUp to the chair. ",
    "\nQuorum assured. ",
  ] {
    if on.contains(certainty) { expect off.contains(certainty) }
  }

  expect not on.contains("certain")
  expect on.contains("“Count the leanings” is on") and not off.contains("Count the leanings")
}

// Every number in a briefing, apart from the blocs' seats and a settled vote's explanation.
fn figures(text: Str) -> List<Text> {
  lines = text.lines().filter(line => {
    if Stance.all.any(stance => line.starts_with("- {stance.label}, ")) { return false }
    ["- ", "Still open", "Quorum"].any(start => line.starts_with(start))
  })

  lines.map(
    line => line.words()
      .list()
      .filter(word => word.bytes.any(byte => byte.is_digit()))
      .map(word => word.utf8_lossy())
      .join(" ")
  )
}

test "a briefing that counts the leanings has the figures that moving those blocs would" (
  drawn: Drawn,
) {
  chamber = drawn.chamber()
  text = write(chamber, basis: :leanings)
  expect figures(text) == figures(write(with_leaners_moved(chamber)))
  expect text.contains(stances(chamber).join("\n"))
}

test "the quorum promises more than the firm members only if leanings hold" (drawn: Drawn) {
  (chamber, basis) = (drawn.chamber(), each(Basis.all))
  line = write(chamber, basis).lines().first_where(line => line.starts_with("Quorum ")) else return
  var sure: Int = chamber.seats_that_are(:firmly_for) + chamber.seats_that_are(:firmly_against)
  if chamber.rules.abstainers_make_quorum { sure += chamber.seats_that_are(:abstaining) }

  // The first figure is the fewest who'll attend, unless it's the most who can.
  figure = line.words().list().filter_map(word => word.to_int())[0]
  is_overpromised = not line.contains("At most") and figure > sure
  expect line.split_text("if leanings hold").list().size - 1 == if is_overpromised { 1 } else { 0 }
}
