import ./rules/drawn { Drawn }

type Crowd = Int where 7 <= it <= 12
type Throng = Int where 5 <= it <= 20

// A chamber with this many uncommitted blocs. A large lead often leaves just the quorum in doubt.
fn crowded(drawn: Drawn, blocs: Int, lead: Int) -> Chamber {
  var chamber = drawn.chamber()
  for at in drawn.uncommitted.size..blocs { chamber.add("Member {at}", 1, :undecided) }
  chamber.add("Lead", lead, :firmly_for)
  chamber.rules.quorum_share = none
  chamber.rules.quorum = max(Int(chamber.seats()) - 2 * drawn.quorum_in_ninths, 0)
  chamber
}

test "a briefing owns up to what its counts leave out" (drawn: Drawn, blocs: Crowd) {
  chamber = crowded(drawn, blocs, each(1, 100))
  text = write(chamber)
  (_, after_cases) = text.cut_text("\nWhere the blocs stand:")
  lines = (after_cases else panic("every briefing lists the blocs")).lines()
  counts = lines.filter(line => line.starts_with("- ") and line.contains(" of "))
  expect counts.size == if text.contains("\nStill open. ") { blocs } else { 0 }

  is_partial = counts.any(line => not line.contains("if blocs may sit it out"))
  expect text.contains("staying away aren't counted past 8") == is_partial
  expect text.contains("only the loss of the quorum can.\nLine-ups in which")
    == (is_partial and counts.all(line => line.contains(": 0 of ")))
}

test "an open vote's briefing gives each count, or says that it doesn't" (
  drawn: Drawn,
  blocs: Throng,
) {
  text = write(crowded(drawn, blocs, each(1, 100)))
  is_open = text.contains("\nStill open. ")
  is_excused =
    text.contains("\n{blocs} blocs are uncommitted. Decisive counts and combinations are")
  expect is_excused == (is_open and blocs > 12)
  expect text.contains("up to 12") == is_excused

  expect is_open == (is_excused or text.contains("\nLine-ups in which"))
  expect is_open
    == (is_excused or text.contains("may sit it out") or text.contains("aren't counted past 8"))
  expect is_open
    == (is_excused or text.contains("\nSmallest combinations") or text.contains("At best it ties"))

  // It goes to an enquirer, who has no board to change.
  expect not text.lower_ascii().contains("place") and not text.contains("join")
}
