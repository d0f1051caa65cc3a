// The lemmas behind the decisive counts.
part of power

proof fn line_ups_multiply(start: Tally, others: [Bloc], choices: [Choice]) {
  claim line_ups(start, others, choices).size == choices.size.power(others.size)

  next = others.first() else return
  each_has = choices.size.power(others.size - 1)
  prove every choice in choices {
    line_ups(start.after(next.seats, choice), others[1..], choices).size == each_has
  } by {
    line_ups_multiply(start.after(next.seats, choice), others[1..], choices)
  }

  prove every at in 0..=choices.size {
    choices[..at].flat_map(
      choice => line_ups(start.after(next.seats, choice), others[1..], choices)
    ).size == at * each_has
  }
}

proof fn others_leave_one_out(blocs: [Bloc], bloc: Bloc) {
  require blocs.all_distinct(other => other.id) and blocs.has(bloc)
  claim blocs.filter(other => other.id != bloc.id).sum(other => other.seats)
    == blocs.sum(other => other.seats) - bloc.seats

  rest = blocs[..blocs.size - 1]
  if rest.has(bloc) { others_leave_one_out(rest, bloc) }
}

proof fn line_ups_are_few(choices: Int, blocs: Int) {
  require 0 <= choices <= 4 and 0 <= blocs <= 12
  claim 0 <= choices.power(blocs) <= 1 << 24
}
