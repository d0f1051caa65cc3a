// How many of a chamber's members stand where.
part of chamber

pub fn Chamber.blocs_that_are(self, stance: Stance) -> List<Bloc> {
  @blocs.filter(bloc => bloc.stance == stance)
}

pub fn Chamber.uncommitted_blocs(self) -> List<Bloc> {
  claim result == @blocs.filter(bloc => bloc.stance is :leaning_for | :undecided | :leaning_against)

  @blocs.filter(bloc => bloc.stance.is_uncommitted)
}

pub fn Chamber.seats_that_are(self, stance: Stance) -> Members {
  // A column's total is that of the cards in it.
  claim result == @blocs.filter(bloc => bloc.stance == stance).sum(bloc => bloc.seats)
  claim result == @blocs_that_are(stance).sum(bloc => bloc.seats)

  @blocs.sum(bloc => if bloc.stance == stance { bloc.seats } else { 0 })
}

// A lean is only a hint, so those who lean count as uncommitted.
pub fn Chamber.count(self) -> Count {
  claim result.firm.ayes == @seats_that_are(:firmly_for)
  claim result.firm.noes == @seats_that_are(:firmly_against)
  claim result.firm.abstaining == @seats_that_are(:abstaining)
  claim result.firm.absent == @seats_that_are(:absent)

  // Everyone else is uncommitted, so every seat is counted once.
  claim result.firm.seats() + result.uncommitted == @seats()

  // The members that the verdict allows for are the very blocs that the tables work from.
  claim result.uncommitted == @uncommitted_blocs().sum(bloc => bloc.seats)

  var firm = Division {}, uncommitted: Members = 0
  for bloc in @blocs {
    match bloc.stance {
      :firmly_for => firm.ayes += bloc.seats
      :firmly_against => firm.noes += bloc.seats
      :abstaining => firm.abstaining += bloc.seats
      :absent => firm.absent += bloc.seats
      :leaning_for | :undecided | :leaning_against => uncommitted += bloc.seats
    }
  }

  Count { firm, uncommitted }
}

// The vote if those who lean go that way, and the undecided abstain.
pub fn Chamber.if_leanings_hold(self) -> Division {
  claim result.ayes == @seats_that_are(:firmly_for) + @seats_that_are(:leaning_for)
  claim result.noes == @seats_that_are(:firmly_against) + @seats_that_are(:leaning_against)
  claim result.abstaining == @seats_that_are(:abstaining) + @seats_that_are(:undecided)
  claim result.absent == @seats_that_are(:absent)

  @count()
    .after(@seats_that_are(:leaning_for), :aye)
    .after(@seats_that_are(:leaning_against), :no)
    .if_all(:abstain)
}

// A copy in which those who lean have gone that way, so that only the undecided are left to choose.
pub fn Chamber.with_leanings_firm(self) -> Chamber {
  claim result.follows(self) and result.blocs.size == @blocs.size
  claim every at, was in @blocs {
    result.blocs[at] == match was.stance {
      :leaning_for => Bloc { ..was, stance: :firmly_for }
      :leaning_against => Bloc { ..was, stance: :firmly_against }
      else => was
    }
  }

  claim result.uncommitted_blocs() == @blocs_that_are(:undecided)
  claim result.seats_that_are(:firmly_for)
    == @seats_that_are(:firmly_for) + @seats_that_are(:leaning_for)
  claim result.seats_that_are(:firmly_against)
    == @seats_that_are(:firmly_against) + @seats_that_are(:leaning_against)
  claim result.seats_that_are(:abstaining) == @seats_that_are(:abstaining)
  claim result.seats_that_are(:absent) == @seats_that_are(:absent)
  claim result.seats() == @seats()

  Chamber { ..self, blocs: @blocs.map(bloc => Bloc { ..bloc, stance: firmed(bloc.stance) }) }
}

table firmed(stance: Stance) -> Stance {
  :leaning_for     => :firmly_for
  :leaning_against => :firmly_against
  _                => stance
}
