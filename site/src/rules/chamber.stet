// A chamber's blocs, where each of them stands, and the ways in which they can change.
import json { Json }
import ./outlook { Count }
import ./voting { Division, Members, Rules, max_seats }

// These are in the order of the board, from firmly for to firmly against and then those who sit
// out.
pub table Stance  | label: Str        | is_uncommitted: Bool {
  firmly_for      | "For"             | false
  leaning_for     | "Leaning for"     | true
  undecided       | "Undecided"       | true
  leaning_against | "Leaning against" | true
  firmly_against  | "Against"         | false
  abstaining      | "Abstaining"      | false
  absent          | "Absent"          | false
}

pub type Seats = Int where 1 <= it <= max_seats, "Enter a whole number from 1 to 10,000."

pub data Bloc { key id: Int, name: Text, seats: Seats, stance: Stance, split_from: Int? = none }

pub type Refusal = no_such_bloc | too_many_seats | nobody_left | same_bloc

pub type Chamber {
  pub name: Text,
  pub motion: Text,
  pub rules: Rules,
  pub readonly blocs: List<Bloc> = [],
  next_id: Int = 0,
}
  claim @blocs.sum(bloc => bloc.seats) <= max_seats, "has more than 10,000 seats"
  claim every bloc in @blocs { bloc.id < @next_id }
  // allow(slow-guard): every bloc has a seat, so the first claim keeps the list short.
  claim every later in 0..@blocs.size {
    every earlier in 0..later { @blocs[earlier].id != @blocs[later].id }
  }

pub Chamber is Json

pub fn Chamber.new(name: Str, motion: Str = "", rules: Rules = Rules {}) -> Chamber {
  Chamber { name, motion, rules }
}

pub fn Chamber.seats(self) -> Members { @blocs.sum(bloc => bloc.seats) }

pub fn Chamber.bloc(self, id: Int) -> Bloc? { @blocs.first_where(bloc => bloc.id == id) }

pub fn Chamber.blocs_that_are(self, stance: Stance) -> List<Bloc> {
  @blocs.filter(bloc => bloc.stance == stance)
}

pub fn Chamber.uncommitted_blocs(self) -> List<Bloc> {
  @blocs.filter(bloc => bloc.stance.is_uncommitted)
}

pub fn Chamber.seats_that_are(self, stance: Stance) -> Members {
  @blocs.sum(bloc => if bloc.stance == stance { bloc.seats } else { 0 })
}

// A lean is only a hint, so those who lean count as uncommitted.
pub fn Chamber.count(self) -> Count {
  claim result.firm.ayes == @seats_that_are(:firmly_for)
  claim result.firm.noes == @seats_that_are(:firmly_against)
  claim result.firm.abstaining == @seats_that_are(:abstaining)
  claim result.firm.absent == @seats_that_are(:absent)

  // Everyone else is uncommitted, so every seat is counted once.
  claim result.firm.seats() + result.uncommitted == @seats()

  var firm = Division {}, uncommitted: Members = 0
  for bloc in @blocs {
    match bloc.stance {
      :firmly_for => firm.ayes += bloc.seats
      :firmly_against => firm.noes += bloc.seats
      :abstaining => firm.abstaining += bloc.seats
      :absent => firm.absent += bloc.seats
      :leaning_for | :undecided | :leaning_against => uncommitted += bloc.seats
    }
  }

  Count { firm, uncommitted }
}

// The vote if those who lean go that way, and the undecided abstain.
pub fn Chamber.if_leanings_hold(self) -> Division {
  @count()
    .after(@seats_that_are(:leaning_for), :aye)
    .after(@seats_that_are(:leaning_against), :no)
    .if_all(:abstain)
}

fn Chamber.position(self, id: Int) -> Size {
  @blocs.find_where(bloc => bloc.id == id) else fail Refusal.no_such_bloc
}

pub fn Chamber.add(edit self, name: Str, seats: Seats, stance: Stance) {
  claim succeeds == (old @seats() + seats <= max_seats)
  claim if fails { identical(self, old self) } else { @seats() == old @seats() + seats }

  if @seats() + seats > max_seats { fail Refusal.too_many_seats }
  @blocs.push(Bloc { id: @next_id, name, seats, stance })
  @next_id += 1
}

pub fn Chamber.revise(edit self, id: Int, name: Str, seats: Seats, stance: Stance) {
  claim if fails { identical(self, old self) }

  at = @position(id)
  if @seats() - @blocs[at].seats + seats > max_seats { fail Refusal.too_many_seats }
  @blocs[at] = Bloc { ..@blocs[at], name, seats, stance }
}

pub fn Chamber.remove(edit self, id: Int) { _ = @blocs.remove(@position(id)) }

// Gives a bloc a stance, and puts it ahead of the bloc `before`, or else last.
pub fn Chamber.move(edit self, id: Int, stance: Stance, before: Int? = none) {
  claim @seats() == old @seats()

  moved = @blocs.remove(@position(id))
  at = @blocs.find_where(bloc => bloc.id == before) else @blocs.size
  @blocs.insert(at, Bloc { ..moved, stance })
}

// Some of a bloc's members leave it, to form a new one.
pub fn Chamber.split(edit self, id: Int, name: Str, seats: Seats, stance: Stance) {
  // Splitting never changes the number of seats.
  claim @seats() == old @seats()
  claim succeeds == any bloc in old @blocs { bloc.id == id and seats < bloc.seats }
  claim if fails { identical(self, old self) }
  claim if succeeds {
    @blocs.last() is some(new)
      and new.seats == seats
      and new.stance == stance
      and every at, was in old @blocs {
        if was.id == id { @blocs[at].seats == was.seats - seats } else { @blocs[at] == was }
      }
  }

  at = @position(id)
  if seats >= @blocs[at].seats { fail Refusal.nobody_left }
  @blocs[at].seats -= seats
  @blocs.push(Bloc { id: @next_id, name, seats, stance, split_from: id })
  @next_id += 1
}

// A bloc's members all go over to the bloc `into`, and take its name and stance.
pub fn Chamber.join(edit self, id: Int, into: Int) {
  // Joining never changes the number of seats.
  claim @seats() == old @seats()
  claim succeeds
    == (id != into
      and old @blocs.any(bloc => bloc.id == id)
      and old @blocs.any(bloc => bloc.id == into))
  claim if fails {
    identical(self, old self)
  } else {
    every bloc in @blocs { bloc.id != id }
  }

  claim every was in old @blocs { was.id == id or was.id == into or @blocs.has(was) }

  if id == into { fail Refusal.same_bloc }
  (from, to) = (@position(id), @position(into))
  leaving = @blocs.remove(from)
  @blocs[if to > from { to - 1 } else { to }].seats += leaving.seats
}
