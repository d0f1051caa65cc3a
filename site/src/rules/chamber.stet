// A chamber's blocs, where each of them stands, and the ways in which they can change.
import json { Json }
import ./names { Taken }
import ./outlook { Count }
import ./voting { Division, Members, Rules, max_seats }

must only panic explicitly

// These are in the order of the board, from firmly for to firmly against and then those who sit
// out.
pub table Stance  | label: Str        | is_uncommitted: Bool {
  firmly_for      | "For"             | false
  leaning_for     | "Leaning for"     | true
  undecided       | "Undecided"       | true
  leaning_against | "Leaning against" | true
  firmly_against  | "Against"         | false
  abstaining      | "Abstaining"      | false
  absent          | "Absent"          | false
}

pub type Seats = Int where 1 <= it <= max_seats, "Enter a whole number from 1 to 10,000."

pub data Bloc { key id: Int, name: Text, seats: Seats, stance: Stance, split_from: Int? = none }

pub type Refusal = no_such_bloc | too_many_seats | nobody_left | same_bloc | bad_name(problem: Text)

pub type Chamber {
  pub name: Text,
  pub motion: Text,
  pub rules: Rules,
  pub readonly blocs: List<Bloc> = [],
  next_id: Int = 0,
}
  claim @blocs.sum(bloc => bloc.seats) <= max_seats
  claim @blocs.all_distinct(bloc => bloc.id)
  claim every bloc in @blocs { bloc.has_ids_below(@next_id) }
  claim have_good_names(@blocs)

// Blocs have different names, of up to 60 characters, that aren't blank.
spec fn have_good_names(blocs: [Bloc]) -> Bool {
  blocs.all(bloc => names.is_fit(bloc.name)) and blocs.all_distinct(bloc => names.key_of(bloc.name))
}

// No bloc is offered a way to rejoin itself, or a stranger that's given its parent's id later.
fn Bloc.has_ids_below(self, next_id: Int) -> Bool {
  claim result
    == (@id < next_id and if @split_from is some(parent) { parent != @id and parent < next_id })

  parent = @split_from else return @id < next_id
  @id < next_id and parent < next_id and parent != @id
}

// A chamber as it's kept in a file or in the browser, where anyone may have edited it.
pub data Written {
  name: Text,
  motion: Text,
  rules: Rules,
  blocs: List<Bloc> = [],
  next_id: Int = 0,
}

// Nobody makes this many blocs by hand, and it leaves room for billions more.
const max_read_id = 1_000_000_000

pub Written is Json
pub Chamber is Json

pub Chamber is StandIn {
  fn stand_in(self) -> Written {
    Written { name: @name, motion: @motion, rules: @rules, blocs: @blocs, next_id: @next_id }
  }

  fn from_stand_in(take written: Written) -> Chamber? { read(written) }
}

// Names that break the rule are mended, and ids that make no sense or are running out are given out
// afresh. To refuse them would lose a chamber that an earlier version of the page opened and kept.
pub fn read(written: Written) -> Chamber? {
  claim (result is not none)
    == (written.blocs.sum(bloc => bloc.seats) <= max_seats
      and written.blocs.all_distinct(bloc => bloc.id))
  claim if result is some(chamber) {
    chamber.next_id <= max_read_id
      and (chamber.name, chamber.motion, chamber.rules)
        == (written.name, written.motion, written.rules)
      and have_same_votes(chamber.blocs, written.blocs)
  }

  // Mending one bloc costs no other its name, or the bloc that it can rejoin.
  claim if result is some(chamber) {
    keeps_good_names(chamber.blocs, written.blocs) and keeps_parents(chamber.blocs, written.blocs)
  }

  // A chamber that the page made is read just as it was written.
  claim every chamber: Chamber {
    if chamber.next_id <= max_read_id and chamber.stand_in() == written { result == chamber }
  }

  if written.blocs.sum(bloc => bloc.seats) > max_seats { return none }
  if Map.of(written.blocs, bloc => (bloc.id, true)).size < written.blocs.size { return none }
  Written { name, motion, rules, next_id, .. } = written
  blocs = with_names_mended(written.blocs)
  if next_id <= max_read_id and blocs.all(bloc => bloc.has_ids_below(next_id)) {
    return Chamber { name, motion, rules, blocs, next_id }
  }

  Chamber { name, motion, rules, blocs: renumbered(blocs), next_id: blocs.size }
}

spec fn have_same_votes(a: [Bloc], b: [Bloc]) -> Bool {
  a.size == b.size
    and every at, bloc in a { bloc.seats == b[at].seats and bloc.stance == b[at].stance }
}

// A bloc is renamed only if its name is blank or too long, or an earlier bloc had it.
spec fn keeps_good_names(now: [Bloc], was: [Bloc]) -> Bool {
  every at, bloc in now {
    bloc.name == was[at].name or not names.is_fit(was[at].name) or any earlier in 0..at {
      names.key_of(was[earlier].name) == names.key_of(was[at].name)
    }
  }
}

spec fn keeps_parents(now: [Bloc], was: [Bloc]) -> Bool {
  every at, bloc in now {
    every parent_at, parent in now {
      (bloc.split_from == parent.id)
        == (was[at].split_from == was[parent_at].id and parent_at != at)
    }
  }
}

fn with_names_mended(blocs: [Bloc]) -> List<Bloc> {
  claim result.size == blocs.size
  claim every at, now in result { now == Bloc { ..blocs[at], name: now.name } }
  claim have_good_names(result)
  claim keeps_good_names(result, blocs)
  claim if have_good_names(blocs) { result == blocs }

  // A new name has to differ from those that later blocs have, as well as the earlier ones.
  var spoken_for = Taken()
  for bloc in blocs {
    if names.is_fit(bloc.name) { spoken_for.add(bloc.name) }
  }

  var mended = List<Bloc>(), taken = Taken()
  for at, bloc in blocs {
    invariant every was in blocs {
      if names.is_fit(was.name) { spoken_for.has_key(names.key_of(was.name)) }
    }

    invariant every now in mended { spoken_for.has_key(names.key_of(now.name)) }
    invariant every earlier, now in mended {
      now.name == blocs[earlier].name or every was in blocs {
        if names.is_fit(was.name) { names.key_of(was.name) != names.key_of(now.name) }
      }
    }

    invariant keeps_good_names(mended, blocs)
    invariant every key: Text {
      taken.has_key(key) == mended.any(now => names.key_of(now.name) == key)
    }

    invariant if have_good_names(blocs) { mended == blocs[..at] }

    is_good = taken.problem(bloc.name) is none

    // To count from 2 each time would take minutes if thousands had the same name.
    name = if is_good { bloc.name } else { spoken_for.unused(bloc.name, first_number: at + 1) }
    taken.add(name)
    spoken_for.add(name)
    mended.push(Bloc { ..bloc, name })
  }

  mended
}

// The same blocs, each with its position for its id.
fn renumbered(blocs: [Bloc]) -> List<Bloc> {
  proved require blocs.all_distinct(bloc => bloc.id)
  claim result.size == blocs.size
  claim every at, now in result {
    now == Bloc { ..blocs[at], id: at, split_from: now.split_from }
      and now.has_ids_below(blocs.size)
  }

  // Each can still rejoin the bloc that it split from, and no other.
  claim every at, now in result {
    every parent_at, parent in blocs {
      (now.split_from == parent_at) == (blocs[at].split_from == parent.id and parent_at != at)
    }
  }

  List.filled_by(blocs.size, at => {
    bloc = blocs[at]
    split_from = blocs.find_where(other => other.id == bloc.split_from and other.id != bloc.id)
    Bloc { ..bloc, id: at, split_from }
  })
}

pub fn Chamber.new(name: Str, motion: Str = "", rules: Rules = Rules {}) -> Chamber {
  Chamber { name, motion, rules }
}

pub fn Chamber.seats(self) -> Members { @blocs.sum(bloc => bloc.seats) }

pub fn Chamber.bloc(self, id: Int) -> Bloc? {
  claim if result is some(found) { found.id == id and @blocs.has(found) } else { not @has(id) }

  @blocs.first_where(bloc => bloc.id == id)
}

pub fn Chamber.blocs_that_are(self, stance: Stance) -> List<Bloc> {
  @blocs.filter(bloc => bloc.stance == stance)
}

pub fn Chamber.uncommitted_blocs(self) -> List<Bloc> {
  claim result == @blocs.filter(bloc => bloc.stance is :leaning_for | :undecided | :leaning_against)

  @blocs.filter(bloc => bloc.stance.is_uncommitted)
}

pub fn Chamber.seats_that_are(self, stance: Stance) -> Members {
  // A column's total is that of the cards in it.
  claim result == @blocs.filter(bloc => bloc.stance == stance).sum(bloc => bloc.seats)
  claim result == @blocs_that_are(stance).sum(bloc => bloc.seats)

  @blocs.sum(bloc => if bloc.stance == stance { bloc.seats } else { 0 })
}

// A lean is only a hint, so those who lean count as uncommitted.
pub fn Chamber.count(self) -> Count {
  claim result.firm.ayes == @seats_that_are(:firmly_for)
  claim result.firm.noes == @seats_that_are(:firmly_against)
  claim result.firm.abstaining == @seats_that_are(:abstaining)
  claim result.firm.absent == @seats_that_are(:absent)

  // Everyone else is uncommitted, so every seat is counted once.
  claim result.firm.seats() + result.uncommitted == @seats()

  // The members that the verdict allows for are the very blocs that the tables work from.
  claim result.uncommitted == @uncommitted_blocs().sum(bloc => bloc.seats)

  var firm = Division {}, uncommitted: Members = 0
  for bloc in @blocs {
    match bloc.stance {
      :firmly_for => firm.ayes += bloc.seats
      :firmly_against => firm.noes += bloc.seats
      :abstaining => firm.abstaining += bloc.seats
      :absent => firm.absent += bloc.seats
      :leaning_for | :undecided | :leaning_against => uncommitted += bloc.seats
    }
  }

  Count { firm, uncommitted }
}

// The vote if those who lean go that way, and the undecided abstain.
pub fn Chamber.if_leanings_hold(self) -> Division {
  claim result.ayes == @seats_that_are(:firmly_for) + @seats_that_are(:leaning_for)
  claim result.noes == @seats_that_are(:firmly_against) + @seats_that_are(:leaning_against)
  claim result.abstaining == @seats_that_are(:abstaining) + @seats_that_are(:undecided)
  claim result.absent == @seats_that_are(:absent)

  @count()
    .after(@seats_that_are(:leaning_for), :aye)
    .after(@seats_that_are(:leaning_against), :no)
    .if_all(:abstain)
}

// A copy in which those who lean have gone that way, so that only the undecided are left to choose.
pub fn Chamber.with_leanings_firm(self) -> Chamber {
  claim result.follows(self) and result.blocs.size == @blocs.size
  claim every at, was in @blocs {
    result.blocs[at] == match was.stance {
      :leaning_for => Bloc { ..was, stance: :firmly_for }
      :leaning_against => Bloc { ..was, stance: :firmly_against }
      else => was
    }
  }

  claim result.uncommitted_blocs() == @blocs_that_are(:undecided)
  claim result.seats_that_are(:firmly_for)
    == @seats_that_are(:firmly_for) + @seats_that_are(:leaning_for)
  claim result.seats_that_are(:firmly_against)
    == @seats_that_are(:firmly_against) + @seats_that_are(:leaning_against)
  claim result.seats_that_are(:abstaining) == @seats_that_are(:abstaining)
  claim result.seats_that_are(:absent) == @seats_that_are(:absent)
  claim result.seats() == @seats()

  Chamber { ..self, blocs: @blocs.map(bloc => Bloc { ..bloc, stance: firmed(bloc.stance) }) }
}

table firmed(stance: Stance) -> Stance {
  :leaning_for     => :firmly_for
  :leaning_against => :firmly_against
  _                => stance
}

fn Chamber.position(self, id: Int) -> Size {
  @blocs.find_where(bloc => bloc.id == id) else fail Refusal.no_such_bloc
}

// `except` is the id of a bloc that's being renamed, and so may keep its own name.
pub fn Chamber.taken_names(self, except: Int? = none) -> Taken {
  claim every key: Text {
    result.has_key(key)
      == any bloc in @blocs { bloc.id != except and names.key_of(bloc.name) == key }
  }

  var taken = Taken()
  for bloc in @blocs {
    if bloc.id != except { taken.add(bloc.name) }
  }

  taken
}

pub spec fn Chamber.allows_name(self, name: Str, except: Int?) -> Bool {
  names.is_fit(name) and every bloc in @blocs {
    bloc.id == except or names.key_of(bloc.name) != names.key_of(name)
  }
}

fn Chamber.check_name(self, name: Str, except: Int? = none) {
  claim succeeds == @allows_name(name, except: except)

  if @taken_names(except: except).problem(name) is some(problem) { fail Refusal.bad_name(problem) }
}

spec fn Chamber.has(self, id: Int) -> Bool { @blocs.any(bloc => bloc.id == id) }

// Whether nothing but the blocs can differ, and no id that was used can be given out again.
spec fn Chamber.follows(self, was: Chamber) -> Bool {
  @name == was.name and @motion == was.motion and @rules == was.rules and @next_id >= was.next_id
}

pub fn Chamber.add(edit self, name: Str, seats: Seats, stance: Stance) {
  claim succeeds == (old @allows_name(name, except: none) and old @seats() + seats <= max_seats)
  claim if fails { identical(self, old self) } else { @seats() == old @seats() + seats }
  claim @follows(old self)
  claim if succeeds {
    @blocs == old @blocs + [Bloc { id: old @next_id, name, seats, stance }]
  }

  @check_name(name)
  @add_with_checked_name(name, seats, stance)
}

// This is for a long list, where going through the names afresh for each bloc would be slow.
pub fn Chamber.add_with_checked_name(edit self, name: Str, seats: Seats, stance: Stance) {
  proved require @allows_name(name, except: none)
  claim succeeds == (old @seats() + seats <= max_seats)
  claim if fails { identical(self, old self) }
  claim @follows(old self)
  claim if succeeds {
    @blocs == old @blocs + [Bloc { id: old @next_id, name, seats, stance }]
  }

  if @seats() + seats > max_seats { fail Refusal.too_many_seats }
  @blocs.push(Bloc { id: @next_id, name, seats, stance })
  @next_id += 1
}

pub fn Chamber.revise(edit self, id: Int, name: Str, seats: Seats, stance: Stance) {
  claim succeeds
    == (old @allows_name(name, except: id) and any was in old @blocs {
      was.id == id and old @seats() - was.seats + seats <= max_seats
    })

  claim if fails { identical(self, old self) }
  claim @follows(old self) and @blocs.size == old @blocs.size
  claim if succeeds {
    every at, was in old @blocs {
      @blocs[at] == if was.id == id { Bloc { ..was, name, seats, stance } } else { was }
    }
  }

  at = @position(id)
  @check_name(name, except: id)
  if @seats() - @blocs[at].seats + seats > max_seats { fail Refusal.too_many_seats }
  @blocs[at] = Bloc { ..@blocs[at], name, seats, stance }
}

pub fn Chamber.remove(edit self, id: Int) {
  claim succeeds == old @has(id)
  claim if fails { identical(self, old self) }
  claim @follows(old self)
  claim every at, was in old @blocs {
    if was.id == id { @blocs == (old @blocs).without(at) }
  }

  _ = @blocs.remove(@position(id))
}

// Gives a bloc a stance, and puts it ahead of the bloc `before`, or else last.
pub fn Chamber.move(edit self, id: Int, stance: Stance, before: Int? = none) {
  claim @seats() == old @seats()
  claim succeeds == old @has(id)
  claim if fails { identical(self, old self) }
  claim @follows(old self)

  // The bloc changes only in its stance, and the others stay as they were, in their order.
  claim every from, was in old @blocs {
    if was.id == id {
      any to, now in @blocs {
        now == Bloc { ..was, stance } and @blocs.without(to) == (old @blocs).without(from)
      }
    }
  }

  claim every to, now in @blocs {
    if now.id == id {
      if before is some(next) and next != id and old @has(next) {
        to + 1 < @blocs.size and @blocs[to + 1].id == next
      } else {
        to + 1 == @blocs.size
      }
    }
  }

  moved = @blocs.remove(@position(id))
  at = @blocs.find_where(bloc => bloc.id == before) else @blocs.size
  @blocs.insert(at, Bloc { ..moved, stance })
}

// Some of a bloc's members leave it, to form a new one.
pub fn Chamber.split(edit self, id: Int, name: Str, seats: Seats, stance: Stance) {
  // Splitting never changes the number of seats.
  claim @seats() == old @seats()
  claim succeeds
    == (old @allows_name(name, except: none)
      and any bloc in old @blocs { bloc.id == id and seats < bloc.seats })
  claim if fails { identical(self, old self) }
  claim @follows(old self)

  // The new bloc knows where it came from. The old one loses those seats, and nothing else changes.
  claim if succeeds {
    @blocs.size == old @blocs.size + 1
      and @blocs.last() == Bloc { id: old @next_id, name, seats, stance, split_from: id }
      and every at, was in old @blocs {
        @blocs[at] == if was.id == id { Bloc { ..was, seats: was.seats - seats } } else { was }
      }
  }

  at = @position(id)
  @check_name(name)
  if seats >= @blocs[at].seats { fail Refusal.nobody_left }
  @blocs[at].seats -= seats
  @blocs.push(Bloc { id: @next_id, name, seats, stance, split_from: id })
  @next_id += 1
}

// A bloc's members all go over to the bloc `into`, and take its name and stance.
pub fn Chamber.join(edit self, id: Int, into: Int) {
  // Joining never changes the number of seats.
  claim @seats() == old @seats()
  claim succeeds == (id != into and old @has(id) and old @has(into))
  claim if fails { identical(self, old self) } else { not @has(id) }
  claim @follows(old self)
  claim every was in old @blocs { was.id == id or was.id == into or @blocs.has(was) }

  // The bloc that's joined gains the seats, and keeps its name, stance, parent and place.
  claim if succeeds {
    every from, leaving in old @blocs {
      if leaving.id == id {
        @blocs.size == old @blocs.size - 1 and every at, was in (old @blocs).without(from) {
          @blocs[at]
            == if was.id == into { Bloc { ..was, seats: was.seats + leaving.seats } } else { was }
        }
      }
    }
  }

  if id == into { fail Refusal.same_bloc }
  (from, to) = (@position(id), @position(into))
  leaving = @blocs.remove(from)
  @blocs[if to > from { to - 1 } else { to }].seats += leaving.seats
}

// Splitting members off and letting them rejoin gives back the blocs that there were.
pub fn rejoining_undoes_a_split(
  chamber: Chamber,
  id: Int,
  name: Str,
  seats: Seats,
  stance: Stance,
) -> Bool {
  claim succeeds and result

  var after = copy chamber
  after.split(id, name, seats, stance) catch _ { return true }
  rebels = after.blocs.last() else return false
  after.join(rebels.id, rebels.split_from else return false)
  after.blocs == chamber.blocs
}
