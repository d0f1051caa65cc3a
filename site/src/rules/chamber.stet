// A chamber's blocs, where each of them stands, and the ways in which they can change. Counting and
// saving it are parts of this module, since only those can build one from its blocs.
import json { Json }
import ./names { Taken }
import ./outlook { Count }
import ./voting { Division, Members, Rules, max_seats }

must only panic explicitly

part chamber/count, chamber/saved, proofs/chamber

// These are in the order of the board, from firmly for to firmly against and then those who sit
// out.
pub table Stance  | label: Str        | is_uncommitted: Bool {
  firmly_for      | "For"             | false
  leaning_for     | "Leaning for"     | true
  undecided       | "Undecided"       | true
  leaning_against | "Leaning against" | true
  firmly_against  | "Against"         | false
  abstaining      | "Abstaining"      | false
  absent          | "Absent"          | false
}

pub type Seats = Int where 1 <= it <= max_seats, "Enter a whole number from 1 to 10,000."

pub data Bloc { key id: Int, name: Text, seats: Seats, stance: Stance, split_from: Int? = none }

pub type Refusal = no_such_bloc | too_many_seats | nobody_left | same_bloc | bad_name(problem: Text)

pub type Chamber {
  pub name: Text,
  pub motion: Text,
  pub rules: Rules,
  pub readonly blocs: List<Bloc> = [],
  next_id: Int = 0,
}
  claim @blocs.sum(bloc => bloc.seats) <= max_seats
  claim @blocs.all_distinct(bloc => bloc.id)
  claim every bloc in @blocs { bloc.has_ids_below(@next_id) }
  claim have_good_names(@blocs)

// Blocs have different names, of up to 60 characters, that aren't blank.
spec fn have_good_names(blocs: [Bloc]) -> Bool {
  blocs.all(bloc => names.is_fit(bloc.name)) and blocs.all_distinct(bloc => names.key_of(bloc.name))
}

// No bloc is offered a way to rejoin itself, or a stranger that's given its parent's id later.
fn Bloc.has_ids_below(self, next_id: Int) -> Bool {
  claim result
    == (@id < next_id and if @split_from is some(parent) { parent != @id and parent < next_id })

  parent = @split_from else return @id < next_id
  @id < next_id and parent < next_id and parent != @id
}

pub fn Chamber.new(name: Str, motion: Str = "", rules: Rules = Rules {}) -> Chamber {
  Chamber { name, motion, rules }
}

pub fn Chamber.seats(self) -> Members { @blocs.sum(bloc => bloc.seats) }

pub fn Chamber.bloc(self, id: Int) -> Bloc? {
  claim if result is some(found) { found.id == id and @blocs.has(found) } else { not @has(id) }

  @blocs.first_where(bloc => bloc.id == id)
}

fn Chamber.position(self, id: Int) -> Size {
  @blocs.find_where(bloc => bloc.id == id) else fail Refusal.no_such_bloc
}

// `except` is the id of a bloc that's being renamed, and so may keep its own name.
pub fn Chamber.taken_names(self, except: Int? = none) -> Taken {
  claim every key: Text {
    result.has_key(key)
      == any bloc in @blocs { bloc.id != except and names.key_of(bloc.name) == key }
  }

  var taken = Taken()
  for bloc in @blocs {
    if bloc.id != except { taken.add(bloc.name) }
  }

  taken
}

pub spec fn Chamber.allows_name(self, name: Str, except: Int?) -> Bool {
  names.is_fit(name) and every bloc in @blocs {
    bloc.id == except or names.key_of(bloc.name) != names.key_of(name)
  }
}

fn Chamber.check_name(self, name: Str, except: Int? = none) {
  claim succeeds == @allows_name(name, except: except)

  if @taken_names(except: except).problem(name) is some(problem) { fail Refusal.bad_name(problem) }
}

spec fn Chamber.has(self, id: Int) -> Bool { @blocs.any(bloc => bloc.id == id) }

// Whether nothing but the blocs can differ, and no id that was used can be given out again.
spec fn Chamber.follows(self, was: Chamber) -> Bool {
  @name == was.name and @motion == was.motion and @rules == was.rules and @next_id >= was.next_id
}

pub fn Chamber.add(edit self, name: Str, seats: Seats, stance: Stance) {
  claim succeeds == (old @allows_name(name, except: none) and old @seats() + seats <= max_seats)
  claim if fails { identical(self, old self) } else { @seats() == old @seats() + seats }
  claim @follows(old self)
  claim if succeeds {
    @blocs == old @blocs + [Bloc { id: old @next_id, name, seats, stance }]
  }

  @check_name(name)
  @add_with_checked_name(name, seats, stance)
}

// This is for a long list, where going through the names afresh for each bloc would be slow.
pub fn Chamber.add_with_checked_name(edit self, name: Str, seats: Seats, stance: Stance) {
  proved require @allows_name(name, except: none)
  claim succeeds == (old @seats() + seats <= max_seats)
  claim if fails { identical(self, old self) }
  claim @follows(old self)
  claim if succeeds {
    @blocs == old @blocs + [Bloc { id: old @next_id, name, seats, stance }]
  }

  if @seats() + seats > max_seats { fail Refusal.too_many_seats }
  @blocs.push(Bloc { id: @next_id, name, seats, stance })
  @next_id += 1
}

pub fn Chamber.revise(edit self, id: Int, name: Str, seats: Seats, stance: Stance) {
  claim succeeds
    == (old @allows_name(name, except: id) and any was in old @blocs {
      was.id == id and old @seats() - was.seats + seats <= max_seats
    })

  claim if fails { identical(self, old self) }
  claim @follows(old self) and @blocs.size == old @blocs.size
  claim if succeeds {
    every at, was in old @blocs {
      @blocs[at] == if was.id == id { Bloc { ..was, name, seats, stance } } else { was }
    }
  }

  at = @position(id)
  @check_name(name, except: id)
  if @seats() - @blocs[at].seats + seats > max_seats { fail Refusal.too_many_seats }
  @blocs[at] = Bloc { ..@blocs[at], name, seats, stance }
}

pub fn Chamber.remove(edit self, id: Int) {
  claim succeeds == old @has(id)
  claim if fails { identical(self, old self) }
  claim @follows(old self)
  claim every at, was in old @blocs {
    if was.id == id { @blocs == (old @blocs).without(at) }
  }

  _ = @blocs.remove(@position(id))
}

// Gives a bloc a stance, and puts it ahead of the bloc `before`, or else last.
pub fn Chamber.move(edit self, id: Int, stance: Stance, before: Int? = none) {
  claim @seats() == old @seats()
  claim succeeds == old @has(id)
  claim if fails { identical(self, old self) }
  claim @follows(old self)

  // The bloc changes only in its stance, and the others stay as they were, in their order.
  claim every from, was in old @blocs {
    if was.id == id {
      any to, now in @blocs {
        now == Bloc { ..was, stance } and @blocs.without(to) == (old @blocs).without(from)
      }
    }
  }

  claim every to, now in @blocs {
    if now.id == id {
      if before is some(next) and next != id and old @has(next) {
        to + 1 < @blocs.size and @blocs[to + 1].id == next
      } else {
        to + 1 == @blocs.size
      }
    }
  }

  moved = @blocs.remove(@position(id))
  at = @blocs.find_where(bloc => bloc.id == before) else @blocs.size
  @blocs.insert(at, Bloc { ..moved, stance })
}

// Some of a bloc's members leave it, to form a new one.
pub fn Chamber.split(edit self, id: Int, name: Str, seats: Seats, stance: Stance) {
  // Splitting never changes the number of seats.
  claim @seats() == old @seats()
  claim succeeds
    == (old @allows_name(name, except: none)
      and any bloc in old @blocs { bloc.id == id and seats < bloc.seats })
  claim if fails { identical(self, old self) }
  claim @follows(old self)

  // The new bloc knows where it came from. The old one loses those seats, and nothing else changes.
  claim if succeeds {
    @blocs.size == old @blocs.size + 1
      and @blocs.last() == Bloc { id: old @next_id, name, seats, stance, split_from: id }
      and every at, was in old @blocs {
        @blocs[at] == if was.id == id { Bloc { ..was, seats: was.seats - seats } } else { was }
      }
  }

  at = @position(id)
  @check_name(name)
  if seats >= @blocs[at].seats { fail Refusal.nobody_left }
  @blocs[at].seats -= seats
  @blocs.push(Bloc { id: @next_id, name, seats, stance, split_from: id })
  @next_id += 1
}

// A bloc's members all go over to the bloc `into`, and take its name and stance.
pub fn Chamber.join(edit self, id: Int, into: Int) {
  // Joining never changes the number of seats.
  claim @seats() == old @seats()
  claim succeeds == (id != into and old @has(id) and old @has(into))
  claim if fails { identical(self, old self) } else { not @has(id) }
  claim @follows(old self)
  claim every was in old @blocs { was.id == id or was.id == into or @blocs.has(was) }

  // The bloc that's joined gains the seats, and keeps its name, stance, parent and place.
  claim if succeeds {
    every from, leaving in old @blocs {
      if leaving.id == id {
        @blocs.size == old @blocs.size - 1 and every at, was in (old @blocs).without(from) {
          @blocs[at]
            == if was.id == into { Bloc { ..was, seats: was.seats + leaving.seats } } else { was }
        }
      }
    }
  }

  if id == into { fail Refusal.same_bloc }
  (from, to) = (@position(id), @position(into))
  leaving = @blocs.remove(from)
  @blocs[if to > from { to - 1 } else { to }].seats += leaving.seats
}
