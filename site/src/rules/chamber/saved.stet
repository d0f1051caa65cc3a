// Writing a chamber, and reading one back, mended if need be.
part of chamber

// A chamber as it's kept in a file or in the browser, where anyone may have edited it.
pub data Written {
  name: Text,
  motion: Text,
  rules: Rules,
  blocs: List<Bloc> = [],
  next_id: Int = 0,
}

// Nobody makes this many blocs by hand, and it leaves room for billions more.
const max_read_id = 1_000_000_000

pub Written is Json
pub Chamber is Json

pub Chamber is StandIn {
  fn stand_in(self) -> Written {
    Written { name: @name, motion: @motion, rules: @rules, blocs: @blocs, next_id: @next_id }
  }

  fn from_stand_in(take written: Written) -> Chamber? { read(written) }
}

// Names that break the rule are mended, and ids that make no sense or are running out are given out
// afresh. To refuse them would lose a chamber that an earlier version of the page opened and kept.
pub fn read(written: Written) -> Chamber? {
  claim (result is not none)
    == (written.blocs.sum(bloc => bloc.seats) <= max_seats
      and written.blocs.all_distinct(bloc => bloc.id))
  claim if result is some(chamber) {
    chamber.next_id <= max_read_id
      and (chamber.name, chamber.motion, chamber.rules)
        == (written.name, written.motion, written.rules)
      and have_same_votes(chamber.blocs, written.blocs)
  }

  // Mending one bloc costs no other its name, or the bloc that it can rejoin.
  claim if result is some(chamber) {
    keeps_good_names(chamber.blocs, written.blocs) and keeps_parents(chamber.blocs, written.blocs)
  }

  // A chamber that the page made is read just as it was written.
  claim every chamber: Chamber {
    if chamber.next_id <= max_read_id and chamber.stand_in() == written { result == chamber }
  }

  if written.blocs.sum(bloc => bloc.seats) > max_seats { return none }
  if Map.of(written.blocs, bloc => (bloc.id, true)).size < written.blocs.size { return none }
  Written { name, motion, rules, next_id, .. } = written
  blocs = with_names_mended(written.blocs)
  if next_id <= max_read_id and blocs.all(bloc => bloc.has_ids_below(next_id)) {
    return Chamber { name, motion, rules, blocs, next_id }
  }

  Chamber { name, motion, rules, blocs: renumbered(blocs), next_id: blocs.size }
}

spec fn have_same_votes(a: [Bloc], b: [Bloc]) -> Bool {
  a.size == b.size
    and every at, bloc in a { bloc.seats == b[at].seats and bloc.stance == b[at].stance }
}

// A bloc is renamed only if its name is blank or too long, or an earlier bloc had it.
spec fn keeps_good_names(now: [Bloc], was: [Bloc]) -> Bool {
  every at, bloc in now {
    bloc.name == was[at].name or not names.is_fit(was[at].name) or any earlier in 0..at {
      names.key_of(was[earlier].name) == names.key_of(was[at].name)
    }
  }
}

spec fn keeps_parents(now: [Bloc], was: [Bloc]) -> Bool {
  every at, bloc in now {
    every parent_at, parent in now {
      (bloc.split_from == parent.id)
        == (was[at].split_from == was[parent_at].id and parent_at != at)
    }
  }
}

fn with_names_mended(blocs: [Bloc]) -> List<Bloc> {
  claim result.size == blocs.size
  claim every at, now in result { now == Bloc { ..blocs[at], name: now.name } }
  claim have_good_names(result)
  claim keeps_good_names(result, blocs)
  claim if have_good_names(blocs) { result == blocs }

  // A new name has to differ from those that later blocs have, as well as the earlier ones.
  var spoken_for = Taken()
  for bloc in blocs {
    if names.is_fit(bloc.name) { spoken_for.add(bloc.name) }
  }

  var mended = List<Bloc>(), taken = Taken()
  for at, bloc in blocs {
    invariant every was in blocs {
      if names.is_fit(was.name) { spoken_for.has_key(names.key_of(was.name)) }
    }

    invariant every now in mended { spoken_for.has_key(names.key_of(now.name)) }
    invariant every earlier, now in mended {
      now.name == blocs[earlier].name or every was in blocs {
        if names.is_fit(was.name) { names.key_of(was.name) != names.key_of(now.name) }
      }
    }

    invariant keeps_good_names(mended, blocs)
    invariant every key: Text {
      taken.has_key(key) == mended.any(now => names.key_of(now.name) == key)
    }

    invariant if have_good_names(blocs) { mended == blocs[..at] }

    is_good = taken.problem(bloc.name) is none

    // To count from 2 each time would take minutes if thousands had the same name.
    name = if is_good { bloc.name } else { spoken_for.unused(bloc.name, first_number: at + 1) }
    taken.add(name)
    spoken_for.add(name)
    mended.push(Bloc { ..bloc, name })
  }

  mended
}

// The same blocs, each with its position for its id.
fn renumbered(blocs: [Bloc]) -> List<Bloc> {
  proved require blocs.all_distinct(bloc => bloc.id)
  claim result.size == blocs.size
  claim every at, now in result {
    now == Bloc { ..blocs[at], id: at, split_from: now.split_from }
      and now.has_ids_below(blocs.size)
  }

  // Each can still rejoin the bloc that it split from, and no other.
  claim every at, now in result {
    every parent_at, parent in blocs {
      (now.split_from == parent_at) == (blocs[at].split_from == parent.id and parent_at != at)
    }
  }

  List.filled_by(blocs.size, at => {
    bloc = blocs[at]
    split_from = blocs.find_where(other => other.id == bloc.split_from and other.id != bloc.id)
    Bloc { ..bloc, id: at, split_from }
  })
}
