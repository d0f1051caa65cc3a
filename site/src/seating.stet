// Where each member sits in a half circle, from firmly for on the left to firmly against on the
// right.
import math { pi }
import ./rules/chamber { Bloc, Chamber }

pub const outer_radius = 200.0
const inner_radius = 88.0
const largest_seat_radius = 17.0

// The half circle's centre is at 0, 0, and its seats are above that, where y is negative.
pub data Seat { x: F64, y: F64 }
pub data Bench { bloc: Bloc, seats: List<Seat> }
pub data Plan { benches: List<Bench>, seat_radius: F64 }

pub fn plan(chamber: Chamber) -> Plan {
  rows = rows_for(chamber.seats())
  seats = seats_in(rows, chamber.seats())
  var benches = List<Bench>(), taken = 0
  for bloc in chamber.blocs.sorted_by(bloc => Int(bloc.stance)) {
    benches.push(Bench { bloc, seats: seats[taken..taken + bloc.seats] })
    taken += bloc.seats
  }

  Plan { benches, seat_radius: min(row_depth(rows) * 0.43, largest_seat_radius) }
}

fn row_depth(rows: Int) -> F64 { (outer_radius - inner_radius) / F64(rows) }

fn row_radius(row: Int, rows: Int) -> F64 { inner_radius + (F64(row) + 0.5) * row_depth(rows) }

// How many seats fit in each row, if they're as far apart as the rows are.
fn capacities(rows: Int) -> List<Int> {
  List.filled_by(rows, row => {
    (pi * row_radius(row, rows) / row_depth(rows)).floor().to_int() else panic("a row is finite")
  })
}

fn rows_for(members: Int) -> Int {
  var rows = 1
  while capacities(rows).sum() < members { rows += 1 }
  rows
}

// The seats from left to right. Each row is filled in proportion to its room.
fn seats_in(rows: Int, members: Int) -> List<Seat> {
  room = capacities(rows)
  var places = List<(F64, F64)>()
  for row in 0..rows {
    in_row = members * room[..row + 1].sum() / room.sum() - places.size
    for seat in 0..in_row {
      places.push(((F64(seat) + 0.5) / F64(in_row) * pi, row_radius(row, rows)))
    }
  }

  places.sort_with((a, b) => a.0 < b.0)
  places.map(((angle, radius)) => Seat { x: -radius * angle.cos(), y: -radius * angle.sin() })
}
