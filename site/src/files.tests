import ./rules/chamber { Bloc }
import ./rules/voting { Rules }

// A control character is the longest kind in JSON, at six bytes.
test "the largest chamber that can be saved isn't too large to open" {
  blocs = List.filled_by(10_000, at => Bloc {
    id: 999_990_000 + at,
    name: "{at}".pad_end(60, fill: '\u{1}'),
    seats: 1,
    stance: :leaning_against,
    split_from: 999_000_000,
  })

  written = Written { name: "", motion: "", rules: Rules {}, blocs, next_id: 1_000_000_000 }
  expect 4_000_000 < json.encode(read(written) else panic("it keeps the rules")).size <= max_bytes
}
