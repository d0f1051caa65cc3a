// A rule that compares two changes to a chamber, and so can't be a claim on either.
part of chamber

// Splitting members off and letting them rejoin gives back the blocs that there were. Nothing calls
// this. It's here only so that its claim is proved.
fn rejoining_undoes_a_split(
  chamber: Chamber,
  id: Int,
  name: Str,
  seats: Seats,
  stance: Stance,
) -> Bool {
  claim succeeds and result

  var after = copy chamber
  after.split(id, name, seats, stance) catch _ { return true }
  rebels = after.blocs.last() else return false
  after.join(rebels.id, rebels.split_from else return false)
  after.blocs == chamber.blocs
}
