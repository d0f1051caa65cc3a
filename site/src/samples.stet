// The chambers that come with the page. They're all invented, and each shows a different rule at
// work.
import ./rules/chamber { Chamber, Seats, Stance }
import ./rules/voting { Rules, Share, more_than_half }

pub table Sample | label: Str {
  assembly       | "A close simple majority"
  senate         | "Two thirds of all seats"
  walkout        | "A walkout and the quorum"
  council        | "A tie and the casting vote"
  convention     | "A double majority"
}

pub fn Sample.chamber(self) -> Chamber {
  match self {
    :assembly => assembly()
    :senate => senate()
    :walkout => walkout()
    :council => council()
    :convention => convention()
  }
}

fn assembly() -> Chamber {
  filled(Chamber("Assembly of Valmere", "Harbour Bridge Bill", Rules { quorum: 81 }), [
    ("Labour Union", 50, :firmly_for),
    ("Greens", 11, :firmly_for),
    ("Coastal League", 9, :leaning_for),
    ("Centre Party", 12, :undecided),
    ("Farmers' List", 6, :undecided),
    ("Islanders", 3, :undecided),
    ("Liberal Reform", 7, :leaning_against),
    ("National Party", 45, :firmly_against),
    ("Heritage", 12, :firmly_against),
    ("Speaker's panel", 2, :abstaining),
    ("On leave", 3, :absent),
  ])
}

fn senate() -> Chamber {
  share = Share { numerator: 2, denominator: 3 }
  rules = Rules { share, base: :all_seats, tie: :carries, quorum: 46 }
  filled(Chamber("Senate of Orlund", "Amendment to lower the voting age", rules), [
    ("Progress", 33, :firmly_for),
    ("Young Orlund", 12, :firmly_for),
    ("Civic Forum", 10, :leaning_for),
    ("Highland Bloc", 5, :undecided),
    ("Crossbenchers", 4, :undecided),
    ("Life senators", 1, :undecided),
    ("Agrarians", 4, :leaning_against),
    ("Constitution Party", 19, :firmly_against),
    ("Vacant seats", 2, :absent),
  ])
}

fn walkout() -> Chamber {
  rules = Rules { base: :members_present, quorum: 100 }
  filled(Chamber("House of Tessaly", "New district boundaries", rules), [
    ("Union Party", 82, :firmly_for),
    ("Ranchers' Caucus", 5, :undecided),
    ("City Democrats", 34, :leaning_against),
    ("Border Democrats", 11, :leaning_against),
    ("River Democrats", 9, :leaning_against),
    ("Libertarians", 6, :firmly_against),
    ("On leave", 3, :absent),
  ])
}

fn council() -> Chamber {
  rules = Rules { tie: :chair_undeclared, quorum: 7 }
  filled(Chamber("Eastwick Town Council", "Sunday opening for the library", rules), [
    ("Residents First", 5, :firmly_for),
    ("Cllr Okafor", 1, :leaning_for),
    ("Old Town ward", 2, :undecided),
    ("Cllr Brandt", 1, :leaning_against),
    ("Ratepayers", 5, :firmly_against),
  ])
}

// If leanings hold, it wins two thirds of the votes cast but not a majority of the seats.
fn convention() -> Chamber {
  rules = Rules {
    share: Share { numerator: 2, denominator: 3 },
    tie: :carries,
    conditions: [:share(more_than_half, :all_seats)],
    quorum_share: more_than_half,
  }

  filled(Chamber("Convention of Ashmark", "Amendment on fixed terms", rules), [
    ("Charter Party", 44, :firmly_for),
    ("Lakeland Alliance", 8, :firmly_for),
    ("Free Towns", 6, :leaning_for),
    ("Guild Members", 11, :undecided),
    ("Northern List", 5, :undecided),
    ("Moderates", 4, :leaning_against),
    ("Old Charter League", 22, :firmly_against),
    ("Boycotting", 20, :absent),
  ])
}

fn filled(take chamber: Chamber, blocs: [(Str, Seats, Stance)]) -> Chamber {
  for (name, seats, stance) in blocs {
    chamber.add(name, seats, stance) catch _ { panic("a sample has too many seats, or a bad name") }
  }

  chamber
}

expect Sample.all.map(sample => Int(sample.chamber().seats())) == [160, 90, 150, 14, 120]
