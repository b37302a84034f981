// Turns a choice of bundles into an assignment, by matching them and the lone needs to seats.
import ./bundles { Bundle }
import ./matching
import ./moves { swap_back }
import ./seats { breadth, seats_by_user, widest_seat }
import ./terms { Assignment, License, Problem }

// Finds a seat for each bundle, and for each need that's in none.
pub fn arrange(problem: Problem, chosen: [Bundle], previous: [Size?]) -> Assignment {
  bundled = Set.of(chosen.flat_map(bundle => bundle))
  var takers: List<Bundle> = copy chosen
  for at in 0..problem.needs.size {
    if not bundled.has(at) { takers.push([at]) }
  }

  // The first matching decides who gets a seat, and the second keeps those where they were.
  takers.sort_by(taker => (-taker.size, previous[taker[0]] is none))
  winners = seat(problem, takers, []).map(((taker, _)) => taker)
  var plan = List<Size?>.filled(problem.needs.size, none)
  for (taker, license) in seat(problem, winners, winners.map(taker => previous[taker[0]])) {
    for at in taker { plan[at] = license }
  }

  // Whoever has a per-person seat uses it for all that it covers, which frees their other seats.
  user_seats = seats_by_user(problem, plan)
  for at in 0..plan.size {
    plan[at] = widest_seat(problem, user_seats, at) else continue
  }

  plan
}

// Returns the takers that get a seat, each with its license.
fn seat(problem: Problem, takers: [Bundle], previous: [Size?]) -> List<(Bundle, Size)> {
  seats = problem.licenses.map(license => license.seats)
  offered = narrowest_first(problem.licenses)
  options =
    takers.map(taker => offered.filter(at => can_seat(problem, problem.licenses[at], taker)))
  var places = matching.fill(seats, options, List<Size?>.filled(takers.size, none), previous)
  swap_back(edit places, options, previous)

  var seated = List<(Bundle, Size)>()
  for at, taker in takers { seated.push((taker, places[at] else continue)) }
  seated
}

fn can_seat(problem: Problem, license: License, taker: [Size]) -> Bool {
  (taker.size == 1 or license.basis == :per_person)
    and taker.all(at => license.can_cover(problem.needs[at]))
}

// Spending the least flexible seats first leaves the most useful ones spare.
fn narrowest_first(licenses: [License]) -> List<Size> {
  claim every at in result { at < licenses.size }

  var offered = List<Size>()
  for at, license in licenses {
    if license.seats > 0 { offered.push(at) }
  }

  offered.sorted_by(at => breadth(licenses[at]))
}
