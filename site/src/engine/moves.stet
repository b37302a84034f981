// Three ways to take back the moves that a plan can do without. The top of planner.stet says when
// each one acts, and why it's needed.
import ./seats { seats_by_user }
import ./terms { Assignment, Problem }

// A chain of moves can be longer than it had to be. So a taker that lost its previous place gets it
// back from one that's new to that place, if the two can swap.
pub fn swap_back(edit places: List<Size?>, options: [List<Size>], previous: [Size?]) {
  for taker, was in previous {
    place = places[taker] else continue
    if was == place or not options[taker].has(was else continue) { continue }
    for other in 0..previous.size {
      if places[other] == was and previous[other] != was and options[other].has(place) {
        places.swap(taker, other)
        break
      }
    }
  }
}

// How many sets of moves are tried for each that might be taken back.
const most_sets = 200

// What some needs use: the seats of each license, then how many go uncovered, and last the seats in
// all.
type Usage = List<Int>

// Moves that are alike. Each is the needs of one party, and taking it back would use `extra`.
data Kind { extra: Usage, costs_coverage: Bool, moves: List<List<Size>> = [] }

// The result covers as much as `plan`, and only uses more seats where that saves someone's
// coverage.
pub fn take_back_needless(
  problem: Problem,
  previous: [Size?],
  take plan: Assignment,
) -> Assignment {
  var spare: Usage = problem.licenses.map(license => Int(license.seats)) + [0, 0]
  all = parties(problem)
  for party in all { spare = minus(spare, usage(problem, plan, party)) }

  var kinds = kinds_of_move(problem, all, previous, plan)
  for first in 0..kinds.size {
    while not kinds[first].moves.is_empty() {
      more_seats = if kinds[first].costs_coverage { problem.needs.size } else { 0 }
      room: Usage = spare[..problem.licenses.size] + [0, more_seats]
      needless = smallest_set_with(first, kinds, room) else break
      for kind in needless {
        party = kinds[kind].moves.pop() else panic("a set has no more of a kind than there are")
        for at in party { plan[at] = previous[at] }
        spare = minus(spare, kinds[kind].extra)
      }
    }
  }

  plan
}

// Each user's needs, and each shared computer's need by itself. No two of these share a seat.
fn parties(problem: Problem) -> List<List<Size>> {
  var by_user = Map<Int, List<Size>>(), alone = List<List<Size>>()
  for at, need in problem.needs {
    match need.user {
      some(user) => by_user.get_or_insert(user, []).push(at)
      none => alone.push([at])
    }
  }

  by_user.values() + alone
}

fn usage(problem: Problem, assignment: [Size?], party: [Size]) -> Usage {
  var seats = List.filled(problem.licenses.size, 0)
  for at in party {
    license = assignment[at] else continue
    is_per_person = problem.licenses[license].basis == :per_person
    seats[license] = if is_per_person { 1 } else { seats[license] + 1 }
  }

  seats + [party.count(at => assignment[at] is none), seats.sum()]
}

fn minus(from: [Int], taken: [Int]) -> Usage {
  List.filled_by(from.size, at => from[at] - taken[at])
}

// Those that cost someone their coverage come first. A move is left out if the licenses no longer
// allow what the party had.
fn kinds_of_move(
  problem: Problem,
  all: [List<Size>],
  previous: [Size?],
  plan: [Size?],
) -> List<Kind> {
  var kinds = Map<(Usage, Bool), Kind>()
  for party in all {
    is_forced = party.any(at => {
      previous[at] is some(license) and not problem.licenses[license].can_cover(problem.needs[at])
    })

    if is_forced or party.all(at => plan[at] == previous[at]) { continue }
    extra = minus(usage(problem, previous, party), usage(problem, plan, party))
    costs_coverage = party.any(at => previous[at] is not none and plan[at] is none)
    kinds.get_or_insert((extra, costs_coverage), Kind { extra, costs_coverage }).moves.push(party)
  }

  kinds.values().sorted_by(kind => not kind.costs_coverage)
}

// The fewest moves, by their kinds, that there's room to take back along with one of the first
// kind. A set that uses too much of something only grows by a move that gives some of that back.
fn smallest_set_with(first: Size, kinds: [Kind], room: Usage) -> List<Size>? {
  var sets: List<List<Size>> = [[first]], seen = Set<List<Size>>()
  for tried in 0..most_sets {
    set = copy try sets.get(tried)
    var left = copy room
    for kind in set { left = minus(left, kinds[kind].extra) }
    lacking = left.find_where(amount => amount < 0) else return set
    for at, kind in kinds {
      if sets.size == most_sets { break }
      if kind.extra[lacking] >= 0 or set.count(it => it == at) == kind.moves.size { continue }
      larger = (set + [at]).sorted()
      if seen.add(larger) { sets.push(larger) }
    }
  }

  none
}

// A need has no reason to move between two per-person seats that its user has.
pub fn return_to_own_seats(problem: Problem, previous: [Size?], edit plan: Assignment) {
  user_seats = seats_by_user(problem, plan)
  for at, need in problem.needs {
    (some(license), some(user), none) = (previous[at], need.user, need.pin) else continue
    has_seat = user_seats.get(user) is some(seats) and seats.has(license)
    if has_seat and problem.licenses[license].can_cover(need) { plan[at] = license }
  }
}
