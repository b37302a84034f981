// Which seats an assignment uses, and who has them.
import ./bundles { Bundle }
import ./terms { License, Problem }

// The per-person licenses in which each user has a seat.
pub type UserSeats = Map<Int, List<Size>>

// How many of each license's seats an assignment uses.
pub fn seats_taken(problem: Problem, assignment: [Size?]) -> List<Int> {
  var taken = List.filled(problem.licenses.size, 0), holders = Set<(Size, Int?)>()
  for at, need in problem.needs {
    license = assignment[at] else continue
    if problem.licenses[license].basis == :per_machine or holders.add((license, need.user)) {
      taken[license] += 1
    }
  }

  taken
}

// The bundles that an assignment has, as far as they're still allowed.
pub fn bundles_in(problem: Problem, assignment: [Size?]) -> List<Bundle> {
  var by_seat = Map<(Size, Int), Bundle>()
  for at, need in problem.needs {
    (some(covering), some(user)) = (assignment[at], need.user) else continue
    license = problem.licenses[covering]
    if license.basis == :per_person and license.can_cover(need) {
      by_seat.get_or_insert((covering, user), []).push(at)
    }
  }

  by_seat.values().filter(bundle => bundle.size > 1)
}

pub fn seats_by_user(problem: Problem, assignment: [Size?]) -> UserSeats {
  var user_seats = UserSeats()
  for at, need in problem.needs {
    (some(license), some(user)) = (assignment[at], need.user) else continue
    if problem.licenses[license].basis == :per_person {
      user_seats.get_or_insert(user, []).push(license)
    }
  }

  user_seats
}

// The most flexible seat that a need's user has and that can cover it.
pub fn widest_seat(problem: Problem, user_seats: UserSeats, at: Size) -> Size? {
  need = problem.needs[at]
  usable =
    (try user_seats.get(try need.user)).filter(license => problem.licenses[license].can_cover(need))
  usable.max_by(license => breadth(problem.licenses[license]))
}

// Licenses sort by this from the least flexible to the most.
pub fn breadth(license: License) -> (Bool, Size, Bool) {
  (license.covers_older, license.edition, license.basis == :per_machine)
}
