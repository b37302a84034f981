// Decides which license covers each need. Other code only wishes, so it can't break a rule.
import ./matching
import ./rules
import ./terms { Assignment, Need, Problem }

// `holders` has, for each per-person license, the users who have its seats.
pub data Settlement { assignment: Assignment, holders: List<List<Int>> }

// Keeps the pins, grants the wishes that fit, and covers all else that the other seats can.
pub fn settle(problem: Problem, wishes: [Size?]) -> Settlement {
  proved require problem.pins_fit()
  require wishes.size == problem.needs.size
  claim rules.keeps_every_rule(problem, result.assignment, result.holders)

  var holders = choose_holders(problem, wishes), assignment: Assignment = wishes

  // Each round after the first covers at least one more, so this ends.
  loop {
    assignment = assign(problem, holders, assignment)
    holders = active_holders(problem, assignment, holders)
    if not hand_out_spare_seats(problem, assignment, edit holders) {
      return Settlement { assignment, holders }
    }
  }
}

// No license has more holders than seats, and each pin has the seat that it needs.
spec fn are_lawful(problem: Problem, holders: [List<Int>]) -> Bool {
  holders.size == problem.licenses.size
    and (every at, license in problem.licenses { holders[at].size <= license.seats })
    and every need in problem.needs {
      if need.pin is some(pin) and rules.is_personal(problem, pin) {
        need.user is some(user) and holders[pin].has(user)
      }
    }
}

fn choose_holders(problem: Problem, wishes: [Size?]) -> List<List<Int>> {
  proved require problem.pins_fit()
  claim are_lawful(problem, result)

  var holders = List<List<Int>>()
  for at, license in problem.licenses {
    holders.push(if license.basis == :per_person { problem.pinned_users(at) } else { [] })
  }

  for at, need in problem.needs {
    (some(wish), some(user), none) = (wishes[at], need.user, need.pin) else continue
    license = problem.licenses.get(wish) else continue
    has_room = license.basis == :per_person and holders[wish].size < license.seats
    if has_room and license.can_cover(need) and not holders[wish].has(user) {
      holders[wish].push(user)
    }
  }

  holders
}

// Those of the `allowed` holders whose seats cover something.
fn active_holders(problem: Problem, assignment: [Size?], allowed: [List<Int>]) -> List<List<Int>> {
  proved require rules.covers_only_what_it_may(problem, assignment)
  proved require rules.covers_no_more_people_than_bought(problem, assignment, allowed)
  claim rules.covers_no_more_people_than_bought(problem, assignment, result)
  claim rules.holders_use_their_seats(problem, assignment, result)

  var holders = List.filled(allowed.size, List<Int>())
  for at, need in problem.needs {
    invariant every license, users in holders {
      every user in users { allowed[license].has(user) }
    }

    invariant every done in 0..at {
      if assignment[done] is some(license) and rules.is_personal(problem, license) {
        problem.needs[done].user is some(user) and holders[license].has(user)
      }
    }

    (some(license), some(user)) = (assignment[at], need.user) else continue
    if problem.licenses[license].basis == :per_person and not holders[license].has(user) {
      holders[license].push(user)
    }
  }

  prove every license, users in holders { users.size <= allowed[license].size } by {
    pigeonhole(users, user => user, allowed[license])
  }

  holders
}

// Gives a spare per-person seat to the user of each uncovered need that one could cover. Returns
// whether there was any.
fn hand_out_spare_seats(
  problem: Problem,
  assignment: [Size?],
  edit holders: List<List<Int>>,
) -> Bool {
  proved require are_lawful(problem, holders) and assignment.size == problem.needs.size
  claim are_lawful(problem, holders)
  claim result or identical(holders, old holders)
  claim result or every at, need in problem.needs {
    assignment[at] is not none or is_past_help(problem, holders, need)
  }

  var has_given = false
  for at, need in problem.needs {
    invariant are_lawful(problem, holders)
    invariant has_given or identical(holders, old holders)

    (none, some(user)) = (assignment[at], need.user) else continue
    if has_seat_for(problem, holders, need) { continue }
    license = spare_seat_for(problem, holders, need) else continue
    holders[license].push(user)
    has_given = true
  }

  has_given
}

// The need's user has a seat for it already, or else there's none to give them.
spec fn is_past_help(problem: Problem, holders: [List<Int>], need: Need) -> Bool {
  holders.size == problem.licenses.size
    and ((any at, license in problem.licenses {
      license.basis == :per_person and is_option(problem, holders, need, at)
    })
      or every at, license in problem.licenses {
        if license.basis == :per_person and license.can_cover(need) {
          holders[at].size == license.seats
        }
      })
}

fn has_seat_for(problem: Problem, holders: [List<Int>], need: Need) -> Bool {
  for at, license in problem.licenses {
    if license.basis == :per_person and is_option(problem, holders, need, at) { return true }
  }

  false
}

fn spare_seat_for(problem: Problem, holders: [List<Int>], need: Need) -> Size? {
  for at, license in problem.licenses {
    has_room = license.basis == :per_person and holders[at].size < license.seats
    if has_room and license.can_cover(need) { return at }
  }

  none
}

fn assign(problem: Problem, holders: [List<Int>], wishes: [Size?]) -> Assignment {
  proved require problem.pins_fit() and are_lawful(problem, holders)
  claim rules.covers_only_what_it_may(problem, result)
  claim rules.covers_no_more_machines_than_bought(problem, result)
  claim rules.covers_no_more_people_than_bought(problem, result, holders)
  claim rules.keeps_pins(problem, result)
  claim rules.no_reassignment_covers_more(problem, result)
  claim every at, need in problem.needs {
    every index, license in problem.licenses {
      if result[at] is none and is_option(problem, holders, need, index) {
        license.basis == :per_machine and matching.load(result, index) == license.seats
      }
    }
  }

  var options = List<List<Size>>()
  for at, need in problem.needs {
    invariant options.size == at
    invariant every done in 0..at {
      are_options(problem, holders, problem.needs[done], options[done])
    }

    options.push(options_for(problem, holders, need))
  }

  // Only its holders have a per-person license as an option, and they may use it without limit.
  seats: List<Size> = problem.licenses.map(license => if license.basis == :per_person {
    problem.needs.size
  } else {
    license.seats
  })

  pins = problem.needs.map(need => need.pin)
  assignment = matching.fill(seats, options, pins, wishes)

  // Any reassignment is a matching too, and none of those seats more.
  prove every other: Assignment {
    if rules.is_reassignment(problem, assignment, other) { matching.fits(seats, options, other) }
  }

  assignment
}

fn is_option(problem: Problem, holders: [List<Int>], need: Need, at: Size) -> Bool {
  license = problem.licenses.get(at) else return false
  if not license.can_cover(need) or (need.pin is some(pin) and pin != at) { return false }
  license.basis == :per_machine
    or (need.user is some(user) and holders.get(at) is some(users) and users.has(user))
}

spec fn are_options(problem: Problem, holders: [List<Int>], need: Need, options: [Size]) -> Bool {
  every at: Size { options.has(at) == is_option(problem, holders, need, at) }
}

fn options_for(problem: Problem, holders: [List<Int>], need: Need) -> List<Size> {
  claim are_options(problem, holders, need, result)

  var options = List<Size>()
  for at in 0..problem.licenses.size {
    if is_option(problem, holders, need, at) { options.push(at) }
  }

  options
}
