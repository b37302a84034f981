// The rules of SPEC.md, as the proofs state them. Nothing here runs.
import ./matching { load, seated }
import ./terms { Assignment, Problem }

// `holders` has, for each per-person license, the users who have its seats.
pub spec fn keeps_every_rule(problem: Problem, assignment: [Size?], holders: [List<Int>]) -> Bool {
  covers_only_what_it_may(problem, assignment)
    and covers_no_more_machines_than_bought(problem, assignment)
    and covers_no_more_people_than_bought(problem, assignment, holders)
    and keeps_pins(problem, assignment)
    and no_reassignment_covers_more(problem, assignment)
    and holders_use_their_seats(problem, assignment, holders)
    and wastes_no_seat(problem, assignment, holders)
}

pub spec fn covers_only_what_it_may(problem: Problem, assignment: [Size?]) -> Bool {
  assignment.size == problem.needs.size and every at, need in problem.needs {
    if assignment[at] is some(license) {
      license < problem.licenses.size and problem.licenses[license].can_cover(need)
    }
  }
}

pub spec fn covers_no_more_machines_than_bought(problem: Problem, assignment: [Size?]) -> Bool {
  every at, license in problem.licenses {
    if license.basis == :per_machine { load(assignment, at) <= license.seats }
  }
}

pub spec fn covers_no_more_people_than_bought(
  problem: Problem,
  assignment: [Size?],
  holders: [List<Int>],
) -> Bool {
  holders.size == problem.licenses.size
    and (every at, license in problem.licenses { holders[at].size <= license.seats })
    and every at, need in problem.needs {
      if assignment.get(at) is some(some(license)) and is_personal(problem, license) {
        need.user is some(user) and holders[license].has(user)
      }
    }
}

pub spec fn keeps_pins(problem: Problem, assignment: [Size?]) -> Bool {
  every at, need in problem.needs { need.pin is none or assignment.get(at) == some(need.pin) }
}

// However else the per-machine seats are lawfully handed out, no more needs are covered.
pub spec fn no_reassignment_covers_more(problem: Problem, assignment: [Size?]) -> Bool {
  every other: Assignment {
    if is_reassignment(problem, assignment, other) { seated(other) <= seated(assignment) }
  }
}

pub spec fn is_reassignment(problem: Problem, assignment: [Size?], other: [Size?]) -> Bool {
  covers_only_what_it_may(problem, other)
    and covers_no_more_machines_than_bought(problem, other)
    and keeps_pins(problem, other)
    and every at, place in other {
      if place is some(license) and is_personal(problem, license) {
        assignment.get(at) == some(place)
      }
    }
}

// A license can't be made to look full by listing someone twice, or someone that it doesn't cover.
pub spec fn holders_use_their_seats(
  problem: Problem,
  assignment: [Size?],
  holders: [List<Int>],
) -> Bool {
  every license, users in holders {
    users.all_distinct(user => user) and every user in users {
      any at, need in problem.needs {
        need.user == user and assignment.get(at) is some(some(used)) and used == license
      }
    }
  }
}

// Each license that could cover an uncovered need is full, and none of its seats is that user's.
pub spec fn wastes_no_seat(problem: Problem, assignment: [Size?], holders: [List<Int>]) -> Bool {
  holders.size == problem.licenses.size and every at, need in problem.needs {
    every index, license in problem.licenses {
      if assignment.get(at) is some(none) and license.can_cover(need) {
        match license.basis {
          :per_machine => load(assignment, index) == license.seats
          :per_person => holders[index].size == license.seats
            and need.user is some(user)
            and not holders[index].has(user)
        }
      }
    }
  }
}

// However all the seats are lawfully handed out, at least `floor` of the program's needs go
// without.
pub spec fn none_leaves_fewer(problem: Problem, program: Int, floor: Int) -> Bool {
  every other: Assignment {
    every holders: List<List<Int>> {
      if is_lawful(problem, other, holders) { shortfall_of(problem, other, program) >= floor }
    }
  }
}

pub spec fn is_lawful(problem: Problem, assignment: [Size?], holders: [List<Int>]) -> Bool {
  covers_only_what_it_may(problem, assignment)
    and covers_no_more_machines_than_bought(problem, assignment)
    and covers_no_more_people_than_bought(problem, assignment, holders)
    and keeps_pins(problem, assignment)
}

pub spec fn shortfall_of(problem: Problem, assignment: [Size?], program: Int) -> Int {
  range_list(0, problem.needs.size)
    .count(at => problem.needs[at].program == program and assignment.get(at) is some(none))
}

pub spec fn is_personal(problem: Problem, license: Int) -> Bool {
  problem.licenses.get(license) is some(found) and found.basis == :per_person
}
