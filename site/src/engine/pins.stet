// Sets aside what the pins decide, so that searching and pricing needn't know of pins.
import ./seats { seats_by_user, seats_taken, widest_seat }
import ./terms { Assignment, License, Problem }

// `decided` is what follows from the pins. `open` has the positions of the program's other needs,
// and `rest` is those needs and the seats that are left for them.
pub data Unpinned { decided: Assignment, open: List<Size>, rest: Problem }

// A pin to a per-person license gives its user a seat, which covers their other needs for nothing.
pub fn Unpinned.new(problem: Problem, program: Int) -> Unpinned {
  var decided = problem.needs.map(need => need.pin), open = List<Size>()
  licenses = seats_left(problem, program, decided)
  user_seats = seats_by_user(problem, decided)
  for at, need in problem.needs {
    if need.program != program or need.pin is not none { continue }
    decided[at] = widest_seat(problem, user_seats, at)
    if decided[at] is none { open.push(at) }
  }

  rest = Problem { licenses, needs: open.map(at => problem.needs[at]) }
  Unpinned { decided, open, rest }
}

// Other programs' licenses stay in the list with no seats, so that positions don't change.
fn seats_left(problem: Problem, program: Int, pins: [Size?]) -> List<License> {
  taken = seats_taken(problem, pins)
  var licenses = copy problem.licenses
  for at, edit license in licenses {
    license.seats = if license.program == program { license.seats - taken[at] } else { 0 }
  }

  licenses
}
