// One program's needs and seats as counts, from which the shortfall is quick to work out.
import ./terms { Problem }

// Flexible seats also cover older editions.
pub data Seats { exact: Int = 0, flexible: Int = 0 }

pub data EditionTally {
  shared_needs: Int = 0,
  personal_needs: Int = 0,
  per_machine: Seats = Seats {},
  per_person: Seats = Seats {},
}

pub data Tally { editions: List<EditionTally> }

// The problem has only one program, and no pins.
pub fn Tally.of(problem: Problem) -> Tally {
  used = problem.licenses.map(license => license.edition) + problem.needs.map(need => need.edition)
  var editions = List.filled((used.max() else 0) + 1, EditionTally {})
  for license in problem.licenses {
    edit edition = editions[license.edition]
    edit seats = if license.basis == :per_person { edition.per_person } else { edition.per_machine }
    if license.covers_older {
      seats.flexible += license.seats
    } else {
      seats.exact += license.seats
    }
  }

  for need in problem.needs {
    edit edition = editions[need.edition]
    if need.user is none { edition.shared_needs += 1 } else { edition.personal_needs += 1 }
  }

  Tally { editions }
}

// The fewest needs that are left over if each takes a seat of its own. It goes from the newest
// edition to the oldest, and always spends the seat that's of least use to the rest.
pub fn Tally.shortfall(self) -> Int {
  var machine = Seats {}, person = Seats {}, short = 0
  for edition in reverse @editions {
    machine = Seats {
      ..edition.per_machine,
      flexible: machine.flexible + edition.per_machine.flexible,
    }

    person = Seats { ..edition.per_person, flexible: person.flexible + edition.per_person.flexible }
    var shared = edition.shared_needs, personal = edition.personal_needs
    spend(edit machine.exact, edit shared)
    spend(edit machine.flexible, edit shared)
    spend(edit person.exact, edit personal)
    spend(edit machine.exact, edit personal)
    spend(edit person.flexible, edit personal)
    spend(edit machine.flexible, edit personal)
    short += shared + personal
  }

  short
}

fn spend(edit seats: Int, edit needs: Int) {
  spent = min(seats, needs)
  seats -= spent
  needs -= spent
}
