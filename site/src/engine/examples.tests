// Short ways to write the licenses and needs of one program, and generated offices of them.
import random
import ./terms { License, Need, Problem }

pub fn machines(seats: Size, edition: Size = 0, covers_older: Bool = false) -> License {
  License { program: 1, edition, covers_older, basis: :per_machine, seats }
}

pub fn people(seats: Size, edition: Size = 0, covers_older: Bool = false) -> License {
  License { program: 1, edition, covers_older, basis: :per_person, seats }
}

pub fn need(edition: Size = 0, user: Int? = none, pin: Size? = none) -> Need {
  Need { program: 1, edition, user, pin }
}

// Everyone has up to three computers with any of three editions, and at least two of the four
// purchases are per person. That makes it hard to choose who gets those seats.
pub fn crowded_office(seed: u64, staff: Int) -> Problem {
  var dice = random.new(seed), office = Problem { licenses: [], needs: [] }
  for user in 0..staff {
    for _ in 0..1 + dice.below(3) {
      office.needs.push(need(dice.below(3), if user % 10 == 0 { none } else { user }))
    }
  }

  for at in 0..4 {
    var license = machines(1 + dice.below(staff / 2), dice.below(3), dice.below(2) == 0)
    if at < 2 or dice.below(2) == 0 { license.basis = :per_person }
    office.licenses.push(license)
  }

  office
}

// A few people with up to four installations each, under many small purchases and some pins.
pub fn tangled_office(seed: u64) -> Problem {
  var dice = random.new(seed), office = Problem { licenses: [], needs: [] }
  editions = 1 + dice.below(5)
  for _ in 0..1 + dice.below(5) {
    var license = machines(1 + dice.below(3), dice.below(editions), dice.below(2) == 0)
    if dice.below(2) == 0 { license.basis = :per_person }
    office.licenses.push(license)
  }

  for user in 0..2 + dice.below(6) {
    for _ in 0..1 + dice.below(4) {
      office.needs.push(need(dice.below(editions), if user == 0 { none } else { user }))
    }
  }

  dice.shuffle(edit office.needs)
  for _ in 0..dice.below(5) {
    at = dice.below(office.needs.size)
    office.needs[at].pin = dice.below(office.licenses.size)
    if office.bad_pin() is not none { office.needs[at].pin = none }
  }

  office
}

// Up to seven needs and four purchases, so that every assignment can be tried.
pub fn tiny_office(seed: u64) -> Problem {
  var dice = random.new(seed), office = Problem { licenses: [], needs: [] }
  for _ in 0..1 + dice.below(4) {
    (seats, edition, covers_older) = (1 + dice.below(2), dice.below(3), dice.below(2) == 0)
    office.licenses.push(
      if dice.below(2) == 0 {
        people(seats, edition, covers_older)
      } else {
        machines(seats, edition, covers_older)
      }
    )
  }

  for at in 0..3 + dice.below(5) {
    user: Int? = if dice.below(5) == 0 { none } else { dice.below(3) }
    pin: Size? = if dice.below(5) == 0 { dice.below(4) } else { none }
    office.needs.push(need(dice.below(3), user, pin))
    if office.bad_pin() is not none { office.needs[at].pin = none }
  }

  office
}

// Most people have one computer, and keep to one edition.
pub fn large_office(seed: u64, staff: Int) -> Problem {
  var dice = random.new(seed), office = Problem { licenses: [], needs: [] }
  editions = 1 + dice.below(4)
  for user in 0..staff {
    usual = dice.below(editions)
    for _ in 0..[1, 1, 1, 1, 1, 1, 2, 2, 2, 3][dice.below(10)] {
      edition = if dice.below(3) == 0 { dice.below(editions) } else { usual }
      office.needs.push(need(edition, if user % 10 == 0 { none } else { user }))
    }
  }

  purchases = 1 + dice.below(7)
  for _ in 0..purchases {
    (seats, edition, covers_older) =
      (1 + dice.below(2 * staff / purchases), dice.below(editions), dice.below(2) == 0)
    office.licenses.push(
      if dice.below(2) == 0 {
        people(seats, edition, covers_older)
      } else {
        machines(seats, edition, covers_older)
      }
    )
  }

  office
}
