// Short ways to write the licenses and needs of one program.
import ./terms { License, Need }

pub fn machines(seats: Size, edition: Size = 0, covers_older: Bool = false) -> License {
  License { program: 1, edition, covers_older, basis: :per_machine, seats }
}

pub fn people(seats: Size, edition: Size = 0, covers_older: Bool = false) -> License {
  License { program: 1, edition, covers_older, basis: :per_person, seats }
}

pub fn need(edition: Size = 0, user: Int? = none, pin: Size? = none) -> Need {
  Need { program: 1, edition, user, pin }
}
