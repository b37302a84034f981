// Removes a person, and wipes, shares or hands on each of their computers.
import ./records { Computer, ComputerId, InstallationId, PersonId, Records }

// What becomes of a departing person's computer.
pub type Fate = wiped | shared | handed_to(PersonId)

// A computer with no fate is wiped. `released` has the pins that the manager agreed to give up.
pub data Departure {
  person: PersonId,
  fates: Map<ComputerId, Fate> = Map(),
  released: List<InstallationId> = [],
}

pub spec fn Departure.does_just_as_asked(self, before: Records, after: Records) -> Bool {
  @spares_installations(before, after)
    and @spares_pins(before, after)
    and @spares_computers(before, after)
}

// Whether it's on one of the person's computers that isn't kept as it is.
spec fn Departure.wipes(self, records: Records, id: InstallationId) -> Bool {
  installation = records.installations.get(id) else return false
  records.user_of(installation) == @person
    and @fates.get(installation.computer) is none | some(:wiped)
}

// The wiped installations are gone, and each other one stays as it was.
spec fn Departure.spares_installations(self, before: Records, after: Records) -> Bool {
  every id, was in before.installations {
    if @wipes(before, id) {
      not after.installations.has(id)
    } else {
      after.installations.get(id) == was
    }
  }
}

// No pin is made or moved, and just the released and the wiped ones end.
spec fn Departure.spares_pins(self, before: Records, after: Records) -> Bool {
  every id: InstallationId {
    if @released.has(id) or @wipes(before, id) {
      not after.pins.has(id)
    } else {
      after.pins.get(id) == before.pins.get(id)
    }
  }
}

// The person's computers are handed on or become shared, and each other one stays as it was.
spec fn Departure.spares_computers(self, before: Records, after: Records) -> Bool {
  every id, was in before.computers {
    if was.user == @person {
      after.computers.get(id) == Computer {
        ..was,
        user: if @fates.get(id) is some(:handed_to(heir)) { heir } else { none },
      }
    } else {
      after.computers.get(id) == was
    }
  }
}

fn Departure.fate(self, computer: ComputerId) -> Fate { @fates.get(computer) else :wiped }

pub fn Departure.apply(self, edit records: Records) {
  claim @does_just_as_asked(old records, records)

  wiped = records.computers_of(@person).filter(id => @fate(id) == :wiped)
  removed = records.installed(it => wiped.has(it.computer))
  prove every id, installation in records.installations {
    removed.has(id) == wiped.has(installation.computer)
  }

  prove every id: InstallationId { removed.has(id) == @wipes(records, id) }
  records.uninstall(removed)
  records.pins.retain((id, _) => not @released.has(id))
  records.people.swap_remove(@person)
  theirs = records.computers_of(@person)
  for at, id in theirs {
    invariant every other, was in (old records).computers {
      records.computers.get(other)
        == if theirs[..at].has(other) {
          Computer { ..was, user: if @fate(other) is :handed_to(heir) { heir } else { none } }
        } else {
          was
        }
    }

    records.computers[id].user = if @fate(id) is :handed_to(heir) { heir } else { none }
  }
}

// The pins that hold the person's own seats, on computers that keep their programs.
pub fn Departure.personal_pins(self, records: Records) -> List<InstallationId> {
  kept = records.computers_of(@person).filter(id => @fate(id) != :wiped)
  records.installed(it => kept.has(it.computer)).filter(id => {
    records.pins.get(id) is some(pin) and records.purchases[pin].basis == :per_person
  })
}
