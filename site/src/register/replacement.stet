// Replaces a computer with another that's listed.
import ./records { ComputerId, Installation, InstallationId, Records, Software }
import ./refusals { Refusal, pins_are_linked }

pub data Replacement { computer: ComputerId, successor: ComputerId } where computer != successor

pub spec fn Replacement.does_just_as_asked(self, before: Records, after: Records) -> Bool {
  @hands_over(before, after)
    and @changes_nothing_else(before, after)
    and @loses_no_pin(before, after)
    and @spares_installations(before, after)
    and @spares_pins(before, after)
}

// The old computer is gone, and its successor has each edition that either had, once, and no other.
spec fn Replacement.hands_over(self, before: Records, after: Records) -> Bool {
  not after.computers.has(@computer)
    and after.repeats_no_installation()
    and every software: Software {
      not after.is_installed(@computer, software)
        and after.is_installed(@successor, software)
          == (before.is_installed(@computer, software) or before.is_installed(@successor, software))
    }
}

// The successor keeps its name and user, and no other computer gains or loses an installation.
spec fn Replacement.changes_nothing_else(self, before: Records, after: Records) -> Bool {
  identical(after, Records {
    ..before,
    computers: after.computers,
    installations: after.installations,
    pins: after.pins,
  })
    and (every id: ComputerId {
      id == @computer or after.computers.get(id) == before.computers.get(id)
    })
    and (every id, was in before.installations {
      @involves(was) or after.installations.get(id) == was
    })
    and every id, now in after.installations {
      @involves(now) or before.installations.get(id) == now
    }
}

// Whatever was pinned is still installed, and pinned to the same purchase.
spec fn Replacement.loses_no_pin(self, before: Records, after: Records) -> Bool {
  every id, was in before.installations {
    if before.pins.get(id) is some(purchase) {
      any kept, now in after.installations {
        now == @moved(was) and after.pins.get(kept) == purchase
      }
    }
  }
}

// The absorbed installations are gone. Each other one keeps its id, and only changes its computer.
spec fn Replacement.spares_installations(self, before: Records, after: Records) -> Bool {
  every id, was in before.installations {
    after.installations.get(id) == if @absorbs(before, id) { none } else { some(@moved(was)) }
  }
}

// No pin is made or moved, and just the absorbed installations' pins end.
spec fn Replacement.spares_pins(self, before: Records, after: Records) -> Bool {
  every id: InstallationId {
    after.pins.get(id) == if @absorbs(before, id) { none } else { before.pins.get(id) }
  }
}

spec fn Replacement.involves(self, installation: Installation) -> Bool {
  installation.computer == @computer or installation.computer == @successor
}

spec fn Replacement.moved(self, was: Installation) -> Installation {
  if was.computer == @computer { Installation { ..was, computer: @successor } } else { was }
}

// Whether the same edition on the other of the two computers takes this installation's place.
spec fn Replacement.absorbs(self, records: Records, id: InstallationId) -> Bool {
  any other, _ in records.installations {
    if records.pins.has(id) {
      @are_twins(records, id, other) and records.pins.has(other)
    } else {
      @are_twins(records, id, other) or (@are_twins(records, other, id) and records.pins.has(other))
    }
  }
}

spec fn Replacement.are_twins(
  self,
  records: Records,
  id: InstallationId,
  twin: InstallationId,
) -> Bool {
  records.installations.get(id) is some(it)
    and it.computer == @computer
    and records.installations.get(twin) == @moved(it)
}

// Pairs each of the old computer's installations that the successor already has with the
// successor's own.
pub type Twins = Map<InstallationId, InstallationId>

pub fn Replacement.twins(self, records: Records) -> Twins {
  claim every id, twin in result { @are_twins(records, id, twin) }
  claim every id, it in records.installations {
    result.has(id) == (it.computer == @computer and records.is_installed(@successor, it.software))
  }

  own = Map.of(
    records.installed(it => it.computer == @successor),
    id => (records.installations[id].software, id),
  )

  var twins = Twins()
  for id, installation in records.installations {
    if installation.computer != @computer { continue }
    if own.get(installation.software) is some(twin) { twins[id] = twin }
  }

  twins
}

// An installation that moves keeps its id, and with that its pin. A register refuses the result if
// the pins then need more seats than were bought.
pub fn Replacement.apply(self, edit records: Records) fails Refusal {
  proved require records.repeats_no_installation() and pins_are_linked(records)
  claim if succeeds { @does_just_as_asked(old records, records) }

  if @stranded_pin(records) is some(id) { fail Refusal.pin_would_break(records.describe(id)) }

  absorbed = @absorbed(records)
  records.installations.retain((id, _) => not absorbed.has(id))
  records.pins.retain((id, _) => not absorbed.has(id))
  for _, edit installation in records.installations {
    if installation.computer == @computer { installation.computer = @successor }
  }

  records.computers.retain((id, _) => id != @computer)

  // An installation that's absorbed lives on in its twin, which has any pin that it had.
  spec before = old records
  prove every id, was in before.installations {
    if absorbed.has(id) {
      any twin, it in before.installations {
        not absorbed.has(twin)
          and @moved(it) == @moved(was)
          and (not before.pins.has(id) or before.pins.get(twin) == before.pins.get(id))
      }
    }
  }

  prove every id, was in before.installations {
    absorbed.has(id) or records.installations.get(id) == @moved(was)
  }

  prove every id, now in records.installations {
    not absorbed.has(id) and before.installations.get(id) is some(was) and now == @moved(was)
  }

  prove records.repeats_no_installation()
  prove every id, was in before.installations {
    any kept, now in records.installations {
      now == @moved(was)
        and (not before.pins.has(id) or records.pins.get(kept) == before.pins.get(id))
    }
  }
}

// Of two installations that become one, the successor's stays, unless only the other is pinned.
fn Replacement.absorbed(self, records: Records) -> Set<InstallationId> fails Refusal {
  proved require records.repeats_no_installation()
  claim if succeeds {
    every id: InstallationId { result.has(id) == @absorbs(records, id) }
  }

  claim if succeeds {
    every id, one in records.pins {
      every twin, other in records.pins {
        if @are_twins(records, id, twin) { one == other }
      }
    }
  }

  twins = @twins(records)
  prove every id: InstallationId {
    every twin: InstallationId { (twins.get(id) == twin) == @are_twins(records, id, twin) }
  }

  for id, twin in twins {
    if records.pins.get(id) is some(one)
        and records.pins.get(twin) is some(other)
        and one != other {
      fail Refusal.pins_disagree(records.describe(id), records.describe(twin))
    }
  }

  Set.of(twins.map((id, twin) => if records.pins.has(id) and not records.pins.has(twin) {
    twin
  } else {
    id
  }))
}

// A per-person pin can't go to a shared computer. A register would refuse that too, but would name
// the installation by the successor, where the manager couldn't find it to unpin.
fn Replacement.stranded_pin(self, records: Records) -> InstallationId? {
  if records.computers[@successor].user is not none { return none }
  records.installed(it => it.computer == @computer).first_where(id => {
    records.pins.get(id) is some(pin) and records.purchases[pin].basis == :per_person
  })
}
