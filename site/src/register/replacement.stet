// Replaces a computer with another that's listed.
import ./records { ComputerId, InstallationId, Records }
import ./refusals { Refusal }

pub data Replacement { computer: ComputerId, successor: ComputerId } where computer != successor

// Pairs each of the old computer's installations that the successor already has with the
// successor's own.
pub fn Replacement.twins(self, records: Records) -> Map<InstallationId, InstallationId> {
  own = Map.of(
    records.installed(it => it.computer == @successor),
    id => (records.installations[id].software, id),
  )

  var twins = Map<InstallationId, InstallationId>()
  for id, installation in records.installations {
    if installation.computer != @computer { continue }
    if own.get(installation.software) is some(twin) { twins[id] = twin }
  }

  twins
}

// An installation that moves keeps its id, and with that its pin. A register refuses the result if
// the pins then need more seats than were bought.
pub fn Replacement.apply(self, edit records: Records) fails Refusal {
  if @stranded_pin(records) is some(id) { fail Refusal.pin_would_break(records.describe(id)) }

  // Of two that become one, the successor's stays, unless only the other is pinned.
  var absorbed = Set<InstallationId>()
  for id, twin in @twins(records) {
    match (records.pins.get(id), records.pins.get(twin)) {
      (some(one), some(other)) if one != other =>
        fail Refusal.pins_disagree(records.describe(id), records.describe(twin))
      (some(_), none) => absorbed.add(twin)
      else => absorbed.add(id)
    }
  }

  records.installations.retain((id, _) => not absorbed.has(id))
  records.pins.retain((id, _) => not absorbed.has(id))
  for id in records.installed(it => it.computer == @computer) {
    records.installations[id].computer = @successor
  }

  records.computers.retain((id, _) => id != @computer)
}

// A per-person pin can't go to a shared computer. A register would refuse that too, but would name
// the installation by the successor, where the manager couldn't find it to unpin.
fn Replacement.stranded_pin(self, records: Records) -> InstallationId? {
  if records.computers[@successor].user is not none { return none }
  records.installed(it => it.computer == @computer).first_where(id => {
    records.pins.get(id) is some(pin) and records.purchases[pin].basis == :per_person
  })
}
