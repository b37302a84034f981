// Replaces a computer with another that's listed.
import ./records { ComputerId, InstallationId, Records }

pub data Replacement { computer: ComputerId, successor: ComputerId } where computer != successor

// Pairs each of the old computer's installations that the successor already has with the
// successor's own.
pub fn Replacement.twins(self, records: Records) -> Map<InstallationId, InstallationId> {
  own = Map.of(
    records.installed(it => it.computer == @successor),
    id => (records.installations[id].software, id),
  )

  var twins = Map<InstallationId, InstallationId>()
  for id, installation in records.installations {
    if installation.computer != @computer { continue }
    if own.get(installation.software) is some(twin) { twins[id] = twin }
  }

  twins
}

// An installation that moves keeps its id, and with that its pin and its place among the seats.
pub fn Replacement.apply(self, edit records: Records) {
  twins = @twins(records)
  records.installations.retain((id, _) => not twins.has(id))
  for id in records.installed(it => it.computer == @computer) {
    records.installations[id].computer = @successor
  }

  records.computers.retain((id, _) => id != @computer)
}
