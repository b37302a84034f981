// Brings the records into line with a new inventory.
import unicode { name_key }
import ./inventory { Line, add_inventory, match_users }
import ./records { ComputerId, Installation, InstallationId, ProgramId, PurchaseId, Records }

// `ticked` has the missing computers that the manager chose to remove, and `released` the pins that
// she agreed to lose.
pub data Update { lines: List<Line>, ticked: Set<ComputerId> = Set(), released: Pins = Map() }

pub type Pins = Map<InstallationId, PurchaseId>

// What an inventory's lines name, by each name's key.
pub type Scan { computers: Set<Text>, programs: Set<Text>, listed: Set<(Text, Text, Text)> }

pub fn Scan.new(lines: [Line]) -> Scan {
  installed = lines.filter(line => not line.program.is_empty())
  Scan {
    computers: Set.of(lines.map(line => name_key(line.computer))),
    programs: Set.of(installed.map(line => name_key(line.program))),
    listed: Set.of(
      installed.map(
        line => (name_key(line.computer), name_key(line.program), name_key(line.edition))
      )
    ),
  }
}

// The computers that weren't scanned.
pub fn Scan.missing(self, records: Records) -> List<ComputerId> {
  records.computers.filter((_, it) => not @computers.has(name_key(it.name))).keys()
}

// The names of the programs that are on scanned computers, and that no line reports.
pub fn Scan.unreported(self, records: Records) -> List<Text> {
  missing = Set.of(@missing(records))
  found = Set.of(
    records.installations
      .filter((_, it) => not missing.has(it.computer))
      .map((_, it) => it.software.program)
  )
  records.programs
    .filter((id, it) => found.has(id) and not @programs.has(name_key(it.name)))
    .map((_, it) => it.name)
}

// Whether it's of a reported program, on a scanned computer, and no line lists it.
fn Scan.contradicts(self, records: Records, installation: Installation) -> Bool {
  computer = name_key(records.computers[installation.computer].name)
  program = name_key(records.programs[installation.software.program].name)
  edition = name_key(records.edition_name(installation.software))
  @computers.has(computer)
    and @programs.has(program)
    and not @listed.has((computer, program, edition))
}

// It ends only the released pins, so a register refuses the result if any other no longer fits.
pub fn Update.apply(self, edit records: Records) {
  scan = Scan(@lines)
  going = records.installations.filter((_, it) => scan.contradicts(records, it))
  retired = Set.of(scan.missing(records).filter(id => @ticked.has(id)))
  last_id = records.last_id
  add_inventory(edit records, @lines)
  coming = records.installations.filter((id, _) => Int(id) > last_id)
  replace_installations(edit records.installations, going, coming)
  match_users(edit records, @lines)
  records.installations.retain((_, it) => not retired.has(it.computer))
  records.computers.retain((id, _) => not retired.has(id))
  records.pins.retain((id, purchase) => @released.get(id) != purchase)
}

type Installations = Map<InstallationId, Installation>

// One program on one computer.
type Place = (ComputerId, ProgramId)

fn place_of(installation: Installation) -> Place {
  (installation.computer, installation.software.program)
}

// Removes those that are going. But if just one goes from a place and just one comes, the old one
// takes the new one's edition and stands for it, so that it keeps its id, and with that its pin.
fn replace_installations(edit all: Installations, going: Installations, coming: Installations) {
  arrivals = only_one_at_each_place(coming)
  var removed = Set.of(going.keys())
  for place, departure in only_one_at_each_place(going) {
    (some(earlier), some(some(later))) = (departure, arrivals.get(place)) else continue
    all[earlier] = coming[later]
    removed.swap_remove(earlier)
    removed.add(later)
  }

  all.retain((id, _) => not removed.has(id))
}

// A place that has several is given none.
fn only_one_at_each_place(installations: Installations) -> Map<Place, InstallationId?> {
  var found = Map<Place, InstallationId?>()
  for id, installation in installations {
    place = place_of(installation)
    found[place] = if found.has(place) { none } else { some(id) }
  }

  found
}
