// Brings the records into line with a new inventory.
import unicode { name_key }
import ./editions { keeps_edition_order, keeps_years_rising }
import ./inventory { Line, Names, add_inventory, keeps_people }
import ./inventory_users { stated_users }
import ./records {
  Computer, ComputerId, Installation, InstallationId, PersonId, ProgramId, PurchaseId, Records,
}

// `ticked` has the missing computers that the manager chose to remove, and `released` the pins that
// she agreed to lose.
pub data Update { lines: List<Line>, ticked: Set<ComputerId> = Set(), released: Pins = Map() }

pub type Pins = Map<InstallationId, PurchaseId>

pub spec fn Update.does_just_as_asked(self, before: Records, after: Records) -> Bool {
  @spares_installations(before, after)
    and @spares_pins(before, after)
    and if before.has_fresh_computer_ids() { @spares_computers(before, after) }
}

spec fn is_scanned(lines: [Line], computer: Computer) -> Bool {
  any line in lines { name_key(line.computer) == name_key(computer.name) }
}

// Whether it's of a reported program, on a scanned computer, and no line lists it.
spec fn is_out_of_date(lines: [Line], records: Records, installation: Installation) -> Bool {
  computer = records.computers.get(installation.computer) else return false
  program = records.programs.get(installation.software.program) else return false
  is_scanned(lines, computer)
    and reports(lines, name_key(program.name))
    and not lists(
      lines,
      (
        name_key(computer.name),
        name_key(program.name),
        name_key(records.edition_name(installation.software)),
      ),
    )
}

spec fn lists(lines: [Line], keys: (Text, Text, Text)) -> Bool {
  any line in lines {
    not line.program.is_empty()
      and keys == (name_key(line.computer), name_key(line.program), name_key(line.edition))
  }
}

spec fn reports(lines: [Line], key: Str) -> Bool {
  any line in lines {
    not line.program.is_empty() and name_key(line.program) == key
  }
}

spec fn Update.retires(self, records: Records, id: ComputerId) -> Bool {
  @ticked.has(id)
    and records.computers.get(id) is some(computer)
    and not is_scanned(@lines, computer)
}

// An installation goes with a missing computer that's ticked, and goes or changes edition if it's
// out of date. Each other one stays as it was.
spec fn Update.spares_installations(self, before: Records, after: Records) -> Bool {
  every id, was in before.installations {
    if @retires(before, was.computer) {
      not after.installations.has(id)
    } else if is_out_of_date(@lines, before, was) {
      if after.installations.get(id) is some(now) { place_of(now) == place_of(was) and now != was }
    } else {
      after.installations.get(id) == was
    }
  }
}

// A missing computer goes if it's ticked, and otherwise stays as it was. A scanned one stays.
spec fn Update.spares_computers(self, before: Records, after: Records) -> Bool {
  every id, was in before.computers {
    if is_scanned(@lines, was) {
      after.computers.get(id)?.name == was.name
    } else if @ticked.has(id) {
      not after.computers.has(id)
    } else {
      after.computers.get(id) == was
    }
  }
}

// No pin is made or moved, and just the released ones end.
spec fn Update.spares_pins(self, before: Records, after: Records) -> Bool {
  every id: InstallationId {
    after.pins.get(id)
      == if @released.get(id) == before.pins.get(id) { none } else { before.pins.get(id) }
  }
}

pub fn missing_computers(lines: [Line], records: Records) -> List<ComputerId> {
  claim every id: ComputerId {
    result.has(id)
      == (records.computers.get(id) is some(computer) and not is_scanned(lines, computer))
  }

  scanned = computer_keys(lines)
  records.computers.filter((_, it) => not scanned.has(name_key(it.name))).keys()
}

// The names of the programs that are on scanned computers, and that no line reports.
pub fn unreported_programs(lines: [Line], records: Records) -> List<Text> {
  (missing, reported) = (Set.of(missing_computers(lines, records)), program_keys(lines))
  found = Set.of(
    records.installations
      .filter((_, it) => not missing.has(it.computer))
      .map((_, it) => it.software.program)
  )
  records.programs
    .filter((id, it) => found.has(id) and not reported.has(name_key(it.name)))
    .map((_, it) => it.name)
}

fn out_of_date(lines: [Line], records: Records) -> Installations {
  claim every id, it in result { records.installations.get(id) == it }
  claim every id, it in records.installations {
    result.has(id) == is_out_of_date(lines, records, it)
  }

  (scanned, reported, listed) =
    (computer_keys(lines), program_keys(lines), installation_keys(lines))
  records.installations.filter((_, it) => {
    computer = name_key(records.computers[it.computer].name)
    program = name_key(records.programs[it.software.program].name)
    edition = name_key(records.edition_name(it.software))
    scanned.has(computer) and reported.has(program) and not listed.has((computer, program, edition))
  })
}

fn computer_keys(lines: [Line]) -> Set<Text> {
  claim every computer: Computer {
    result.has(name_key(computer.name)) == is_scanned(lines, computer)
  }

  Set.of(lines.map(line => name_key(line.computer)))
}

fn program_keys(lines: [Line]) -> Set<Text> {
  claim every key: Text { result.has(key) == reports(lines, key) }

  Set.of(with_programs(lines).map(line => name_key(line.program)))
}

fn installation_keys(lines: [Line]) -> Set<(Text, Text, Text)> {
  claim every keys: (Text, Text, Text) { result.has(keys) == lists(lines, keys) }

  Set.of(
    with_programs(lines)
      .map(line => (name_key(line.computer), name_key(line.program), name_key(line.edition)))
  )
}

fn with_programs(lines: [Line]) -> List<Line> { lines.filter(line => not line.program.is_empty()) }

// It ends only the released pins, so a register refuses the result if any other no longer fits.
pub fn Update.apply(self, edit records: Records) {
  proved require records.has_fresh_ids()
  claim @spares_installations(old records, records) and @spares_pins(old records, records)
  claim if (old records).has_fresh_computer_ids() { @spares_computers(old records, records) }
  claim identical(records.purchases, (old records).purchases)
    and identical(records.views, (old records).views)
  claim every id, _ in (old records).people { records.people.has(id) }
  claim keeps_edition_order((old records).programs, records.programs)
  claim keeps_years_rising((old records).programs, records.programs)

  going = out_of_date(@lines, records)
  retired = Set.of(missing_computers(@lines, records).filter(id => @ticked.has(id)))
  prove every id: ComputerId { retired.has(id) == @retires(records, id) }
  last_id = records.last_id
  add_inventory(edit records, @lines)
  coming = records.installations.filter((id, _) => Int(id) > last_id)
  replace_installations(edit records.installations, going, coming)
  prove every id, was in (old records).installations {
    if going.has(id) {
      if records.installations.get(id) is some(now) {
        place_of(now) == place_of(was) and now != was
      }
    } else {
      records.installations.get(id) == was
    }
  }

  prove every id, was in (old records).computers {
    if Int(id) <= last_id { records.computers.get(id) == was }
  }

  match_users(edit records, @lines)
  prove every id, was in (old records).computers {
    if Int(id) <= last_id {
      records.computers.get(id) is some(now)
        and now.name == was.name
        and (now == was or is_scanned(@lines, was))
    }
  }

  records.installations.retain((_, it) => not retired.has(it.computer))
  records.computers.retain((id, _) => not retired.has(id))
  records.pins.retain((id, purchase) => @released.get(id) != purchase)
}

type Installations = Map<InstallationId, Installation>

// One program on one computer.
type Place = (ComputerId, ProgramId)

fn place_of(installation: Installation) -> Place {
  (installation.computer, installation.software.program)
}

// Removes those that are going. But if just one goes from a place and just one comes, the old one
// takes the new one's edition and stands for it, so that it keeps its id, and with that its pin.
fn replace_installations(edit all: Installations, going: Installations, coming: Installations) {
  proved require every id, _ in going { not coming.has(id) }
  claim every id, was in old all { going.has(id) or coming.has(id) or all.get(id) == was }
  claim every id, was in going {
    if all.get(id) is some(now) {
      place_of(now) == place_of(was) and any _, it in coming { it == now }
    }
  }

  arrivals = only_one_at_each_place(coming)
  var removed = Set.of(going.keys())
  for place, departure in only_one_at_each_place(going) {
    invariant every id in removed { going.has(id) or coming.has(id) }
    invariant every id, was in old all { going.has(id) or all.get(id) == was }
    invariant every id, was in going {
      removed.has(id)
        or (all.get(id) is some(now)
          and place_of(now) == place_of(was)
          and any _, it in coming { it == now })
    }

    (some(earlier), some(some(later))) = (departure, arrivals.get(place)) else continue
    all[earlier] = coming[later]
    removed.swap_remove(earlier)
    removed.add(later)
  }

  all.retain((id, _) => not removed.has(id))
}

// A place that has several is given none.
fn only_one_at_each_place(installations: Installations) -> Map<Place, InstallationId?> {
  claim every place, only in result {
    if only is some(id) { installations.get(id) is some(it) and place_of(it) == place }
  }

  var found = Map<Place, InstallationId?>()
  for id, installation in installations {
    place = place_of(installation)
    found[place] = if found.has(place) { none } else { some(id) }
  }

  found
}

// Gives each computer the user that its lines state, who is added if new.
fn match_users(edit records: Records, lines: [Line]) {
  claim keeps_people(old records, records)
  claim alters_only_scanned_users(lines, old records, records)

  stated = stated_users(records, lines)
  var names = Names(records)
  for id in records.computers.keys() {
    invariant alters_only_scanned_users(lines, old records, records)

    name = stated.get(name_key(records.computers[id].name)) else continue
    user: PersonId? = if name.is_empty() { none } else { names.person(edit records, name) }
    records.computers[id].user = user
  }
}

spec fn alters_only_scanned_users(lines: [Line], before: Records, after: Records) -> Bool {
  every id, was in before.computers {
    after.computers.get(id) is some(now)
      and now.name == was.name
      and (now == was or is_scanned(lines, was))
  }
}
