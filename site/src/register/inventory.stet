// Reads a spreadsheet of what's installed where, and adds whatever the records lack.
import csv
import unicode { name_key }
import extra/text_order
import ./editions { add_edition, keeps_edition_order, keeps_years_rising, order_is_kept_twice }
import ./inventory_users { agree_on_users, with_sole_users, without_placeholders }
import ./records {
  Computer, ComputerId, EditionId, Installation, InstallationId, Person, PersonId, Program,
  ProgramId, Records, Software,
}

// A line with no program only adds its computer.
pub data Line { computer: Text, user: Text, program: Text, edition: Text }

pub data Unreadable { reason: Text }

const needed_columns: List<Text> = ["Computer", "Program", "Edition"]

pub fn read_inventory(text: Str) -> List<Line> fails Unreadable {
  // Where two files were joined, a byte order mark would hide the quote that opens a cell.
  read_with_inch_marks(text.replace("\n\u{feff}\"", "\n\"")) catch csv.ParseError(error) {
    fail Unreadable { reason: "Line {error.line} can't be read: {error.kind.message()}." }
  }
}

// Only text with a quote inside a cell is repaired, since a repair can rewrite line endings too.
fn read_with_inch_marks(text: Str) -> List<Line> {
  separator = csv.guess_separator(text)
  read_lines(text, separator) catch csv.ParseError(error) {
    if error.kind != :bare_quote { fail error }
    read_lines(csv.repair(text, separator, csv.Leniency { quotes: :allow_bare }), separator)
  }
}

fn read_lines(text: Str, separator: csv.Separator) -> List<Line> {
  var reader = csv.named_reader(text, separator), lines = List<Line>()
  reader.rename_columns(name => name_key(name))
  if missing_column(reader.names) is some(column) {
    fail Unreadable { reason: "The first line has no {column} column." }
  }

  while reader.next() {
    if reader.row.all(entry => entry.is_blank()) { continue }

    // Inventories that are pasted together each bring a heading.
    keys = reader.row.map(entry => name_key(entry))
    if keys == reader.names { continue }
    if missing_column(keys) is none {
      fail Unreadable {
        reason: "Line {reader.line} is a heading, but its columns aren't the first line's, in the same order.",
      }
    }

    line = Line {
      computer: cell(reader, "computer"),
      user: cell(reader, "user"),
      program: cell(reader, "program"),
      edition: cell(reader, "edition"),
    }

    if line.computer.is_empty() {
      fail Unreadable { reason: "Line {reader.line} has no computer." }
    }

    if line.program.is_empty() != line.edition.is_empty() {
      fail Unreadable { reason: "Line {reader.line} needs both a program and an edition." }
    }

    lines.push(line)
  }

  lines
}

// A line that lacks none is a heading.
fn missing_column(keys: [Text]) -> Text? {
  needed_columns.first_where(column => not keys.has(name_key(column)))
}

fn cell(reader: csv.Reader, column: Str) -> Text {
  unicode.trim(csv.unescape_formula(reader.get(column) else ""))
}

// Records are matched by name, and none that's already there is changed, but for new editions.
pub fn add_inventory(edit records: Records, lines: [Line]) {
  proved require records.has_fresh_ids()
  claim records.adds_to(old records)
  claim keeps_computers(old records, records) and keeps_people(old records, records)
  claim adds_only_new_installations(old records, records)
  claim keeps_edition_order((old records).programs, records.programs)
  claim keeps_years_rising((old records).programs, records.programs)

  var names = Names(records)
  names.add_computers(edit records, with_sole_users(without_placeholders(records, lines)))

  // New editions are placed in the order of their names, and not of their lines.
  var installed = lines.filter(line => not line.program.is_empty())
  text_order.sort_by(edit installed, line => line.edition)
  var known = Set.of(records.installations.values())
  for line in installed {
    invariant records.adds_to(old records) and keeps_computers(old records, records)
    invariant keeps_edition_order((old records).programs, records.programs)
    invariant adds_only_new_installations(old records, records)
    invariant every _, was in (old records).installations { known.has(was) }

    spec before = records.programs
    installation = Installation {
      computer: names.computer(edit records, line),
      software: names.software(edit records, line),
    }

    proof order_is_kept_twice((old records).programs, before, records.programs)

    if known.add(installation) {
      records.installations[InstallationId(records.new_id())] = installation
    }
  }
}

pub spec fn keeps_people(before: Records, after: Records) -> Bool {
  every id, _ in before.people { after.people.has(id) }
}

// No installation that was added is a copy of one that was there.
spec fn adds_only_new_installations(before: Records, after: Records) -> Bool {
  every id, added in after.installations {
    if Int(id) > before.last_id {
      every _, was in before.installations { added != was }
    }
  }
}

spec fn keeps_computers(before: Records, after: Records) -> Bool {
  every id, was in before.computers {
    if Int(id) <= before.last_id { after.computers.get(id) == was }
  }
}

// Each method finds a record by its name, or else adds it.
pub type Names {
  people: Map<Text, PersonId>,
  computers: Map<Text, ComputerId>,
  programs: Map<Text, ProgramId>,
  editions: Map<ProgramId, Map<Text, EditionId>> = Map(),
}

pub fn Names.new(records: Records) -> Names {
  Names {
    people: Map.of_pairs(records.people.map((id, it) => (name_key(it.name), id))),
    computers: Map.of_pairs(records.computers.map((id, it) => (name_key(it.name), id))),
    programs: Map.of_pairs(records.programs.map((id, it) => (name_key(it.name), id))),
  }
}

pub fn Names.person(edit self, edit records: Records, name: Str) -> PersonId {
  @people.get_or_insert_by(name_key(name), () => {
    id = PersonId(records.new_id())
    records.people[id] = Person { name }
    id
  })
}

fn Names.add_computers(edit self, edit records: Records, lines: [Line]) {
  // Just one line gives a computer its user, so it mustn't matter which.
  proved require agree_on_users(lines)
  claim records.adds_to(old records) and keeps_computers(old records, records)
  claim identical(records.installations, (old records).installations)

  // A new computer gets its user even if only one of its lines names them.
  for line in lines.sorted_by(it => it.user.is_empty()) { _ = @computer(edit records, line) }
}

fn Names.computer(edit self, edit records: Records, line: Line) -> ComputerId {
  if @computers.get(name_key(line.computer)) is some(known) { return known }
  user: PersonId? = if line.user.is_empty() { none } else { @person(edit records, line.user) }
  id = ComputerId(records.new_id())
  records.computers[id] = Computer { name: line.computer, user }
  @computers[name_key(line.computer)] = id
  id
}

fn Names.software(edit self, edit records: Records, line: Line) -> Software {
  claim keeps_edition_order((old records).programs, records.programs)
  claim keeps_years_rising((old records).programs, records.programs)

  program = @programs.get_or_insert_by(name_key(line.program), () => ProgramId(records.new_id()))
  edit listed =
    records.programs.get_or_insert(program, Program { name: line.program, editions: [] })
  edit ids = @editions.get_or_insert_by(
    program,
    () => Map.of(listed.editions, it => (name_key(it.name), it.id)),
  )
  edition =
    ids.get_or_insert_by(name_key(line.edition), () => add_edition(edit listed, line.edition))
  Software { program, edition }
}
