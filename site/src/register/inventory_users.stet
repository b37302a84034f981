// What an inventory's User column means.
import unicode { name_key }
import ./inventory { Line }
import ./records { Records }

const placeholder_names: List<Text> = [
  "Shared", "Administrator", "Admin", "Guest", "None", "N/A", "-",
]

// The names that mean no user. One that a person already has still means that person.
fn placeholders(records: Records) -> List<Text> {
  people = Set.of(records.people.map((_, person) => name_key(person.name)))
  placeholder_names.filter(name => not people.has(name_key(name)))
}

pub fn without_placeholders(records: Records, lines: [Line]) -> List<Line> {
  keys = placeholders(records).map(name => name_key(name))
  lines.map(line => if keys.has(name_key(line.user)) { Line { ..line, user: "" } } else { line })
}

pub fn placeholders_in(records: Records, lines: [Line]) -> List<Text> {
  users = Set.of(lines.map(line => name_key(line.user)))
  placeholders(records).filter(name => users.has(name_key(name)))
}

// No computer's lines name two different people.
pub spec fn agree_on_users(lines: [Line]) -> Bool {
  every line in lines {
    every other in lines { not disagree(line, other) }
  }
}

spec fn disagree(line: Line, other: Line) -> Bool {
  name_key(line.computer) == name_key(other.computer)
    and not line.user.is_empty()
    and not other.user.is_empty()
    and name_key(line.user) != name_key(other.user)
}

// The computers for which some line names a user other than the one in the records.
pub fn with_other_users(records: Records, lines: [Line]) -> List<Text> {
  users = Map.of_pairs(
    records.computers.map((_, it) => (name_key(it.name), name_key(records.person_name(it.user))))
  )
  differing = without_placeholders(records, lines).filter(
    line => not line.user.is_empty() and users.get(name_key(line.computer)) != name_key(line.user)
  )
  Set.of(differing.map(line => line.computer)).keys()
}
