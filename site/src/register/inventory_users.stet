// What an inventory's User column means.
import unicode { name_key }
import ./inventory { Line }
import ./records { Records }

const shared_name = "Shared"

const placeholder_names: List<Text> = [
  shared_name,
  "Administrator",
  "Admin",
  "Guest",
  "None",
  "N/A",
  "-",
]

// The names that mean no user. One that a person already has still means that person.
fn placeholders(records: Records) -> List<Text> {
  people = Set.of(records.people.map((_, person) => name_key(person.name)))
  placeholder_names.filter(name => not people.has(name_key(name)))
}

fn without_user(line: Line) -> Line { Line { ..line, user: "" } }

pub fn without_placeholders(records: Records, lines: [Line]) -> List<Line> {
  keys = placeholders(records).map(name => name_key(name))
  lines.map(line => if keys.has(name_key(line.user)) { without_user(line) } else { line })
}

pub fn placeholders_in(records: Records, lines: [Line]) -> List<Text> {
  users = Set.of(lines.map(line => name_key(line.user)))
  placeholders(records).filter(name => users.has(name_key(name)))
}

// No computer's lines name two different people.
pub spec fn agree_on_users(lines: [Line]) -> Bool {
  every line in lines {
    every other in lines { not disagree(line, other) }
  }
}

spec fn disagree(line: Line, other: Line) -> Bool {
  name_key(line.computer) == name_key(other.computer)
    and not line.user.is_empty()
    and not other.user.is_empty()
    and name_key(line.user) != name_key(other.user)
}

spec fn has_several_users(lines: [Line], computer_key: Str) -> Bool {
  any line in lines {
    name_key(line.computer) == computer_key and any other in lines { disagree(line, other) }
  }
}

// Blanks the user on each line of a computer that several people use.
pub fn with_sole_users(lines: [Line]) -> List<Line> {
  claim agree_on_users(result) and result.size == lines.size
  claim every at, line in lines {
    result[at]
      == if has_several_users(lines, name_key(line.computer)) { without_user(line) } else { line }
  }

  shared = keys_with_several_users(lines)
  lines.map(line => if shared.has(name_key(line.computer)) { without_user(line) } else { line })
}

fn keys_with_several_users(lines: [Line]) -> Set<Text> {
  claim every key: Text { result.has(key) == has_several_users(lines, key) }

  var first_users = Map<Text, Text>(), shared = Set<Text>()
  for at, line in lines {
    invariant every key, first in first_users {
      any it in lines {
        name_key(it.computer) == key and not it.user.is_empty() and name_key(it.user) == first
      }
    }

    invariant every key in shared { has_several_users(lines, key) }
    invariant every done in lines[..at] {
      done.user.is_empty()
        or shared.has(name_key(done.computer))
        or first_users.get(name_key(done.computer)) == name_key(done.user)
    }

    if line.user.is_empty() { continue }
    (computer, user) = (name_key(line.computer), name_key(line.user))
    if first_users.get_or_insert(computer, user) != user { shared.add(computer) }
  }

  shared
}

// For an update, the user that the lines give each computer, by its name's key. That's blank for a
// shared one, and a computer that keeps its user is left out.
pub fn stated_users(records: Records, lines: [Line]) -> Map<Text, Text> {
  claim every key, _ in result {
    any line in lines { name_key(line.computer) == key }
  }

  var users = Map<Text, Text>()
  for line in lines {
    if name_key(line.user) == name_key(shared_name) { users[name_key(line.computer)] = "" }
  }

  // A person's name outranks Shared, even if it's Shared. The first line gives its spelling.
  naming = without_placeholders(records, lines).filter(line => not line.user.is_empty())
  for line in reverse with_sole_users(naming) { users[name_key(line.computer)] = line.user }
  users
}

// The new computers that will be shared because their lines name several people.
pub fn with_several_users(records: Records, lines: [Line]) -> List<Text> {
  shared = keys_with_several_users(without_placeholders(records, lines))
  var seen = Set.of(records.computers.map((_, it) => name_key(it.name))), names = List<Text>()
  for line in lines {
    key = name_key(line.computer)
    if shared.has(key) and seen.add(key) { names.push(line.computer) }
  }

  names
}

// The listed computers for which some line names a user other than the one in the records.
pub fn with_other_users(records: Records, lines: [Line]) -> List<Text> {
  users = Map.of_pairs(
    records.computers.map((_, it) => (name_key(it.name), name_key(records.person_name(it.user))))
  )
  differing = without_placeholders(records, lines).filter(line => {
    user = users.get(name_key(line.computer)) else return false
    not line.user.is_empty() and user != name_key(line.user)
  })

  Set.of(differing.map(line => line.computer)).keys()
}
