// What an update changes, found by comparing the records before and after it.
import fields
import ./records { InstallationId, Records }
import ./words

// One old value and its new one. A side that has no installation is blank.
pub data Difference { id: Int, computer: Text, was: Text, now: Text }

pub Difference is fields.Fields

pub data Differences {
  added: List<Difference> = [],
  removed: List<Difference> = [],
  editions: List<Difference> = [],
  users: List<Difference> = [],
}

pub fn Differences.new(before: Records, after: Records) -> Differences {
  var found = Differences {}
  for id, was in before.installations {
    match after.installations.get(id) {
      none => found.removed.push(of_installation(before, after, id))
      some(now) => if now != was { found.editions.push(of_installation(before, after, id)) }
    }
  }

  for id, _ in after.installations {
    if not before.installations.has(id) { found.added.push(of_installation(before, after, id)) }
  }

  for id, was in before.computers {
    if after.computers.get(id) is some(now) and now.user != was.user {
      found.users.push(Difference {
        id: Int(id),
        computer: was.name,
        was: words.user_name(before, was.user),
        now: words.user_name(after, now.user),
      })
    }
  }

  found
}

fn of_installation(before: Records, after: Records, id: InstallationId) -> Difference {
  holder = if before.installations.has(id) { before } else { after }
  Difference {
    id: Int(id),
    computer: holder.computers[holder.installations[id].computer].name,
    was: title(before, id),
    now: title(after, id),
  }
}

fn title(records: Records, id: InstallationId) -> Text {
  records.title((records.installations.get(id) else return "").software)
}

// The people who had a computer, and now have none.
pub fn left_without_computers(before: Records, after: Records) -> List<Text> {
  had = Set.of(before.computers.map((_, it) => it.user))
  have = Set.of(after.computers.map((_, it) => it.user))
  before.people.filter((id, _) => had.has(id) and not have.has(id)).map((_, it) => it.name)
}
