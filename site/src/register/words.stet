// The words that the whole page has in common.
import ./records { ComputerId, PersonId, Records }

// What's shown in place of the user of a computer that has none.
pub const shared = "Shared"

pub fn user_name(records: Records, user: PersonId?) -> Text {
  if user is none { shared } else { records.person_name(user) }
}

// How a computer is offered in a list to choose from.
pub fn computer_and_user(records: Records, id: ComputerId) -> Text {
  computer = records.computers[id]
  "{computer.name} · {user_name(records, computer.user)}"
}

pub fn installations(count: Int) -> Text { count.with_noun("installation", "installations") }

pub fn people(count: Int) -> Text { count.with_noun("person", "people") }

pub fn computers(count: Int) -> Text { count.with_noun("computer", "computers") }

pub fn purchases(count: Int) -> Text { count.with_noun("purchase", "purchases") }

pub fn seats(count: Int) -> Text { count.with_noun("seat", "seats") }

pub fn pins(count: Int) -> Text { count.with_noun("pin", "pins") }
