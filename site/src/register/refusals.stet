// What's wrong with records that a register won't hold.
import unicode
import ./problem { problem_of }
import ./records { Installation, Records, built_in_views }
import ./words

pub type Refusal =
  | gone
  | damaged
  | blank_name
  | name_taken(Text)
  | no_editions
  | edition_in_use
  | installed_twice(Text)
  | pin_would_break(installation: Text)
  | pins_disagree(installation: Text, twin: Text)
  | overbooked(purchase: Text, pinned: Int, seats: Int)

pub fn Refusal.message(self) -> Text {
  match self {
    :gone => "That refers to something that is no longer in the register."
    :damaged => "The records' numbers are out of order."
    :blank_name => "A name can't be blank."
    :name_taken(name) => "The name “{name}” is already in use."
    :no_editions => "A program needs at least one edition."
    :edition_in_use => "An edition can't be removed while it has purchases or installations."
    :installed_twice(installation) => "The register already has {installation}."
    :pin_would_break(installation) =>
      "{installation} is pinned to a purchase that could no longer cover it. Unpin it first."
    :pins_disagree(installation, twin) => "{installation} and {twin} would become one installation, but are pinned to different purchases. Unpin one first."
    :overbooked(purchase, pinned, seats) => "{purchase} would have {words.seats(seats)}, but its pins would need {pinned}. Unpin something first."
  }
}

// Each pin joins an installation to a purchase that can cover it, and that has a seat for it.
pub spec fn pins_can_be_kept(records: Records) -> Bool {
  pins_are_linked(records) and problem_of(records).pins_fit()
}

pub spec fn pins_are_linked(records: Records) -> Bool {
  every id, purchase in records.pins {
    records.installations.has(id) and records.purchases.has(purchase)
  }
}

pub fn refusal(records: Records) -> Refusal? {
  claim if result is none { pins_can_be_kept(records) and records.has_fresh_ids() }
  claim if result is none { records.has_fresh_computer_ids() }
  claim if result is none { records.repeats_no_installation() }

  if could_reuse_an_id(records) { return :damaged }
  if bad_link(records) is some(found) { return found }
  if bad_name(records) is some(found) { return found }
  if repeated_installation(records) is some(found) { return found }
  bad_pin(records)
}

// In a file that was edited by hand, the next record might otherwise replace an existing one.
fn could_reuse_an_id(records: Records) -> Bool {
  records.programs.any((id, _) => Int(id) > records.last_id)
    or records.people.any((id, _) => Int(id) > records.last_id)
    or records.computers.any((id, _) => Int(id) > records.last_id)
    or records.purchases.any((id, _) => Int(id) > records.last_id)
    or records.installations.any((id, _) => Int(id) > records.last_id)
}

fn bad_link(records: Records) -> Refusal? {
  var software = records.purchases.map((_, purchase) => purchase.software)
  for _, installation in records.installations {
    if not records.computers.has(installation.computer) { return :gone }
    software.push(installation.software)
  }

  for _, computer in records.computers {
    if computer.user is some(user) and not records.people.has(user) { return :gone }
  }

  if records.programs.any((_, program) => program.editions.is_empty()) { return :no_editions }
  if software.any(used => records.edition_number(used) is none) { return :edition_in_use }
  none
}

fn bad_name(records: Records) -> Refusal? {
  var groups: List<List<Text>> = [
    records.programs.map((_, program) => program.name),
    records.people.map((_, person) => person.name),
    records.computers.map((_, computer) => computer.name),
    (built_in_views + records.views).map(saved => saved.name),
  ]
  for id, program in records.programs {
    groups.push(program.editions.map(edition => edition.name))
    groups.push(records.purchases_of(id).map(purchase => records.purchases[purchase].name))
  }

  groups.filter_map(names => bad_name_among(names)).first()
}

fn bad_name_among(names: [Text]) -> Refusal? {
  var seen = Set<Text>()
  for name in names {
    if unicode.trim(name).is_empty() { return :blank_name }
    if not seen.add(unicode.name_key(name)) { return :name_taken(name) }
  }

  none
}

fn repeated_installation(records: Records) -> Refusal? {
  claim if result is none { records.repeats_no_installation() }

  var seen = Set<Installation>()
  for id, installation in records.installations {
    invariant every done, one in records.installations {
      _rest.has(done)
        or (seen.has(one) and every other_id, other in records.installations {
          _rest.has(other_id) or other_id == done or other != one
        })
    }

    if not seen.add(installation) { return :installed_twice(records.describe(id)) }
  }

  none
}

fn bad_pin(records: Records) -> Refusal? {
  claim if result is none { pins_can_be_kept(records) }

  for id, purchase in records.pins {
    if not records.installations.has(id) { return :gone }
    if not records.purchases.has(purchase) { return :pin_would_break(records.describe(id)) }
  }

  problem = problem_of(records)
  match try problem.bad_pin() {
    :mismatched(need) => :pin_would_break(records.describe(records.installations.key_at(need)))
    :overbooked(license) => {
      purchase = records.purchases.value_at(license)
      :overbooked(purchase.name, problem.pinned_seats(license), purchase.seats)
    }
  }
}
