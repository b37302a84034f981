// Each thing that the manager can do to the records.
import ./inventory { Line, add_inventory }
import ./records {
  Computer, ComputerId, EditionId, Installation, InstallationId, Person, PersonId, Program,
  ProgramId, Purchase, PurchaseId, Records, SavedView, Software,
}
import ./refusals { Refusal, pins_are_linked }
import ./replacement { Replacement }
import ./update { Update }

// A record that's saved with no id is added.
pub type Change =
  | save_program(ProgramId?, Program)
  | save_person(PersonId?, Person)
  | save_computer(ComputerId?, Computer)
  | save_purchase(PurchaseId?, Purchase)
  | install(Software, List<ComputerId>)
  | add_inventory(List<Line>)
  | update(Update)
  | change_edition(InstallationId, EditionId)
  | pin(InstallationId, PurchaseId)
  | unpin(InstallationId)
  | uninstall(InstallationId)
  | remove_program(ProgramId)
  | remove_computer(ComputerId)
  | replace_computer(Replacement)
  | remove_purchase(PurchaseId)
  | depart(Departure)
  | save_view(SavedView)
  | remove_view(name: Text)

// What becomes of a departing person's computer.
pub type Fate = wiped | shared | handed_to(PersonId)

// A computer with no fate is wiped. `released` has the pins that the manager agreed to give up.
pub data Departure {
  person: PersonId,
  fates: Map<ComputerId, Fate> = Map(),
  released: List<InstallationId> = [],
}

// Whether the manager is asking for this very pin to go.
pub spec fn Change.releases_pin(self, id: InstallationId) -> Bool {
  match self {
    :unpin(named) => named == id
    :depart(departure) => departure.released.has(id)
    else => false
  }
}

// Whether the manager is asking for this very installation to go.
pub spec fn Change.removes(self, records: Records, id: InstallationId) -> Bool {
  installation = records.installations.get(id) else return false
  match self {
    :uninstall(named) => named == id
    :remove_program(program) => installation.software.program == program
    :remove_computer(computer) => installation.computer == computer
    :replace_computer(replacement) => replacement.absorbs(records, id)
    :depart(departure) => records.user_of(installation) == departure.person
      and departure.fates.get(installation.computer) is none | some(:wiped)
    else => false
  }
}

// The installations that a change removes are gone. Each other one is still of the same program, on
// the same computer unless that's replaced, and of the same edition unless the change gives it
// another.
pub spec fn Change.spares_installations(self, before: Records, after: Records) -> Bool {
  if self is :update(update) { return update.spares_installations(before, after) }
  every id, was in before.installations {
    if @removes(before, id) {
      not after.installations.has(id)
    } else if self is :change_edition(named, edition) and named == id {
      after.installations.get(id)
        == Installation { ..was, software: Software { ..was.software, edition } }
    } else if self is :replace_computer(replacement) {
      after.installations.get(id) == replacement.moved(was)
    } else {
      after.installations.get(id) == was
    }
  }
}

// No pin is made, moved or dropped, unless the change names it or removes its installation.
pub spec fn Change.spares_pins(self, before: Records, after: Records) -> Bool {
  if self is :update(update) { return update.spares_pins(before, after) }
  every id: InstallationId {
    if self is :pin(named, purchase) and named == id {
      after.pins.get(id) == purchase
    } else if @releases_pin(id) or @removes(before, id) {
      not after.pins.has(id)
    } else {
      after.pins.get(id) == before.pins.get(id)
    }
  }
}

// No purchase is altered or lost, unless the change names it or removes its program.
pub spec fn Change.spares_purchases(self, before: Records, after: Records) -> Bool {
  every id, was in before.purchases {
    match self {
      :save_purchase(some(named), purchase) if named == id => after.purchases.get(id) == purchase
      :remove_purchase(named) if named == id => not after.purchases.has(id)
      :remove_program(program) if was.software.program == program => not after.purchases.has(id)
      else => after.purchases.get(id) == was
    }
  }
}

// No computer is lost or altered, unless the change names it or its user departs.
pub spec fn Change.spares_computers(self, before: Records, after: Records) -> Bool {
  if self is :update(update) { return update.spares_computers(before, after) }
  every id, was in before.computers {
    match self {
      :save_computer(some(named), computer) if named == id => after.computers.get(id) == computer
      :remove_computer(named) if named == id => not after.computers.has(id)
      :replace_computer(replacement) if replacement.computer == id => not after.computers.has(id)
      :depart(departure) if was.user == departure.person => after.computers.get(id) == Computer {
        ..was,
        user: if departure.fates.get(id) is some(:handed_to(heir)) { heir } else { none },
      }
      else => after.computers.get(id) == was
    }
  }
}

// Seats that nobody bought would hide a shortfall.
pub spec fn Change.invents_no_purchase(self, before: Records, after: Records) -> Bool {
  every id, purchase in after.purchases {
    before.purchases.has(id)
      or (self is :save_purchase(none, entered)
        and purchase == entered
        and Int(id) == after.last_id)
  }
}

// The result may be one that a register refuses.
pub fn Change.apply(self, edit records: Records) fails Refusal {
  proved require records.has_fresh_ids() and pins_are_linked(records)
  proved require records.repeats_no_installation()
  claim if succeeds { @spares_installations(old records, records) }
  claim if succeeds { @spares_pins(old records, records) }
  claim if succeeds { @spares_purchases(old records, records) }
  claim if succeeds and (old records).has_fresh_computer_ids() {
    @spares_computers(old records, records)
  }

  claim if succeeds { @invents_no_purchase(old records, records) }
  claim if succeeds and self is :replace_computer(replacement) {
    replacement.keeps_every_rule(old records, records)
  }

  if @edits_missing_record(records) { fail Refusal.gone }
  match self {
    :save_program(id, program) => records.programs[id else ProgramId(records.new_id())] = program
    :save_person(id, person) => records.people[id else PersonId(records.new_id())] = person
    :save_computer(id, computer) =>
      records.computers[id else ComputerId(records.new_id())] = computer
    :save_purchase(id, purchase) =>
      records.purchases[id else PurchaseId(records.new_id())] = purchase
    :install(software, computers) => install(edit records, software, computers)
    :add_inventory(lines) => add_inventory(edit records, lines)
    :update(update) => update.apply(edit records)
    :change_edition(id, edition) => records.installations[id].software.edition = edition
    :pin(id, purchase) => records.pins[id] = purchase
    :unpin(id) => records.pins.swap_remove(id)
    :uninstall(id) => uninstall(edit records, [id])
    :remove_program(id) => {
      uninstall(edit records, records.installed(it => it.software.program == id))
      records.purchases.retain((_, purchase) => purchase.software.program != id)
      records.programs.swap_remove(id)
    }
    :remove_computer(id) => {
      uninstall(edit records, records.installed(it => it.computer == id))
      records.computers.swap_remove(id)
    }
    :replace_computer(replacement) => replacement.apply(edit records)
    :remove_purchase(id) => records.purchases.retain((other, _) => other != id)
    :depart(departure) => departure.apply(edit records)
    :save_view(saved) => records.views.push(saved)
    :remove_view(name) => records.views.retain(saved => saved.name != name)
  }
}

// A form can outlive its record, if that's removed in another tab.
fn Change.edits_missing_record(self, records: Records) -> Bool {
  match self {
    :save_program(some(id), _) => not records.programs.has(id)
    :save_person(some(id), _) => not records.people.has(id)
    :save_computer(some(id), _) => not records.computers.has(id)
    :save_purchase(some(id), _) => not records.purchases.has(id)
    :change_edition(id, _) => not records.installations.has(id)
    :replace_computer(replacement) => not records.computers.has(replacement.computer)
      or not records.computers.has(replacement.successor)
    :depart(departure) => not records.people.has(departure.person)
    else => false
  }
}

fn install(edit records: Records, software: Software, computers: [ComputerId]) {
  proved require records.has_fresh_ids()
  claim records.adds_to(old records)

  for computer in computers {
    records.installations[InstallationId(records.new_id())] = Installation { computer, software }
  }
}

fn uninstall(edit records: Records, ids: [InstallationId]) {
  claim every id: InstallationId {
    records.pins.get(id) == if ids.has(id) { none } else { (old records).pins.get(id) }
  }

  claim every id: InstallationId {
    records.installations.get(id)
      == if ids.has(id) { none } else { (old records).installations.get(id) }
  }

  records.installations.retain((id, _) => not ids.has(id))
  records.pins.retain((id, _) => not ids.has(id))
}

fn Departure.fate(self, computer: ComputerId) -> Fate { @fates.get(computer) else :wiped }

fn Departure.apply(self, edit records: Records) {
  claim Change.depart(self).spares_installations(old records, records)
  claim Change.depart(self).spares_pins(old records, records)
  claim Change.depart(self).spares_computers(old records, records)

  wiped = records.computers_of(@person).filter(id => @fate(id) == :wiped)
  removed = records.installed(it => wiped.has(it.computer))
  prove every id, installation in records.installations {
    removed.has(id) == wiped.has(installation.computer)
  }

  prove every id: InstallationId { removed.has(id) == Change.depart(self).removes(records, id) }
  uninstall(edit records, removed)
  records.pins.retain((id, _) => not @released.has(id))
  records.people.swap_remove(@person)
  theirs = records.computers_of(@person)
  for at, id in theirs {
    invariant every other, was in (old records).computers {
      records.computers.get(other)
        == if theirs[..at].has(other) {
          Computer { ..was, user: if @fate(other) is :handed_to(heir) { heir } else { none } }
        } else {
          was
        }
    }

    records.computers[id].user = if @fate(id) is :handed_to(heir) { heir } else { none }
  }
}

// The pins that hold the person's own seats, on computers that keep their programs.
pub fn Departure.personal_pins(self, records: Records) -> List<InstallationId> {
  kept = records.computers_of(@person).filter(id => @fate(id) != :wiped)
  records.installed(it => kept.has(it.computer)).filter(id => {
    records.pins.get(id) is some(pin) and records.purchases[pin].basis == :per_person
  })
}
