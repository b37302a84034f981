// Each thing that the manager can do to the records.
import ./departure { Departure }
import ./inventory { Line, add_inventory }
import ./records {
  Computer, ComputerId, EditionId, Installation, InstallationId, Person, PersonId, Program,
  ProgramId, Purchase, PurchaseId, Records, SavedView, Software,
}
import ./refusals { Refusal, pins_are_linked }
import ./replacement { Replacement, Twins }
import ./update { Update }

// A record that's saved with no id is added.
pub type Change =
  | save_program(ProgramId?, Program)
  | save_person(PersonId?, Person)
  | save_computer(ComputerId?, Computer)
  | save_purchase(PurchaseId?, Purchase)
  | install(Software, List<ComputerId>)
  | add_inventory(List<Line>)
  | update(Update)
  | change_edition(InstallationId, EditionId)
  | pin(InstallationId, PurchaseId)
  | unpin(InstallationId)
  | uninstall(InstallationId)
  | remove_program(ProgramId)
  | remove_computer(ComputerId)
  | replace_computer(Replacement)
  | remove_purchase(PurchaseId)
  | depart(Departure)
  | save_view(SavedView)
  | remove_view(name: Text)

// What a change may do to the installations, pins and computers. An update, a replacement and a
// departure each have their own rules, in their own files. Every other change is a simple edit.
pub spec fn Change.does_just_as_asked(self, before: Records, after: Records) -> Bool {
  match self {
    :update(update) => update.does_just_as_asked(before, after)
    :replace_computer(replacement) => replacement.does_just_as_asked(before, after)
    :depart(departure) => departure.does_just_as_asked(before, after)
    else => edit_spares_installations(self, before, after)
      and edit_spares_pins(self, before, after)
      and if before.has_fresh_computer_ids() { edit_spares_computers(self, before, after) }
  }
}

// Whether a simple edit asks for this very installation to go.
spec fn edit_removes(change: Change, records: Records, id: InstallationId) -> Bool {
  installation = records.installations.get(id) else return false
  match change {
    :uninstall(named) => named == id
    :remove_program(program) => installation.software.program == program
    :remove_computer(computer) => installation.computer == computer
    else => false
  }
}

// The installations that a simple edit removes are gone. Each other one stays as it was, unless the
// edit gives it another edition.
spec fn edit_spares_installations(change: Change, before: Records, after: Records) -> Bool {
  every id, was in before.installations {
    if edit_removes(change, before, id) {
      not after.installations.has(id)
    } else if change is :change_edition(named, edition) and named == id {
      after.installations.get(id)
        == Installation { ..was, software: Software { ..was.software, edition } }
    } else {
      after.installations.get(id) == was
    }
  }
}

// A simple edit doesn't make, move or drop a pin, unless it names it or removes its installation.
spec fn edit_spares_pins(change: Change, before: Records, after: Records) -> Bool {
  every id: InstallationId {
    if change is :pin(named, purchase) and named == id {
      after.pins.get(id) == purchase
    } else if change == :unpin(id) or edit_removes(change, before, id) {
      not after.pins.has(id)
    } else {
      after.pins.get(id) == before.pins.get(id)
    }
  }
}

// A simple edit doesn't lose or alter a computer, unless it names it.
spec fn edit_spares_computers(change: Change, before: Records, after: Records) -> Bool {
  every id, was in before.computers {
    match change {
      :save_computer(some(named), computer) if named == id => after.computers.get(id) == computer
      :remove_computer(named) if named == id => not after.computers.has(id)
      else => after.computers.get(id) == was
    }
  }
}

// No change of any kind alters or loses a purchase, unless it names it or removes its program.
pub spec fn Change.spares_purchases(self, before: Records, after: Records) -> Bool {
  every id, was in before.purchases {
    match self {
      :save_purchase(some(named), purchase) if named == id => after.purchases.get(id) == purchase
      :remove_purchase(named) if named == id => not after.purchases.has(id)
      :remove_program(program) if was.software.program == program => not after.purchases.has(id)
      else => after.purchases.get(id) == was
    }
  }
}

// Seats that nobody bought would hide a shortfall.
pub spec fn Change.invents_no_purchase(self, before: Records, after: Records) -> Bool {
  every id, purchase in after.purchases {
    before.purchases.has(id)
      or (self is :save_purchase(none, entered)
        and purchase == entered
        and Int(id) == after.last_id)
  }
}

// The result may be one that a register refuses.
pub fn Change.apply(self, edit records: Records) fails Refusal {
  proved require records.has_fresh_ids() and pins_are_linked(records)
  proved require records.repeats_no_installation()
  claim if succeeds { @does_just_as_asked(old records, records) }
  claim if succeeds { @spares_purchases(old records, records) }
  claim if succeeds { @invents_no_purchase(old records, records) }

  if @edits_missing_record(records) { fail Refusal.gone }
  match self {
    :save_program(id, program) => records.programs[id else ProgramId(records.new_id())] = program
    :save_person(id, person) => records.people[id else PersonId(records.new_id())] = person
    :save_computer(id, computer) =>
      records.computers[id else ComputerId(records.new_id())] = computer
    :save_purchase(id, purchase) =>
      records.purchases[id else PurchaseId(records.new_id())] = purchase
    :install(software, computers) => install(edit records, software, computers)
    :add_inventory(lines) => add_inventory(edit records, lines)
    :update(update) => update.apply(edit records)
    :change_edition(id, edition) => records.installations[id].software.edition = edition
    :pin(id, purchase) => records.pins[id] = purchase
    :unpin(id) => records.pins.swap_remove(id)
    :uninstall(id) => records.uninstall([id])
    :remove_program(id) => {
      records.uninstall(records.installed(it => it.software.program == id))
      records.purchases.retain((_, purchase) => purchase.software.program != id)
      records.programs.swap_remove(id)
    }
    :remove_computer(id) => {
      records.uninstall(records.installed(it => it.computer == id))
      records.computers.swap_remove(id)
    }
    :replace_computer(replacement) => replacement.apply(edit records)
    :remove_purchase(id) => records.purchases.retain((other, _) => other != id)
    :depart(departure) => departure.apply(edit records)
    :save_view(saved) => records.views.push(saved)
    :remove_view(name) => records.views.retain(saved => saved.name != name)
  }
}

// The pairs of installations that a change makes into one.
pub fn Change.twins(self, records: Records) -> Twins {
  if self is :replace_computer(replacement) { replacement.twins(records) } else { Twins() }
}

// A form can outlive its record, if that's removed in another tab.
fn Change.edits_missing_record(self, records: Records) -> Bool {
  match self {
    :save_program(some(id), _) => not records.programs.has(id)
    :save_person(some(id), _) => not records.people.has(id)
    :save_computer(some(id), _) => not records.computers.has(id)
    :save_purchase(some(id), _) => not records.purchases.has(id)
    :change_edition(id, _) => not records.installations.has(id)
    :replace_computer(replacement) => not records.computers.has(replacement.computer)
      or not records.computers.has(replacement.successor)
    :depart(departure) => not records.people.has(departure.person)
    else => false
  }
}

fn install(edit records: Records, software: Software, computers: [ComputerId]) {
  proved require records.has_fresh_ids()
  claim records.adds_to(old records)

  for computer in computers {
    records.installations[InstallationId(records.new_id())] = Installation { computer, software }
  }
}
