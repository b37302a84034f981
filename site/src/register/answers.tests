// What tests read back from a register.
import ./changes { Change }
import ./records { InstallationId, PurchaseId }
import ./refusals { Refusal }
import ./register { Register }

pub fn covering(register: Register) -> Map<InstallationId, PurchaseId?> {
  coverage = register.coverage()
  Map.of(register.records.installations.keys(), id => (id, coverage.purchase_for(id)))
}

// Each computer's name, and its user's, which is empty if it's shared.
pub fn users(register: Register) -> Map<Text, Text> {
  records = register.records
  Map.of(records.computers.values(), it => (it.name, records.person_name(it.user)))
}

pub fn people(register: Register) -> List<Text> { register.records.people.map((_, it) => it.name) }

pub fn refusal_of(register: Register, change: Change) -> Refusal? {
  _ = register.after(change) catch reason { return reason }
  none
}
