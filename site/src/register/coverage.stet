// Which purchase covers each installation. Every screen reads this.
import ../engine/rules
import ../engine/settle { Settlement, settle }
import ../engine/terms { Problem }
import ./problem { describes, position_of, problem_of }
import ./records { InstallationId, PurchaseId, Records }
import ./refusals { pins_are_linked, pins_can_be_kept }

pub type Assignments = Map<InstallationId, PurchaseId>

pub type Coverage { pub readonly records: Records, problem: Problem, settlement: Settlement }
  claim describes(@problem, @records) and pins_are_linked(@records)
  claim rules.keeps_every_rule(@problem, @settlement.assignment, @settlement.holders)

// Follows `wished` as far as the rules allow.
pub fn Coverage.new(records: Records, wished: Assignments) -> Coverage {
  proved require pins_can_be_kept(records)
  claim identical(result.records, records)

  wishes = records.installations.keys().map(id => position_of(records, wished.get(id)))
  problem = problem_of(records)
  Coverage { records, settlement: settle(problem, wishes), problem }
}

pub fn Coverage.purchase_for(self, id: InstallationId) -> PurchaseId? {
  claim if @records.pins.get(id) is some(pinned) { result == pinned }
  claim if @records.installations.position(id) is some(at) {
    position_of(@records, result) == @settlement.assignment[at]
  }

  at = try @records.installations.position(id)
  @records.purchases.key_at(try @settlement.assignment[at])
}

pub fn Coverage.is_covered(self, id: InstallationId) -> Bool { @purchase_for(id) is not none }

pub fn Coverage.uncovered(self, ids: [InstallationId]) -> List<InstallationId> {
  ids.filter(id => not @is_covered(id))
}

pub fn Coverage.shortfall(self) -> Int { @settlement.assignment.count(license => license is none) }

pub fn Coverage.covered_by(self, purchase: PurchaseId) -> List<InstallationId> {
  wanted = position_of(@records, purchase) else return []
  var covered = List<InstallationId>()
  for at, license in @settlement.assignment {
    if license == wanted { covered.push(@records.installations.key_at(at)) }
  }

  covered
}

pub fn Coverage.seats_used(self, purchase: PurchaseId) -> Int {
  covered = @covered_by(purchase)
  match @records.purchases[purchase].basis {
    :per_machine => covered.size
    :per_person => Set.of(covered.map(id => @records.user_of(@records.installations[id]))).size
  }
}

pub fn Coverage.seats_spare(self, purchase: PurchaseId) -> Int {
  @records.purchases[purchase].seats - @seats_used(purchase)
}
