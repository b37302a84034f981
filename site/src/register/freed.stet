// The seats that someone's departure gives back.
import ./coverage { Coverage }
import ./records { PersonId, PurchaseId }

// `seats` were the person's own. Others may take them at once, so they aren't always spare after.
pub data Freed { key purchase: PurchaseId, seats: Int, spare_before: Int, spare_after: Int }

// Each purchase in which the person gives up a seat, or whose spare seats change as others move.
pub fn freed_by(person: PersonId, before: Coverage, after: Coverage) -> List<Freed> {
  all = before.records.purchases.keys().map(purchase => Freed {
    purchase,
    seats: seats_given_up(person, purchase, before, after),
    spare_before: before.seats_spare(purchase),
    spare_after: after.seats_spare(purchase),
  })

  all.filter(freed => freed.seats > 0 or freed.spare_before != freed.spare_after)
}

fn seats_given_up(
  person: PersonId,
  purchase: PurchaseId,
  before: Coverage,
  after: Coverage,
) -> Int {
  records = before.records
  theirs =
    before.covered_by(purchase).filter(id => records.user_of(records.installations[id]) == person)
  match records.purchases[purchase].basis {
    :per_person => min(theirs.size, 1)
    :per_machine => theirs.count(id => after.purchase_for(id) != purchase)
  }
}
