// What an edit has to do with each installation, which decides whose coverage gives way first.
import ../engine/holds { Contact }
import ./changes { Change }
import ./coverage { Assignments }
import ./records { InstallationId, PurchaseId, Records }

// Any installation that isn't listed is untouched.
pub type Contacts = Map<InstallationId, Contact>

// When two installations become one and only one was covered, the one that remains counts as having
// had that purchase. This lists those that had none of their own.
pub fn inherited(
  change: Change,
  before: Records,
  had: fn(InstallationId) -> PurchaseId?,
) -> Assignments {
  var heirs = Assignments()
  :replace_computer(replacement) = change else return heirs
  for id, twin in replacement.twins(before) {
    if had(twin) is none { heirs[twin] = had(id) else continue }
  }

  heirs
}

// An installation is touched if its computer, edition, user or pin has changed, or the purchase
// that it had.
pub fn contacts_of(
  before: Records,
  after: Records,
  had: Assignments,
  heirs: Assignments,
) -> Contacts {
  var found: Contacts = Map.of(heirs.keys(), id => (id, Contact.merged))
  for id, purchase in had {
    (some(was), some(now)) =
      (before.installations.get(id), after.installations.get(id)) else continue
    if was != now
        or before.user_of(was) != after.user_of(now)
        or before.pins.get(id) != after.pins.get(id)
        or before.purchases.get(purchase) != after.purchases.get(purchase) {
      found[id] = :touched
    }
  }

  found
}
