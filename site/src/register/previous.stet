// What each installation had before an edit. The planner tries to keep that, and the page reports
// what it couldn't.
import ../engine/holds { Touch }
import ./coverage { Assignments }
import ./records { InstallationId, Records }
import ./replacement { Twins }

// `inherited` has the installations that had no purchase of their own, and count as having had
// their twin's.
pub data Previous { purchases: Assignments, inherited: List<InstallationId> }

// When two installations become one and only one was covered, the one that remains counts as having
// had that purchase.
pub fn Previous.new(take purchases: Assignments, twins: Twins) -> Previous {
  var inherited = List<InstallationId>()
  for id, twin in twins {
    if purchases.has(twin) { continue }
    purchases[twin] = purchases.get(id) else continue
    inherited.push(twin)
  }

  Previous { purchases, inherited }
}

// Whose coverage gives way first. Any installation that isn't listed is untouched.
pub type Touches = Map<InstallationId, Touch>

// An edit touches an installation if it changes its computer, edition, user or pin, or the purchase
// that it had.
pub fn Previous.touches(self, before: Records, after: Records) -> Touches {
  var touches = Touches()
  for id, purchase in @purchases {
    (some(was), some(now)) =
      (before.installations.get(id), after.installations.get(id)) else continue
    if was != now
        or before.user_of(was) != after.user_of(now)
        or before.pins.get(id) != after.pins.get(id)
        or before.purchases.get(purchase) != after.purchases.get(purchase) {
      touches[id] = :touched
    }
  }

  for id in @inherited { touches[id] = :merged }
  touches
}
