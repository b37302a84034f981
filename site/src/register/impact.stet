// What a change does to coverage.
import ./changes { Change }
import ./contacts { inherited }
import ./coverage { Coverage }
import ./records { InstallationId, PurchaseId }

// An installation whose purchase isn't what it was.
pub data Shift { key installation: InstallationId, from: PurchaseId?, to: PurchaseId? }

// `shifts` is only about installations that are there both before and after.
pub data Impact { shifts: List<Shift>, short_before: Int, short_after: Int }

pub fn Impact.new(change: Change, before: Coverage, after: Coverage) -> Impact {
  heirs = inherited(change, before.records, id => before.purchase_for(id))
  var shifts = List<Shift>()
  for installation, _ in after.records.installations {
    if not before.records.installations.has(installation) { continue }
    from = before.purchase_for(installation) else heirs.get(installation)
    to = after.purchase_for(installation)
    if from != to { shifts.push(Shift { installation, from, to }) }
  }

  Impact { shifts, short_before: before.shortfall(), short_after: after.shortfall() }
}

// A sentence for each thing that the manager should hear of, once the change is made.
pub fn Impact.news(self) -> List<Text> {
  var news = List<Text>()
  moved = @shifts.count(shift => shift.from is not none and shift.to is not none)
  lost = @shifts.count(shift => shift.to is none)
  if moved > 0 {
    news.push("{installations(moved)} moved to another purchase.")
  }

  if lost > 0 { news.push("{installations(lost)} lost coverage.") }
  if @short_after != @short_before {
    news.push("The shortfall went from {@short_before} to {@short_after}.")
  }

  news
}

pub fn installations(count: Int) -> Text { count.with_noun("installation", "installations") }
