// What a change does to coverage.
import ./coverage { Coverage }
import ./previous { Previous }
import ./records { InstallationId, PurchaseId }
import ./replacement { Twins }
import ./words

// An installation whose purchase isn't what it was.
pub data Shift { key installation: InstallationId, from: PurchaseId?, to: PurchaseId? }

// `shifts` is only about installations that are there both before and after.
pub data Impact { shifts: List<Shift>, short_before: Int, short_after: Int }

pub fn Impact.new(before: Coverage, after: Coverage, twins: Twins = Map()) -> Impact {
  previous = Previous(before.assignments(), twins)
  var shifts = List<Shift>()
  for installation, _ in after.records.installations {
    (from, to) = (previous.purchases.get(installation), after.purchase_for(installation))
    if from != to and before.records.installations.has(installation) {
      shifts.push(Shift { installation, from, to })
    }
  }

  Impact { shifts, short_before: before.shortfall(), short_after: after.shortfall() }
}

// A sentence for each thing that the manager should hear of, once the change is made.
pub fn Impact.news(self) -> List<Text> {
  var news = List<Text>()
  moved = @shifts.count(shift => shift.from is not none and shift.to is not none)
  lost = @shifts.count(shift => shift.to is none)
  if moved > 0 {
    news.push("{words.installations(moved)} moved to another purchase.")
  }

  if lost > 0 { news.push("{words.installations(lost)} lost coverage.") }
  if @short_after != @short_before {
    news.push("The shortfall went from {@short_before} to {@short_after}.")
  }

  news
}
