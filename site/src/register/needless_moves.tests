// Compares who keeps their purchase through an edit with what the model says was possible.
import ../engine/examples { tangled_office }
import ../engine/model { least_shortfall_and_seats }
import ../engine/terms { Problem }
import ./changes { Change }
import ./coverage { Assignments, Coverage }
import ./drawn_offices { register_of }
import ./drawn_runs { check_a_run }
import ./problem { license_of, need_of, position_of, problem_of }
import ./records { Installation, InstallationId, ProgramId, PurchaseId, Records }
import ./register { Register }
import ./sample { sample_register }

// The purchase that each remaining installation had. Of two that became one, either's counts.
fn earlier_purchases(before: Coverage, change: Change, after: Records) -> Assignments {
  var had = before.assignments().filter((id, _) => after.installations.has(id))
  :replace_computer(replacement) = change else return had
  for id, now in after.installations {
    if had.has(id) or now.computer != replacement.successor { continue }
    twin =
      before.records.installed(it => it == Installation { ..now, computer: replacement.computer })
    had[id] = before.purchase_for(twin.first() else continue) else continue
  }

  had
}

// Whether the edit is about this installation, or its computer, its user or its purchase.
fn is_about(change: Change, before: Coverage, after: Records, id: InstallationId) -> Bool {
  (was, now) = (before.records.installations[id], after.installations[id])
  match change {
    :change_edition(named, _) | :pin(named, _) | :unpin(named) => named == id
    :save_computer(computer, _) => computer == was.computer
    :save_purchase(some(purchase), _) | :remove_purchase(purchase) =>
      before.purchase_for(id) == purchase
    :replace_computer(replacement) => replacement.computer == was.computer
    :depart(departure) => before.records.user_of(was) == departure.person
    :update(_) => was != now or before.records.user_of(was) != after.user_of(now)
    else => false
  }
}

// The least shortfall among these installations and the fewest seats for it, if the `kept` ones can
// all keep their purchases.
fn best_keeping(records: Records, ids: [InstallationId], kept: Assignments) -> (Int, Int)? {
  var office = Problem { ..problem_of(records), needs: ids.map(id => need_of(records, id)) }
  for at, id in ids {
    license = position_of(records, kept.get(id) else continue)
    if license is none or (office.needs[at].pin else license) != license { return none }
    office.needs[at].pin = license
  }

  if office.bad_pin() is none { least_shortfall_and_seats(office) } else { none }
}

fn expect_no_needless_move(after: Coverage, program: ProgramId, untouched: Assignments) {
  records = after.records
  own = records.installed(it => it.software.program == program)
  kept = untouched.filter((id, _) => own.has(id))
  (short, seats) = best_keeping(records, own, kept) else return
  if after.uncovered(own).size < short { return }

  expect after.uncovered(kept.keys()).is_empty()
  if kept.all((id, purchase) => after.purchase_for(id) == purchase) { return }

  // A move frees a seat if covering the same installations without it would take more.
  same = best_keeping(records, own.filter(id => after.is_covered(id)), kept)
  used = records.purchases_of(program).sum(purchase => after.seats_used(purchase))
  expect used < if same is some((0, needed)) { needed } else { seats }
}

fn may_cover(records: Records, purchase: PurchaseId, id: InstallationId) -> Bool {
  license_of(records, records.purchases.get(purchase) else return false)
    .can_cover(need_of(records, id))
}

// The rule has to hold however much an edit is taken to touch.
fn check_an_edit(register: Register, change: Change, edited: Register) {
  (before, after) = (register.coverage(), edited.coverage())
  had = earlier_purchases(before, change, after.records)
  still_allowed = had.filter((id, purchase) => may_cover(after.records, purchase, id))
  not_named = had.filter((id, _) => not is_about(change, before, after.records, id))
  not_merged = not_named.filter((id, _) => before.is_covered(id))
  for untouched in [still_allowed, not_named, not_merged] {
    for program, _ in after.records.programs { expect_no_needless_move(after, program, untouched) }
  }
}

test "what an edit doesn't touch keeps its purchase, unless moving covers more or frees a seat" (
  seed: u64,
) {
  set_time_limit(120s)
  check_a_run(seed +% 1, register_of(tangled_office(seed)), 20, check_an_edit)
}

test "in the sample office, an edit doesn't needlessly move what it didn't touch" (seed: u64) {
  set_time_limit(120s)
  check_a_run(seed, sample_register(), 10, check_an_edit)
}
