// Plans one program's coverage: as much covered as can be, with as little moved as that allows.
// Nothing here is proved, since a plan is only a wish, and settle.stet has the last word.
//
// The search for bundles knows nothing of the previous assignment. A plan starts from that
// assignment, and follows the search only where `is_worth_moving` says so. That can still move
// needs for no gain, so four things keep them in place, in this order:
//
// 1. `swap_back`, after each matching, shortens a chain of moves that made room for a newcomer, by
//    giving the newcomer a different seat. It can't change which needs share a seat.
// 2. `take_back_needless`, in `revise`, puts whole people back as they were, shared seats and all.
//    It can't find anyone a different seat, put back part of a person, or see what pins decided.
// 3. `return_to_own_seats`, at the end of each plan, puts back a single need if its user still has
//    the per-person seat that covered it. Seating and pins both favor a user's widest seat.
// 4. Holds come last, and only if the plan has still moved someone who might have stayed. A need
//    that the edit displaced may have taken another's seat, and has nowhere to be put back to. So
//    `plan_with_holds` plans again, with 1 to 3, as if the others were pinned. Holds alone wouldn't
//    do, since covering one more lets go of many at once.
import ./bundles { Bundle, Choice }
import ./holds { Hold, Touch, holds_for }
import ./moves { return_to_own_seats, take_back_needless }
import ./pins { Unpinned }
import ./seating { arrange }
import ./seats { bundles_in }
import ./terms { Assignment, Problem }

// Either the search tried every way, or the best plan might cover `doubt` more, which is usually 0.
pub type Outcome = tried_all(least_shortfall: Int) | within(doubt: Int)

// Replaces the previous assignment of one program's needs with a plan, and leaves the others alone.
pub fn replan(
  problem: Problem,
  program: Int,
  edit assignment: Assignment,
  touches: [Touch],
  effort: Int = bundles.usual_effort,
) -> Outcome {
  var own = List<Size>()
  for at, need in problem.needs {
    if need.program == program { own.push(at) }
  }

  part = Problem { licenses: problem.licenses, needs: own.map(at => problem.needs[at]) }
  previous = own.map(at => assignment[at])
  search = Search(part, program, effort)
  var plan = search.plan_from(previous)

  holds = holds_for(part, previous, own.map(at => touches[at]))
  if holds is [tightest, ..] and not tightest.is_kept_by(plan) {
    held_plan = plan_with_holds(part, program, previous, holds, effort)
    plan = search.improve(held_plan, plan)
  }

  for index, at in own { assignment[at] = plan[index] }
  if search.choice.is_exhaustive {
    :tried_all(search.choice.floor)
  } else {
    :within(uncovered(plan) - search.choice.floor)
  }
}

// Starts with the tightest hold, and lets go only as far as that covers more or frees a seat.
fn plan_with_holds(
  problem: Problem,
  program: Int,
  previous: [Size?],
  holds: [Hold],
  effort: Int,
) -> Assignment {
  var plan = Search(holds[0].applied_to(problem), program, effort).plan_from(previous)
  for hold in holds[1..] {
    search = Search(hold.applied_to(problem), program, effort)
    plan = search.improve(plan, search.plan_from(previous))
  }

  plan
}

// The best bundles that were found for the needs that one program's pins leave open.
data Search { problem: Problem, unpinned: Unpinned, choice: Choice }

fn Search.new(take problem: Problem, program: Int, effort: Int) -> Search {
  unpinned = Unpinned(problem, program)
  Search { choice: bundles.choose(unpinned.rest, effort), problem, unpinned }
}

fn Search.plan_from(self, previous: [Size?]) -> Assignment {
  var plan = copy @unpinned.decided
  revised = revise(@unpinned.rest, @choice.bundles, @unpinned.open.map(at => previous[at]))
  for index, at in @unpinned.open { plan[at] = revised[index] }
  return_to_own_seats(@problem, previous, edit plan)
  plan
}

// Gives up `plan` for its rival if that covers more, and otherwise only frees what seats it can.
fn Search.improve(self, plan: Assignment, rival: Assignment) -> Assignment {
  next = if uncovered(rival) < uncovered(plan) { rival } else { @plan_from(plan) }
  if is_worth_moving(@problem, plan, next) { next } else { plan }
}

// Goes from the previous assignment toward the chosen bundles, by just the moves that are worth
// making.
fn revise(problem: Problem, chosen: [Bundle], previous: [Size?]) -> Assignment {
  var plan = arrange(problem, bundles_in(problem, previous), previous)
  var next = arrange(problem, chosen, previous)
  if is_worth_moving(problem, plan, next) { plan = next }

  // Starting from this plan may free a seat too, which shouldn't wait for some later edit. Each
  // round covers more, gives someone's coverage back or frees a seat, so this ends.
  loop {
    plan = take_back_needless(problem, previous, plan)
    next = arrange(problem, bundles_in(problem, plan), plan)
    if not is_worth_moving(problem, plan, next) { next = arrange(problem, chosen, plan) }
    if not is_worth_moving(problem, plan, next) { return plan }
    plan = next
  }
}

// A move has to cover more, or else free a seat while the same needs stay covered.
fn is_worth_moving(problem: Problem, from: [Size?], to: [Size?]) -> Bool {
  covers_the_same = from.map(license => license is none) == to.map(license => license is none)
  if covers_the_same {
    seats_saved(problem, to) > seats_saved(problem, from)
  } else {
    uncovered(to) < uncovered(from)
  }
}

fn seats_saved(problem: Problem, plan: [Size?]) -> Int {
  bundles_in(problem, plan).sum(bundle => bundle.size - 1)
}

fn uncovered(plan: [Size?]) -> Int { plan.count(license => license is none) }
