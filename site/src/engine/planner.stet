// Works out what to wish for: as much covered as can be, with as little moved as that allows.
// Nothing here is proved, since settle.stet has the last word.
import ./bundles { Bundle, Choice }
import ./holds { Contact, holds }
import ./moves { stay_in_held_seats, take_back_needless }
import ./pins { Unpinned }
import ./seating { arrange }
import ./seats { bundles_in }
import ./terms { Assignment, Need, Problem }

// Either the search tried every way, or the best plan might cover `doubt` more, which is usually 0.
pub type Outcome = tried_all(least_shortfall: Int) | within(doubt: Int)

// Revises the wishes of one program's needs, which begin as what covered them before.
pub fn replan(
  problem: Problem,
  program: Int,
  edit wishes: Assignment,
  contacts: [Contact],
  effort: Int = bundles.usual_effort,
) -> Outcome {
  var own = List<Size>()
  for at, need in problem.needs {
    if need.program == program { own.push(at) }
  }

  part = Problem { licenses: problem.licenses, needs: own.map(at => problem.needs[at]) }
  earlier = own.map(at => wishes[at])
  free = Search(part, program, effort)
  var plan = free.plan_from(earlier)

  // The search doesn't know who had which seat, so it may disturb some for no gain. Then the plan
  // starts with everyone held in place, and lets go only as far as that's worth it.
  ways = holds(part, earlier, own.map(at => contacts[at]))
  if ways is [tightest, ..] and not keeps(plan, tightest) {
    var calm = Search(pinned(part, tightest), program, effort).plan_from(earlier)
    for pins in ways[1..] {
      looser = Search(pinned(part, pins), program, effort)
      calm = looser.improve(calm, looser.plan_from(earlier))
    }

    plan = free.improve(calm, plan)
  }

  for index, at in own { wishes[at] = plan[index] }
  if free.choice.is_exhaustive {
    :tried_all(free.choice.floor)
  } else {
    :within(uncovered(plan) - free.choice.floor)
  }
}

fn keeps(plan: [Size?], pins: [Size?]) -> Bool {
  for at, pin in pins {
    if pin is not none and plan[at] != pin { return false }
  }

  true
}

fn pinned(problem: Problem, pins: [Size?]) -> Problem {
  needs = List.filled_by(pins.size, at => Need { ..problem.needs[at], pin: pins[at] })
  Problem { licenses: problem.licenses, needs }
}

// The best bundles that were found for the needs that one program's pins leave open.
data Search { problem: Problem, unpinned: Unpinned, choice: Choice }

fn Search.new(take problem: Problem, program: Int, effort: Int) -> Search {
  unpinned = Unpinned(problem, program)
  Search { choice: bundles.choose(unpinned.rest, effort), problem, unpinned }
}

fn Search.plan_from(self, previous: [Size?]) -> Assignment {
  var plan = copy @unpinned.decided
  revised = revise(@unpinned.rest, @choice.bundles, @unpinned.open.map(at => previous[at]))
  for index, at in @unpinned.open { plan[at] = revised[index] }
  stay_in_held_seats(@problem, previous, edit plan)
  plan
}

// Takes this search's `own` plan if that covers more, and otherwise only frees what seats it can.
fn Search.improve(self, plan: Assignment, own: Assignment) -> Assignment {
  next = if uncovered(own) < uncovered(plan) { own } else { @plan_from(plan) }
  if is_worth_moving(@problem, plan, next) { next } else { plan }
}

// Goes from the previous plan toward the chosen bundles, by just the moves that are worth making.
fn revise(problem: Problem, chosen: [Bundle], previous: [Size?]) -> Assignment {
  var plan = arrange(problem, bundles_in(problem, previous), previous)
  var next = arrange(problem, chosen, previous)
  if is_worth_moving(problem, plan, next) { plan = next }

  // Starting from this plan may free a seat too, which shouldn't wait for some later edit. Each
  // round covers more, gives someone's coverage back or frees a seat, so this ends.
  loop {
    plan = take_back_needless(problem, previous, plan)
    next = arrange(problem, bundles_in(problem, plan), plan)
    if not is_worth_moving(problem, plan, next) { next = arrange(problem, chosen, plan) }
    if not is_worth_moving(problem, plan, next) { return plan }
    plan = next
  }
}

// A move has to cover more, or else free a seat while the same needs stay covered.
fn is_worth_moving(problem: Problem, from: [Size?], to: [Size?]) -> Bool {
  covers_the_same = from.map(license => license is none) == to.map(license => license is none)
  if covers_the_same {
    seats_saved(problem, to) > seats_saved(problem, from)
  } else {
    uncovered(to) < uncovered(from)
  }
}

fn seats_saved(problem: Problem, plan: [Size?]) -> Int {
  bundles_in(problem, plan).sum(bundle => bundle.size - 1)
}

fn uncovered(plan: [Size?]) -> Int { plan.count(license => license is none) }
