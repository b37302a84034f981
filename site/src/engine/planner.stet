// Works out what to wish for: as much covered as can be, with as little moved as that allows.
// Nothing here is proved, since settle.stet has the last word.
import ./bundles { Bundle, Choice }
import ./holds { Contact, holds, seats_taken }
import ./matching
import ./moves { take_back_needless }
import ./prices { Market }
import ./terms { Assignment, License, Need, Problem }

// Either the search tried every way, or the best plan might cover `doubt` more, which is usually 0.
pub type Outcome = tried_all(least_shortfall: Int) | within(doubt: Int)

// Revises the wishes of one program's needs, which begin as what covered them before.
pub fn replan(
  problem: Problem,
  program: Int,
  edit wishes: Assignment,
  contacts: [Contact],
  effort: Int = bundles.usual_effort,
) -> Outcome {
  var own = List<Size>()
  for at, need in problem.needs {
    if need.program == program { own.push(at) }
  }

  part = Problem { licenses: problem.licenses, needs: own.map(at => problem.needs[at]) }
  earlier = own.map(at => wishes[at])
  free = Search(part, program, effort)
  var plan = free.plan_from(earlier)

  // The search doesn't know who had which seat, so it may disturb some for no gain. Then the plan
  // starts with everyone held in place, and lets go only as far as that's worth it.
  ways = holds(part, earlier, own.map(at => contacts[at]))
  if ways is [tightest, ..] and not keeps(plan, tightest) {
    var calm = Search(pinned(part, tightest), program, effort).plan_from(earlier)
    for pins in ways[1..] {
      looser = Search(pinned(part, pins), program, effort)
      calm = looser.improve(calm, looser.plan_from(earlier))
    }

    plan = free.improve(calm, plan)
  }

  for index, at in own { wishes[at] = plan[index] }
  if free.choice.is_exhaustive {
    :tried_all(free.choice.floor)
  } else {
    :within(uncovered(plan) - free.choice.floor)
  }
}

fn keeps(plan: [Size?], pins: [Size?]) -> Bool {
  for at, pin in pins {
    if pin is not none and plan[at] != pin { return false }
  }

  true
}

fn pinned(problem: Problem, pins: [Size?]) -> Problem {
  needs = List.filled_by(pins.size, at => Need { ..problem.needs[at], pin: pins[at] })
  Problem { licenses: problem.licenses, needs }
}

// The best bundles that were found for one program's needs. `decided` is what follows from the
// pins, `open` has the other needs' positions, and `rest` is those needs and the seats left for
// them.
data Search {
  problem: Problem,
  decided: Assignment,
  open: List<Size>,
  rest: Problem,
  choice: Choice,
}

fn Search.new(take problem: Problem, program: Int, effort: Int) -> Search {
  var decided = problem.needs.map(need => need.pin)
  open = follow_pins(problem, program, edit decided)
  rest = without_pins(problem, program, open)
  Search { choice: bundles.choose(rest, effort), problem, decided, open, rest }
}

fn Search.plan_from(self, previous: [Size?]) -> Assignment {
  var plan = copy @decided
  revised = revise(@rest, @choice.bundles, @open.map(at => previous[at]))
  for index, at in @open { plan[at] = revised[index] }
  stay_in_held_seats(@problem, previous, edit plan)
  plan
}

// Takes this search's `own` plan if that covers more, and otherwise only frees what seats it can.
fn Search.improve(self, plan: Assignment, own: Assignment) -> Assignment {
  next = if uncovered(own) < uncovered(plan) { own } else { @plan_from(plan) }
  if is_worth_moving(@problem, plan, next) { next } else { plan }
}

// The prices from which floor.stet is likeliest to show that a program's shortfall can't be less.
pub fn prices_for(problem: Problem, program: Int, shortfall: Int) -> List<Size> {
  var wishes = problem.needs.map(need => need.pin)
  open = follow_pins(problem, program, edit wishes)
  var prices = Market.of(without_pins(problem, program, open), shortfall).prices
  for at, license in problem.licenses {
    if license.program != program { prices[at] = 0 }
  }

  prices
}

// Goes from the previous plan toward the chosen bundles, by just the moves that are worth making.
fn revise(problem: Problem, chosen: [Bundle], previous: [Size?]) -> Assignment {
  var plan = arrange(problem, bundles_in(problem, previous), previous)
  var next = arrange(problem, chosen, previous)
  if is_worth_moving(problem, plan, next) { plan = next }

  // Starting from this plan may free a seat too, which shouldn't wait for some later edit. Each
  // round covers more, gives someone's coverage back or frees a seat, so this ends.
  loop {
    plan = take_back_needless(problem, previous, plan)
    next = arrange(problem, bundles_in(problem, plan), plan)
    if not is_worth_moving(problem, plan, next) { next = arrange(problem, chosen, plan) }
    if not is_worth_moving(problem, plan, next) { return plan }
    plan = next
  }
}

// A move has to cover more, or else free a seat while the same needs stay covered.
fn is_worth_moving(problem: Problem, from: [Size?], to: [Size?]) -> Bool {
  covers_the_same = from.map(license => license is none) == to.map(license => license is none)
  if covers_the_same {
    seats_saved(problem, to) > seats_saved(problem, from)
  } else {
    uncovered(to) < uncovered(from)
  }
}

fn seats_saved(problem: Problem, plan: [Size?]) -> Int {
  bundles_in(problem, plan).sum(bundle => bundle.size - 1)
}

fn uncovered(plan: [Size?]) -> Int { plan.count(license => license is none) }

// A pin to a per-person license gives its user a seat, which covers their other needs for nothing.
// Returns the program's needs that pins don't decide.
fn follow_pins(problem: Problem, program: Int, edit wishes: Assignment) -> List<Size> {
  held = seats_by_user(problem, problem.needs.map(need => need.pin))
  var open = List<Size>()
  for at, need in problem.needs {
    if need.program != program { continue }
    decided = if need.pin is none { widest_seat(problem, held, at) } else { need.pin }
    if decided is none { open.push(at) } else { wishes[at] = decided }
  }

  open
}

// A need has no reason to move between two seats that its user holds.
fn stay_in_held_seats(problem: Problem, earlier: [Size?], edit wishes: Assignment) {
  held = seats_by_user(problem, wishes)
  for at, need in problem.needs {
    (some(license), some(user), none) = (earlier[at], need.user, need.pin) else continue
    is_held = held.get(user) is some(seats) and seats.has(license)
    if is_held and problem.licenses[license].can_cover(need) { wishes[at] = license }
  }
}

fn without_pins(problem: Problem, program: Int, open: [Size]) -> Problem {
  Problem { licenses: unpinned_seats(problem, program), needs: open.map(at => problem.needs[at]) }
}

// Other programs' licenses stay in the list with no seats, so that positions don't change.
fn unpinned_seats(problem: Problem, program: Int) -> List<License> {
  taken = seats_taken(problem, problem.needs.map(need => need.pin))
  var licenses = copy problem.licenses
  for at, edit license in licenses {
    license.seats = if license.program == program { license.seats - taken[at] } else { 0 }
  }

  licenses
}

// The bundles that an assignment has, as far as they're still allowed.
fn bundles_in(problem: Problem, assignment: [Size?]) -> List<Bundle> {
  var by_seat = Map<(Size, Int), Bundle>()
  for at, need in problem.needs {
    (some(held), some(user)) = (assignment[at], need.user) else continue
    license = problem.licenses[held]
    if license.basis == :per_person and license.can_cover(need) {
      by_seat.get_or_insert((held, user), []).push(at)
    }
  }

  by_seat.values().filter(bundle => bundle.size > 1)
}

// Finds a seat for each bundle, and for each need that's in none.
fn arrange(problem: Problem, chosen: [Bundle], previous: [Size?]) -> Assignment {
  bundled = Set.of(chosen.flat_map(bundle => bundle))
  var takers: List<Bundle> = copy chosen
  for at in 0..problem.needs.size {
    if not bundled.has(at) { takers.push([at]) }
  }

  // The first matching decides who gets a seat, and the second keeps those where they were.
  takers.sort_by(taker => (-taker.size, previous[taker[0]] is none))
  winners = seat(problem, takers, []).map(((taker, _)) => taker)
  var plan = List<Size?>.filled(problem.needs.size, none)
  for (taker, license) in seat(problem, winners, winners.map(taker => previous[taker[0]])) {
    for at in taker { plan[at] = license }
  }

  // Whoever has a per-person seat uses it for all that it covers, which frees their other seats.
  held = seats_by_user(problem, plan)
  for at in 0..plan.size { plan[at] = widest_seat(problem, held, at) else continue }
  plan
}

// Returns the takers that get a seat, each with its license.
fn seat(problem: Problem, takers: [Bundle], wishes: [Size?]) -> List<(Bundle, Size)> {
  seats = problem.licenses.map(license => license.seats)
  offered = narrowest_first(problem.licenses)
  options =
    takers.map(taker => offered.filter(at => can_seat(problem, problem.licenses[at], taker)))
  var places = matching.fill(seats, options, List<Size?>.filled(takers.size, none), wishes)
  swap_back(edit places, options, wishes)

  var seated = List<(Bundle, Size)>()
  for at, taker in takers { seated.push((taker, places[at] else continue)) }
  seated
}

// A chain of moves can be longer than it had to be. So a taker that lost its wish gets it back from
// one that never wished for that seat, if the two can swap.
fn swap_back(edit places: List<Size?>, options: [List<Size>], wishes: [Size?]) {
  for taker, wish in wishes {
    place = places[taker] else continue
    if wish == place or not options[taker].has(wish else continue) { continue }
    for other in 0..wishes.size {
      if places[other] == wish and wishes[other] != wish and options[other].has(place) {
        places.swap(taker, other)
        break
      }
    }
  }
}

fn can_seat(problem: Problem, license: License, taker: [Size]) -> Bool {
  (taker.size == 1 or license.basis == :per_person)
    and taker.all(at => license.can_cover(problem.needs[at]))
}

// Spending the least flexible seats first leaves the most useful ones spare.
fn narrowest_first(licenses: [License]) -> List<Size> {
  claim every at in result { at < licenses.size }

  var offered = List<Size>()
  for at, license in licenses {
    if license.seats > 0 { offered.push(at) }
  }

  offered.sorted_by(at => breadth(licenses[at]))
}

fn breadth(license: License) -> (Bool, Size, Bool) {
  (license.covers_older, license.edition, license.basis == :per_machine)
}

// The per-person licenses in which each user has a seat.
fn seats_by_user(problem: Problem, assignment: [Size?]) -> Map<Int, List<Size>> {
  var held = Map<Int, List<Size>>()
  for at, need in problem.needs {
    (some(license), some(user)) = (assignment[at], need.user) else continue
    if problem.licenses[license].basis == :per_person { held.get_or_insert(user, []).push(license) }
  }

  held
}

// The most flexible seat that a need's user holds and that can cover it.
fn widest_seat(problem: Problem, held: Map<Int, List<Size>>, at: Size) -> Size? {
  need = problem.needs[at]
  usable =
    (try held.get(try need.user)).filter(license => problem.licenses[license].can_cover(need))
  usable.max_by(license => breadth(problem.licenses[license]))
}
