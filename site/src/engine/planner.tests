import random
import ./examples {
  crowded_office, large_office, machines, need, people, tangled_office, tiny_office,
}
import ./floor { shortfall_floor }
import ./model { least_shortfall }
import ./prices { prices_for }
import ./settle { settle }
import ./terms { License, Need }

fn planned(
  licenses: [License],
  needs: [Need],
  previous: [Size?] = [],
  effort: Int = 20_000,
) -> (Assignment, Int) {
  problem = Problem { licenses, needs }
  if problem.bad_pin() is not none { panic("the test's pins have to fit") }
  var assignment: Assignment = previous + List<Size?>.filled(needs.size - previous.size, none)
  outcome = replan(problem, 1, edit assignment, needs.map(_ => Touch.untouched), effort)
  plan = settle(problem, assignment).assignment
  short = uncovered(plan)
  if outcome is :tried_all(least) { return (plan, short - least) }
  (plan, short - shortfall_floor(problem, 1, prices_for(problem, 1, short)))
}

test "a per-person seat goes to whoever has the most computers" {
  needs = [need(user: 1), need(user: 2), need(user: 2)]
  expect planned([people(1), machines(1)], needs, previous: [0, 1]).0 == [1, 0, 0]
}

test "a per-person seat is passed up when only it can cover someone else" {
  licenses = [people(1, edition: 1, covers_older: true), machines(2)]
  expect planned(licenses, [need(user: 1), need(user: 1), need(edition: 1, user: 2)]).0 == [1, 1, 0]
}

test "a person moves to a per-person seat to make room for a shared computer" {
  expect planned([machines(1), people(1)], [need(user: 1), need()], previous: [0]).0 == [1, 0]
}

test "the flexible seat is the one that's left spare" {
  expect planned([machines(1, edition: 1, covers_older: true), machines(1)], [need()]).0 == [1]
}

test "one per-person seat takes the place of two per-machine ones" {
  expect planned([machines(2), people(1)], [need(user: 1), need(user: 1)], previous: [0, 0]).0
    == [1, 1]
}

test "making room moves nobody who could have stayed" {
  licenses = [machines(1), machines(1, edition: 1, covers_older: true), people(1, edition: 1)]
  expect planned(licenses, [need(), need(edition: 1, user: 1), need()], previous: [0, 1]).0
    == [0, 2, 1]
}

test "a newcomer doesn't take the seat of someone who has one" {
  expect planned([machines(1)], [need(), need()], previous: [none, 0]).0 == [none, 0]
}

test "someone whose seat has gone to a pin doesn't take another's" {
  needs = [need(), need(), need(pin: 0)]
  expect planned([machines(1), machines(1)], needs, previous: [0, 1]).0 == [none, 1, 0]
}

test "handing out a freed seat doesn't cost a colleague theirs" {
  needs = [0, 1, 1, 2, 2, 3, 3].map(user => need(user: user))
  expect planned([people(2)], needs, previous: [none, none, none, none, none, 0, 0]).0
    == [none, 0, 0, none, none, 0, 0]
}

test "handing out a spare seat doesn't make two colleagues trade places" {
  needs = [1, 1, 2, 2, 3, 3].map(user => need(user: user))
  expect planned([people(2), machines(4)], needs, previous: [1, 1, 1, 1, 0, 0]).0
    == [0, 0, 1, 1, 0, 0]
}

test "a pinned per-person seat covers its holder's other computers" {
  expect planned([machines(1), people(1)], [need(user: 1), need(user: 1, pin: 1)], previous: [0]).0
    == [1, 1]
}

test "nothing moves between two seats that pins give to one person" {
  needs = [need(user: 1, pin: 0), need(user: 1, pin: 1), need(user: 1), need(user: 1)]
  expect planned([people(1), people(1)], needs, previous: [0, 1, 0, 1]).0 == [0, 1, 0, 1]
}

test "a seat that can be freed is freed at once, and not at some later edit" {
  licenses = [machines(1, 1), people(1, 1, covers_older: true), machines(2, 1, covers_older: true)]
  needs = [need(0, 1), need(1, 1), need(1, 1), need(0, 2), need(0, 0), need(0, 2), need(0, 0)]
  expect planned(licenses, needs, previous: [0, 1, 2, 1]).0 == [1, 1, 1, 2, none, 2, none]
}

// The model is written from SPEC.md alone, and shares nothing with the planner.
fn is_lawful(licenses: [License], needs: [Need], chosen: [Size?]) -> Bool {
  var used = List.filled(licenses.size, Set<Int>())
  for at, choice in chosen {
    wanted = needs[at]
    if wanted.pin is not none and wanted.pin != choice { return false }
    index = choice else continue
    license = licenses[index]
    oldest = if license.covers_older { 0 } else { license.edition }
    if not oldest <= wanted.edition <= license.edition { return false }
    used[index].add(if license.basis == :per_person { wanted.user else return false } else { at })
    if used[index].size > license.seats { return false }
  }

  true
}

fn least_uncovered(licenses: [License], needs: [Need], chosen: [Size?]) -> Int {
  if not is_lawful(licenses, needs, chosen) { return needs.size + 1 }
  if chosen.size == needs.size { return chosen.count(choice => choice is none) }
  var least = least_uncovered(licenses, needs, chosen + [none])
  for at in 0..licenses.size {
    least = min(least, least_uncovered(licenses, needs, chosen + [some(Size(at))]))
  }

  least
}

test "the shortfall is the least of any assignment, from any start" (seed: u64) {
  Problem { licenses, needs } = tiny_office(seed)
  var dice = random.new(seed)
  previous = List<Size?>.filled_by(dice.below(needs.size + 1), _ => dice.below(licenses.size))
  least = least_uncovered(licenses, needs, [])

  (plan, doubt) = planned(licenses, needs, previous)
  expect is_lawful(licenses, needs, plan)
  expect (uncovered(plan), doubt) == (least, 0)
  expect planned(licenses, needs, previous: plan).0 == plan

  // A search that's cut short says by how much it may have missed.
  (hasty, hasty_doubt) = planned(licenses, needs, previous, effort: 1)
  expect uncovered(hasty) - hasty_doubt <= least <= uncovered(hasty)
}

fn any_lawful_assignment(seed: u64, licenses: [License], needs: [Need]) -> Assignment {
  var dice = random.new(seed), chosen: Assignment = needs.map(wanted => wanted.pin)
  for _ in 0..4 * needs.size {
    at = dice.below(needs.size)
    was = replace(edit chosen[at], dice.below(licenses.size))
    if not is_lawful(licenses, needs, chosen) { chosen[at] = was }
  }

  chosen
}

fn seats_in_use(licenses: [License], needs: [Need], chosen: [Size?]) -> Int {
  var seats = Set<(Size, Int?)>()
  for at, choice in chosen {
    index = choice else continue
    seats.add((index, if licenses[index].basis == :per_person { needs[at].user } else { at }))
  }

  seats.size
}

// Every other plan that leaves some of the people and shared computers as they were.
fn with_fewer_moves(needs: [Need], previous: [Size?], plan: Assignment) -> List<Assignment> {
  var moved = Map<Int, List<Size>>(), plans: List<Assignment> = [plan]
  for at, wanted in needs {
    if plan[at] != previous[at] { moved.get_or_insert(wanted.user else (-1 - at), []).push(at) }
  }

  for _, own in moved {
    var more = copy plans
    for edit other in more {
      for at in own { other[at] = previous[at] }
    }

    plans.append(more)
  }

  plans[1..]
}

test "coverage is only taken away to cover more, and only moved for that or to free a seat" (
  seed: u64,
) {
  set_time_limit(120s)
  Problem { licenses, needs } = tangled_office(seed)
  previous = any_lawful_assignment(seed +% 1, licenses, needs)
  (plan, doubt) = planned(licenses, needs, previous)
  expect (uncovered(plan), doubt) == (least_shortfall(Problem { licenses, needs }), 0)
  expect planned(licenses, needs, previous: plan).0 == plan
  for calmer in with_fewer_moves(needs, previous, plan) {
    if not is_lawful(licenses, needs, calmer) or uncovered(calmer) > uncovered(plan) { continue }
    expect calmer.map(choice => choice is none) == plan.map(choice => choice is none)
    expect seats_in_use(licenses, needs, calmer) > seats_in_use(licenses, needs, plan)
  }
}

test "with 20 people and some pins, the shortfall is the least of any assignment" (seed: u64) {
  set_time_limit(120s)
  var office = crowded_office(seed, 20), dice = random.new(seed +% 1)
  for _ in 0..dice.below(8) {
    at = dice.below(office.needs.size)
    office.needs[at].pin = dice.below(4)
    if office.bad_pin() is not none { office.needs[at].pin = none }
  }

  least = least_shortfall(office)
  (plan, doubt) = planned(office.licenses, office.needs)
  expect (uncovered(plan), doubt) == (least, 0)
  (hasty, hasty_doubt) = planned(office.licenses, office.needs, effort: 1)
  expect uncovered(hasty) - hasty_doubt <= least <= uncovered(hasty)
}

// One user's flexible seat was once taken to cover the next user too.
test "a user's last, lone need doesn't confuse the search" {
  Problem { licenses, needs } = tiny_office(5238696579779405607)
  (plan, doubt) = planned(licenses, needs)
  expect (uncovered(plan), doubt) == (least_uncovered(licenses, needs, []), 0)
}

test "tangled offices of 30 people are solved beyond doubt" {
  Problem { licenses, needs } = large_office(u64(each(0..40)), 30)
  (plan, doubt) = planned(licenses, needs)
  expect is_lawful(licenses, needs, plan) and doubt == 0
}

// The prices once settled too slowly here, and the page said that 10 more might be covered.
test "a large office that's covered as well as it can be raises no doubt" {
  set_time_limit(120s)
  Problem { licenses, needs } = large_office(133, 300)
  (plan, doubt) = planned(licenses, needs)
  expect (uncovered(plan), doubt) == (16, 0)
}

// Before the search went by prices, 21 of these were left in doubt, by up to 17.
test "nearly all crowded offices of 200 people are solved beyond doubt" {
  set_time_limit(5m)
  seed = each(0..60)
  Problem { licenses, needs } = crowded_office(u64(seed), 200)
  (plan, doubt) = planned(licenses, needs)
  known_doubt = match seed {
    36 => 2
    43 => 6
    53 => 4
    else => 0
  }

  expect is_lawful(licenses, needs, plan) and 0 <= doubt <= known_doubt
  expect planned(licenses, needs, previous: plan).0 == plan
}

test "seats that were bought one at a time raise no needless doubt" {
  set_time_limit(120s)
  Problem { licenses, needs } = crowded_office(48, 100)
  singles = licenses.flat_map(bought => List.filled(bought.seats, License { ..bought, seats: 1 }))
  (plan, doubt) = planned(singles, needs)
  expect (uncovered(plan), doubt) == (32, 0)
}

test "how the seats are divided into purchases changes neither the shortfall nor the doubt" {
  set_time_limit(5m)
  seed = u64(each(0..30))
  Problem { licenses, needs } = crowded_office(seed, 60)
  var dice = random.new(seed), divided = List<License>()
  for bought in licenses {
    var left = bought.seats
    while left > 0 {
      seats = min(left, 1 + dice.below(3))
      divided.push(License { ..bought, seats })
      left -= seats
    }
  }

  (whole, whole_doubt) = planned(licenses, needs)
  (plan, doubt) = planned(divided, needs)
  expect (uncovered(plan), doubt) == (uncovered(whole), whole_doubt)
}
