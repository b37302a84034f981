// A floor of 0 would meet the claim, so these show that it's as high as it should be.
import ./examples { machines, need, people }
import ./prices { prices_for }
import ./terms { License }

fn floor_of(licenses: [License], needs: [Need]) -> Int {
  problem = Problem { licenses, needs }
  shortfall_floor(problem, 1, prices_for(problem, 1, needs.size))
}

test "with nothing bought, every need goes without" {
  expect floor_of([], [need(), need(user: 1)]) == 2
  expect floor_of([], []) == 0
}

test "a per-person seat counts for one user's needs, and never for a shared computer's" {
  needs = [need(user: 1), need(user: 1), need(user: 2), need(user: 2), need(user: 2), need()]
  expect floor_of([people(1)], needs) == 3
  expect floor_of([people(1), machines(2)], needs) == 1
  expect floor_of([people(9)], needs) == 1
}

test "the floor counts what a pin costs" {
  licenses = [machines(1, edition: 1, covers_older: true), machines(1)]
  expect floor_of(licenses, [need(), need(edition: 1)]) == 0
  expect floor_of(licenses, [need(pin: 0), need(edition: 1)]) == 1
}

test "a need that shares a pinned seat doesn't lower the floor" {
  licenses = [people(1), people(1, edition: 1, covers_older: true)]
  needs = [
    need(user: 1),
    need(user: 1, pin: 0),
    need(edition: 1, user: 1),
    need(edition: 1, user: 2),
  ]
  expect floor_of(licenses, needs) == 1
}

test "another program's seats and needs make no difference" {
  licenses = [machines(1), License { ..machines(5), program: 2 }]
  expect floor_of(licenses, [need(), need(), Need { ..need(edition: 1), program: 2 }]) == 1
}
