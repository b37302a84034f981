import ./examples { machines, need, people }
import ./terms { License }

fn settled(licenses: [License], needs: [Need], wishes: [Size?]) -> Assignment? {
  problem = Problem { licenses, needs }
  if problem.bad_pin() is none { settle(problem, wishes).assignment } else { none }
}

test "a license that covers older editions is freed for the new one" {
  licenses = [machines(1, edition: 1, covers_older: true), machines(1)]
  expect settled(licenses, [need(), need(edition: 1)], [0, none]) == some([1, 0])
}

test "a pin stays, even where moving it would cover one more" {
  licenses = [machines(1, edition: 1, covers_older: true), machines(1)]
  expect settled(licenses, [need(pin: 0), need(edition: 1)], [1, 0]) == some([0, none])
}

test "a person's seat covers all their computers, and nobody else's" {
  needs = [need(user: 7), need(user: 8), need(user: 7), need()]
  expect settled([people(1)], needs, [0, 0, none, 0]) == some([0, none, 0, none])
}

test "pins are counted by person or by machine, as the license is" {
  needs = [need(user: 7, pin: 0), need(user: 7, pin: 0)]
  expect Problem { licenses: [people(1)], needs }.bad_pin() is none
  expect Problem { licenses: [machines(1)], needs }.bad_pin() == :overbooked(0)
  expect Problem { licenses: [machines(2, edition: 1)], needs }.bad_pin() == :mismatched(0)
}

test "a spare per-person seat is handed out, though nobody wished for it" {
  needs = [need(user: 7), need(user: 7), need(), need(user: 8), need(user: 9)]
  expect settled([people(2)], needs, [none, none, none, none, none]) == some([0, 0, none, 0, none])
}

test "nobody is handed a second seat for what their first covers" {
  licenses = [people(1, edition: 1, covers_older: true), people(1), machines(1)]
  needs = [need(user: 7), need(user: 8), need(edition: 1, user: 8), need(user: 9)]
  expect settled(licenses, needs, [none, none, none, none]) == some([2, 0, 0, 1])
}
