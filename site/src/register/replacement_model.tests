// Compares replacements with a slow model of README.md's rules, which knows nothing of
// installations' ids. The offices are tiny and full of pins, so that the rules often meet.
import json
import random { Rng }
import ./drawn_offices { draw_register }
import ./edits { replacing }
import ./records { ComputerId, Installation, PurchaseId, Records }
import ./register { Register, read_backup }
import ./replacement { Replacement }

type Outcome = replaced | pins_disagree | pin_on_shared | too_few_seats

// What's installed where, and the purchases that each is pinned to.
type Installed = Map<Installation, Set<PurchaseId>>

fn installed_in(records: Records, moved: fn(ComputerId) -> ComputerId) -> Installed {
  var installed = Installed()
  for id, was in records.installations {
    edit pins =
      installed.get_or_insert(Installation { ..was, computer: moved(was.computer) }, Set())
    if records.pins.get(id) is some(purchase) { pins.add(purchase) }
  }

  installed
}

// Every reason why the pins can't all be kept.
fn obstacles(records: Records, installed: Installed) -> List<Outcome> {
  var found = List<Outcome>()
  if installed.any((_, pins) => pins.size > 1) { found.push(:pins_disagree) }
  for id, purchase in records.purchases {
    if purchase.basis == :per_machine { continue }
    pinned = installed.filter((_, pins) => pins.has(id)).keys()
    users = Set.of(pinned.map(it => records.computers[it.computer].user))
    if users.has(none) { found.push(:pin_on_shared) }
    if users.size > purchase.seats { found.push(:too_few_seats) }
  }

  found
}

fn check_a_replacement(register: Register, computer: ComputerId, successor: ComputerId) -> Outcome {
  before = register.records
  expected = installed_in(before, id => if id == computer { successor } else { id })
  replaced = register.after(replacing(computer, successor)) catch refusal {
    outcome: Outcome = match refusal {
      :pins_disagree(_, _) => :pins_disagree
      :pin_would_break(_) => :pin_on_shared
      :overbooked(_, _, _) => :too_few_seats
      else => panic("only a pin stands in a replacement's way")
    }

    expect obstacles(before, expected).has(outcome)
    return outcome
  }

  after = replaced.records
  expect obstacles(before, expected).is_empty()
  expect installed_in(after, id => id) == expected and after.installations.size == expected.size
  expect Replacement { computer, successor }.twins(before).size
    == before.installations.size - expected.size
  expect after == Records {
    ..before,
    computers: before.computers.filter((id, _) => id != computer),
    installations: after.installations,
    pins: after.pins,
  }

  expect replaced.coverage().shortfall() == Register(after).coverage().shortfall()
  expect read_backup(json.encode(replaced))?.records == after
  :replaced
}

// Tries each computer with each successor.
fn check_an_office(edit dice: Rng) -> List<Outcome> {
  var register = draw_register(edit dice)

  // Otherwise few would be pinned to each program's second purchase, or not at all.
  for id in register.records.installations.keys() {
    program = register.records.installations[id].software.program
    second = register.records.purchases_of(program)[1]
    match dice.below(4) {
      0 => register = register.after(:unpin(id))
      1 => register = register.after(:pin(id, second)) catch _ { continue }
      else => {}
    }
  }

  var outcomes = List<Outcome>()
  for computer, _ in register.records.computers {
    for successor, _ in register.records.computers {
      if computer != successor {
        outcomes.push(check_a_replacement(register, computer, successor))
      }
    }
  }

  outcomes
}

test "a replacement does what the model does, and is refused only if a pin can't be kept" (
  seed: u64,
) {
  var dice = random.new(seed)
  _ = check_an_office(edit dice)
}

test "the drawn replacements end in every way" {
  var dice = random.new(1), seen = Set<Outcome>()
  for _ in 0..50 { seen.extend(check_an_office(edit dice)) }
  expect seen == Set.of(Outcome.all)
}
