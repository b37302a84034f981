// Compares updates with a slow model of README.md's rules, which knows everything by name. The
// offices are tiny and full of pins, so that the rules often meet.
import json
import random { Rng }
import ./drawn_offices { draw_lines, draw_register }
import ./inventory { Line }
import ./records { InstallationId, Records }
import ./register { read_backup }
import ./update { Update, missing_computers }
import ./update_pins { Reason, pins_ended_by }

data Install { computer: Text, program: Text, edition: Text }

// A shared computer's user is blank.
data Office { users: Map<Text, Text>, people: Set<Text>, installs: Set<Install> }

fn install_of(records: Records, id: InstallationId) -> Install {
  installation = records.installations[id]
  Install {
    computer: records.computers[installation.computer].name.lower_ascii(),
    program: records.programs[installation.software.program].name.lower_ascii(),
    edition: records.edition_name(installation.software),
  }
}

fn office_of(records: Records) -> Office {
  Office {
    users: Map.of(
      records.computers.values(),
      it => (it.name.lower_ascii(), records.person_name(it.user).lower_ascii()),
    ),
    people: Set.of(records.people.map((_, it) => it.name.lower_ascii())),
    installs: Set.of(records.installations.keys().map(id => install_of(records, id))),
  }
}

fn Office.updated(self, lines: [Line], ticked: [Text]) -> Office {
  var after = copy self
  for computer in ticked {
    after.users.swap_remove(computer)
    after.installs.retain(it => it.computer != computer)
  }

  for computer in Set.of(lines.map(line => line.computer)) {
    own = lines.filter(line => line.computer == computer)
    named = Set.of(own.map(line => line.user).filter(user => user is not "" | "admin" | "shared"))
    if named.keys() is [only] {
      after.users[computer] = only
      after.people.add(only)
    } else if named.size > 1 or own.any(line => line.user == "shared") or not @users.has(computer) {
      after.users[computer] = ""
    }

    after.installs.retain(
      it => it.computer != computer or lines.all(line => line.program != it.program)
    )
    for line in own.filter(it => it.program != "") {
      after.installs.add(Install { computer, program: line.program, edition: line.edition })
    }
  }

  after
}

// What an installation has become, if it's still there.
fn successor(was: Install, before: Office, after: Office) -> Install? {
  if after.installs.has(was) { return was }
  beside = (before.installs.keys() + after.installs.keys()).filter(
    it => it.computer == was.computer and it.program == was.program
  )
  gone = beside.filter(it => not after.installs.has(it))
  come = beside.filter(it => not before.installs.has(it))
  if gone.size == 1 and come.size == 1 { come[0] } else { none }
}

fn ended_by_model(records: Records, after: Office) -> Map<InstallationId, Reason> {
  before = office_of(records)
  var ended = Map<InstallationId, Reason>()
  for purchase, bought in records.purchases {
    newest = records.edition_name(bought.software)
    var kept = Map<InstallationId, Text>()
    for id, _ in records.pins.filter((_, pin) => pin == purchase) {
      match successor(install_of(records, id), before, after) {
        none => ended[id] = :installation_goes
        some(now) if now.edition > newest or (now.edition < newest and not bought.covers_older) =>
          ended[id] = :edition_not_covered
        some(now) if bought.basis == :per_person and after.users[now.computer] == "" =>
          ended[id] = :computer_shared
        some(now) => kept[id] = now.computer
      }
    }

    holders = Set.of(kept.map((_, computer) => after.users[computer]))
    if bought.basis == :per_machine or holders.size <= bought.seats { continue }
    for id, computer in kept {
      if after.users[computer] != before.users[computer] {
        ended[id] = :too_few_seats(holders.size)
      }
    }
  }

  ended
}

fn respelled(edit dice: Rng, lines: [Line]) -> List<Line> {
  var written = lines.map(line => if dice.below(2) == 0 {
    line
  } else {
    Line {
      ..line,
      computer: line.computer.upper_ascii(),
      user: line.user.upper_ascii(),
      program: line.program.upper_ascii(),
    }
  })

  dice.shuffle(edit written)
  written
}

// Returns why pins ended.
fn check_an_update(edit dice: Rng) -> List<Reason> {
  register = draw_register(edit dice)
  before = register.records
  count = dice.below(8)
  lines = draw_lines(edit dice, count, "k1,k2,k3,k4,k5,k6", "ann,bo,cy,di,shared,admin,")
  missing = before.computers.filter((_, it) => lines.all(line => line.computer != it.name))
  ticked = missing.filter((_, _) => dice.below(4) == 0)
  expected = office_of(before).updated(lines, ticked.map((_, it) => it.name))

  var update = Update { lines: respelled(edit dice, lines), ticked: Set.of(ticked.keys()) }
  expect missing_computers(update.lines, before) == missing.keys()
  ended = pins_ended_by(update, register)
  expect Map.of_pairs(ended.map((id, pin) => (id, pin.reason))) == ended_by_model(before, expected)
  if not ended.is_empty() { expect register.after(:update(update)) fails _ }

  for id, pin in ended { update.released[id] = pin.purchase }
  updated = register.after(:update(update))
  after = updated.records
  expect office_of(after) == expected
  expect after.pins == before.pins.filter((id, _) => not ended.has(id))
  expect after.purchases == before.purchases and after.views == before.views
  expect after.programs == register.after(:add_inventory(update.lines)).records.programs
  for id, _ in before.installations {
    now: Install? = if after.installations.has(id) { install_of(after, id) } else { none }
    expect now == successor(install_of(before, id), office_of(before), expected)
  }

  again = Update { lines: respelled(edit dice, lines) }
  expect pins_ended_by(again, updated).is_empty() and updated.after(:update(again)) == updated
  expect read_backup(json.encode(updated))?.records == after
  ended.map((_, pin) => pin.reason)
}

test "an update does what the model does, and a second from the same lines does nothing" (
  seed: u64,
) {
  var dice = random.new(seed)
  for _ in 0..5 { _ = check_an_update(edit dice) }
}

test "the drawn updates end pins for every reason" {
  var dice = random.new(1), seen = Set<Reason>()
  for _ in 0..100 { seen.extend(check_an_update(edit dice)) }
  expect seen.has_all(Set.of([
    Reason.installation_goes,
    :edition_not_covered,
    :computer_shared,
    :too_few_seats(2),
  ]))
}
