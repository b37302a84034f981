// Long runs of every kind of change, to the sample office and to generated ones.
import json
import random { Rng }
import ../engine/examples { crowded_office, tangled_office }
import ../engine/model { least_shortfall }
import ../engine/terms { Problem }
import ./answers { covering }
import ./changes { Change, Departure, Fate }
import ./edits { agreed, replacing }
import ./inventory { Line }
import ./office { add_computer_with, add_person }
import ./problem { problem_of }
import ./records {
  Computer, ComputerId, Edition, EditionId, InstallationId, Person, PersonId, Program, ProgramId,
  Purchase, PurchaseId, Records, Seats, Software,
}
import ./register { Register, read_register }
import ./sample { sample_register }
import ./standing { standings }
import ./update { Update }
import ./update_pins { pins_ended_by }

fn pick<T: Copy + Owned>(edit dice: Rng, choices: [T]) -> T? {
  if choices.is_empty() { none } else { choices[dice.below(choices.size)] }
}

fn draw_change(edit dice: Rng, register: Register, name: Str) -> Change? {
  records = register.records
  program = try pick(edit dice, records.programs.keys())
  software = try pick(edit dice, records.newest_first(program))
  person = try pick(edit dice, records.people.keys())
  heir = try pick(edit dice, records.people.keys())
  computer = try pick(edit dice, records.computers.keys())
  purchase = pick(edit dice, records.purchases_of(program))
  installation = pick(edit dice, records.installed(it => it.software.program == program))
  terms = Purchase {
    name,
    software,
    basis: if dice.below(2) == 0 { :per_person } else { :per_machine },
    seats: 1 + dice.below(3),
    covers_older: dice.below(2) == 0,
  }

  match dice.below(30) {
    0..=2 => :install(software, [computer])
    3 => :uninstall(try installation)
    4 | 5 => :change_edition(try installation, software.edition)
    6..=9 => :pin(try installation, try purchase)
    10 => :unpin(try pick(edit dice, records.pins.keys()))
    11 => :save_purchase(none, terms)
    12 | 13 => :save_purchase(try pick(edit dice, records.purchases.keys()), terms)
    14 => :remove_purchase(try purchase)
    15 | 16 => :save_computer(computer, Computer { name, user: person })
    17 => :save_computer(computer, Computer { name })
    18 => :remove_computer(computer)
    19 => :save_person(person, Person { name })
    20 => :save_program(program, Program {
      name,
      editions: records.programs[program].editions.reversed(),
    })
    21 => :remove_program(program)
    22 => :add_inventory([
      Line {
        computer: name,
        user: records.people[person].name,
        program: records.programs[program].name,
        edition: records.edition_name(software),
      },
    ])
    23 | 24 => {
      var lines = List<Line>()
      for _ in 0..1 + dice.below(4) {
        lines.push(Line {
          computer: records.computers[try pick(edit dice, records.computers.keys())].name,
          user: records.person_name(pick(edit dice, records.people.keys())),
          program: records.programs[program].name,
          edition: records.edition_name(try pick(edit dice, records.newest_first(program))),
        })
      }

      ticked = try pick(edit dice, records.computers.keys())
      agreed(Update { lines, ticked: Set.of([ticked]) }, register)
    }
    25 | 26 => replacing(
      computer,
      try pick(edit dice, records.computers.keys().filter(id => id != computer)),
    )
    27 => agreed(swapping(records, [computer], name), register)
    28 => agreed(swapping(records, records.computers_of(person), name), register)
    else => {
      fates = Map.of(
        records.computers_of(person),
        id => (id, [Fate.wiped, Fate.shared, Fate.handed_to(heir)][dice.below(3)]),
      )
      :depart(Departure { person, fates })
    }
  }
}

// A scan of the whole office, in which some computers have been swapped for ones just like them.
fn swapping(records: Records, swapped: [ComputerId], name: Str) -> Update {
  lines = records.installations.values().map(it => {
    computer = records.computers[it.computer]
    Line {
      computer: if swapped.has(it.computer) { "{computer.name} {name}" } else { computer.name },
      user: records.person_name(computer.user),
      program: records.programs[it.software.program].name,
      edition: records.edition_name(it.software),
    }
  })

  Update { lines, ticked: Set.of(swapped) }
}

// One of the engine's example offices, with a computer for each installation.
pub fn register_of(example: Problem) -> Register {
  var records = Records {}, users = Map<Int, PersonId>()
  program = ProgramId(records.new_id())
  used = example.needs.map(it => it.edition) + example.licenses.map(it => it.edition)
  count = 1 + (used.max() else 0)
  editions = List.filled_by(count, at => Edition { id: EditionId(at), name: "{at}" })
  records.programs[program] = Program { name: "Draw", editions }
  for at, license in example.licenses {
    records.purchases[PurchaseId(records.new_id())] = Purchase {
      name: "Order {at}",
      software: Software { program, edition: EditionId(license.edition) },
      basis: license.basis,
      seats: license.seats,
      covers_older: license.covers_older,
    }
  }

  for at, need in example.needs {
    user = need.user.map(it => users.get_or_insert_by(it, () => add_person(edit records)))
    add_computer_with(edit records, Software { program, edition: EditionId(need.edition) }, user)
    records.pins[records.installations.key_at(at)] =
      records.purchases.key_at(need.pin else continue)
  }

  Register(records)
}

fn least_for(records: Records, program: ProgramId) -> Int {
  all = problem_of(records)
  least_shortfall(Problem { ..all, needs: all.needs.filter(need => need.program == Int(program)) })
}

// Draws changes one after another, and checks each that's accepted.
pub fn check_a_run(seed: u64, start: Register, steps: Int, check: fn(Register, Change, Register)) {
  var dice = random.new(seed), register = copy start
  for step in 0..steps {
    change = draw_change(edit dice, register, "New {step}") else continue
    after = register.after(change) catch refusal {
      // A drawn departure may hand a computer to the very person who's leaving.
      expect refusal is :pin_would_break(_) | :overbooked(_, _, _) | :installed_twice(_)
        or (change is :depart(left) and left.fates.values().has(:handed_to(left.person)))
        or (change is :replace_computer(_) and refusal is :pins_disagree(_, _))
      continue
    }

    check(register, change, after)
    register = after
  }
}

fn expect_the_least(register: Register) {
  coverage = register.coverage()
  expect coverage.doubts().is_empty()
  for standing in standings(coverage) {
    expect standing.uncovered == least_for(register.records, standing.program)
  }
}

fn expect_the_same_after_a_reload(register: Register) {
  expect read_register(json.encode(register)).map(it => covering(it)) == covering(register)
}

test "after any changes, each program's shortfall is the least, and a reload moves nothing" (
  seed: u64,
) {
  set_time_limit(120s)
  var accepted = 0
  check_a_run(seed, sample_register(), 30, (_, _, after) => {
    accepted += 1
    expect_the_least(after)
    expect_the_same_after_a_reload(after)
  })

  expect accepted > 0
}

test "so it is in small offices with many overlapping purchases" (seed: u64) {
  set_time_limit(120s)
  check_a_run(seed +% 1, register_of(tangled_office(seed)), 12, (_, _, after) => {
    expect_the_least(after)
    expect_the_same_after_a_reload(after)
  })
}

// The second swap leaves even the order of the installations as it was.
test "and when anyone's computers are swapped, and then swapped again" (seed: u64) {
  set_time_limit(120s)
  var register = register_of(tangled_office(seed))
  for person in register.records.people.keys() {
    for name in ["second", "third"] {
      swap = swapping(register.records, register.records.computers_of(person), name)
      register = register.after(agreed(swap, register))
      expect_the_least(register)
      expect_the_same_after_a_reload(register)
    }
  }
}

// These are the offices in which planner.tests has the search fall short.
test "a reload moves nothing even where a search was cut short" {
  set_time_limit(5m)
  seed = each(36, 43, 53)
  start = register_of(crowded_office(u64(seed), 200))
  check_a_run(u64(seed), start, 8, (_, _, after) => expect_the_same_after_a_reload(after))
}
