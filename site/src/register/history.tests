// Long runs of every kind of change to the sample office, which has several programs.
import json
import random { Rng }
import ../engine/model { least_shortfall }
import ../engine/terms { Problem }
import ./changes { Change, Departure, Fate }
import ./inventory { Line }
import ./problem { problem_of }
import ./records {
  Computer, InstallationId, Person, Program, ProgramId, Purchase, PurchaseId, Records,
}
import ./register { Register, read_register }
import ./replacement { replacing }
import ./sample { sample_register }
import ./standing { standings }
import ./update { Update }
import ./update_pins { pins_ended_by }

fn pick<T: Copy + Owned>(edit dice: Rng, choices: [T]) -> T? {
  if choices.is_empty() { none } else { choices[dice.below(choices.size)] }
}

fn draw_change(edit dice: Rng, register: Register, name: Str) -> Change? {
  records = register.records
  program = try pick(edit dice, records.programs.keys())
  software = try pick(edit dice, records.newest_first(program))
  person = try pick(edit dice, records.people.keys())
  heir = try pick(edit dice, records.people.keys())
  computer = try pick(edit dice, records.computers.keys())
  purchase = pick(edit dice, records.purchases_of(program))
  installation = pick(edit dice, records.installed(it => it.software.program == program))
  terms = Purchase {
    name,
    software,
    basis: if dice.below(2) == 0 { :per_person } else { :per_machine },
    seats: 1 + dice.below(3),
    covers_older: dice.below(2) == 0,
  }

  match dice.below(28) {
    0..=2 => :install(software, [computer])
    3 => :uninstall(try installation)
    4 | 5 => :change_edition(try installation, software.edition)
    6..=9 => :pin(try installation, try purchase)
    10 => :unpin(try pick(edit dice, records.pins.keys()))
    11 => :save_purchase(none, terms)
    12 | 13 => :save_purchase(try pick(edit dice, records.purchases.keys()), terms)
    14 => :remove_purchase(try purchase)
    15 | 16 => :save_computer(computer, Computer { name, user: person })
    17 => :save_computer(computer, Computer { name })
    18 => :remove_computer(computer)
    19 => :save_person(person, Person { name })
    20 => :save_program(program, Program {
      name,
      editions: records.programs[program].editions.reversed(),
    })
    21 => :remove_program(program)
    22 => :add_inventory([
      Line {
        computer: name,
        user: records.people[person].name,
        program: records.programs[program].name,
        edition: records.edition_name(software),
      },
    ])
    23 | 24 => {
      line = Line {
        computer: records.computers[computer].name,
        user: records.people[person].name,
        program: records.programs[program].name,
        edition: records.edition_name(software),
      }

      var update = Update {
        lines: [line],
        ticked: Set.of([try pick(edit dice, records.computers.keys())]),
      }

      for id, pin in pins_ended_by(update, register) { update.released[id] = pin.purchase }
      :update(update)
    }
    25 | 26 => replacing(
      computer,
      try pick(edit dice, records.computers.keys().filter(id => id != computer)),
    )
    else => {
      fates = Map.of(
        records.computers_of(person),
        id => (id, [Fate.wiped, Fate.shared, Fate.handed_to(heir)][dice.below(3)]),
      )
      :depart(Departure { person, fates })
    }
  }
}

fn least_for(records: Records, program: ProgramId) -> Int {
  all = problem_of(records)
  least_shortfall(Problem { ..all, needs: all.needs.filter(need => need.program == Int(program)) })
}

fn covering(register: Register) -> Map<InstallationId, PurchaseId?> {
  coverage = register.coverage()
  Map.of(register.records.installations.keys(), id => (id, coverage.purchase_for(id)))
}

test "after any changes, each program's shortfall is the least, and a reload moves nothing" (
  seed: u64,
) {
  set_time_limit(120s)
  var dice = random.new(seed), register = sample_register(), accepted = 0
  for step in 0..30 {
    change = draw_change(edit dice, register, "New {step}") else continue
    register = register.after(change) catch refusal {
      // A drawn departure may hand a computer to the very person who's leaving.
      expect refusal is :pin_would_break(_) | :overbooked(_, _, _) | :installed_twice(_)
        or (change is :depart(left) and left.fates.values().has(:handed_to(left.person)))
        or (change is :replace_computer(_) and refusal is :pins_disagree(_, _))
      continue
    }

    accepted += 1
    coverage = register.coverage()
    expect coverage.doubts().is_empty()
    for standing in standings(coverage) {
      expect standing.uncovered == least_for(register.records, standing.program)
    }

    expect read_register(json.encode(register)).map(it => covering(it)) == covering(register)
  }

  expect accepted > 0
}
