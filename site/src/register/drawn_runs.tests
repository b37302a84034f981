// Draws runs of every kind of change, for tests to check.
import random { Rng }
import ./changes { Change }
import ./departure { Departure, Fate }
import ./edits { agreed, replacing }
import ./inventory { Line }
import ./records { Computer, ComputerId, Person, Program, Purchase, Records }
import ./register { Register }
import ./update { Update }

// Draws changes one after another, and checks each that's accepted.
pub fn check_a_run(seed: u64, start: Register, steps: Int, check: fn(Register, Change, Register)) {
  var dice = random.new(seed), register = copy start
  for step in 0..steps {
    change = draw_change(edit dice, register, "New {step}") else continue
    after = register.after(change) catch refusal {
      // A drawn departure may hand a computer to the very person who's leaving.
      expect refusal is :pin_would_break(_) | :overbooked(_, _, _) | :installed_twice(_)
        or (change is :depart(left) and left.fates.values().has(:handed_to(left.person)))
        or (change is :replace_computer(_) and refusal is :pins_disagree(_, _))
      continue
    }

    check(register, change, after)
    register = after
  }
}

fn draw_change(edit dice: Rng, register: Register, name: Str) -> Change? {
  records = register.records
  program = try pick(edit dice, records.programs.keys())
  software = try pick(edit dice, records.newest_first(program))
  person = try pick(edit dice, records.people.keys())
  heir = try pick(edit dice, records.people.keys())
  computer = try pick(edit dice, records.computers.keys())
  purchase = pick(edit dice, records.purchases_of(program))
  installation = pick(edit dice, records.installed(it => it.software.program == program))
  terms = Purchase {
    name,
    software,
    basis: if dice.below(2) == 0 { :per_person } else { :per_machine },
    seats: 1 + dice.below(3),
    covers_older: dice.below(2) == 0,
  }

  match dice.below(30) {
    0..=2 => :install(software, [computer])
    3 => :uninstall(try installation)
    4 | 5 => :change_edition(try installation, software.edition)
    6..=9 => :pin(try installation, try purchase)
    10 => :unpin(try pick(edit dice, records.pins.keys()))
    11 => :save_purchase(none, terms)
    12 | 13 => :save_purchase(try pick(edit dice, records.purchases.keys()), terms)
    14 => :remove_purchase(try purchase)
    15 | 16 => :save_computer(computer, Computer { name, user: person })
    17 => :save_computer(computer, Computer { name })
    18 => :remove_computer(computer)
    19 => :save_person(person, Person { name })
    20 => :save_program(program, Program {
      name,
      editions: records.programs[program].editions.reversed(),
    })
    21 => :remove_program(program)
    22 => :add_inventory([
      Line {
        computer: name,
        user: records.people[person].name,
        program: records.programs[program].name,
        edition: records.edition_name(software),
      },
    ])
    23 | 24 => {
      var lines = List<Line>()
      for _ in 0..1 + dice.below(4) {
        lines.push(Line {
          computer: records.computers[try pick(edit dice, records.computers.keys())].name,
          user: records.person_name(pick(edit dice, records.people.keys())),
          program: records.programs[program].name,
          edition: records.edition_name(try pick(edit dice, records.newest_first(program))),
        })
      }

      ticked = try pick(edit dice, records.computers.keys())
      agreed(Update { lines, ticked: Set.of([ticked]) }, register)
    }
    25 | 26 => replacing(
      computer,
      try pick(edit dice, records.computers.keys().filter(id => id != computer)),
    )
    27 => agreed(swapping(records, [computer], name), register)
    28 => agreed(swapping(records, records.computers_of(person), name), register)
    else => {
      fates = Map.of(
        records.computers_of(person),
        id => (id, [Fate.wiped, Fate.shared, Fate.handed_to(heir)][dice.below(3)]),
      )
      :depart(Departure { person, fates })
    }
  }
}

fn pick<T: Copy + Owned>(edit dice: Rng, choices: [T]) -> T? {
  if choices.is_empty() { none } else { choices[dice.below(choices.size)] }
}

// A scan of the whole office, in which some computers have been swapped for ones just like them.
pub fn swapping(records: Records, swapped: [ComputerId], name: Str) -> Update {
  lines = records.installations.values().map(it => {
    computer = records.computers[it.computer]
    Line {
      computer: if swapped.has(it.computer) { "{computer.name} {name}" } else { computer.name },
      user: records.person_name(computer.user),
      program: records.programs[it.software.program].name,
      edition: records.edition_name(it.software),
    }
  })

  Update { lines, ticked: Set.of(swapped) }
}
