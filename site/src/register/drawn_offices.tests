// Generated offices, as registers.
import random { Rng }
import ../engine/terms { Problem }
import ./inventory { Line }
import ./office { add_computer_with, add_person }
import ./records {
  Edition, EditionId, PersonId, Program, ProgramId, Purchase, PurchaseId, Records, SavedView,
  Software,
}
import ./register { Register }

// One of the engine's example offices, with a computer for each installation.
pub fn register_of(example: Problem) -> Register {
  var records = Records {}, users = Map<Int, PersonId>()
  program = ProgramId(records.new_id())
  used = example.needs.map(it => it.edition) + example.licenses.map(it => it.edition)
  count = 1 + (used.max() else 0)
  editions = List.filled_by(count, at => Edition { id: EditionId(at), name: "{at}" })
  records.programs[program] = Program { name: "Draw", editions }
  for at, license in example.licenses {
    records.purchases[PurchaseId(records.new_id())] = Purchase {
      name: "Order {at}",
      software: Software { program, edition: EditionId(license.edition) },
      basis: license.basis,
      seats: license.seats,
      covers_older: license.covers_older,
    }
  }

  for at, need in example.needs {
    user = need.user.map(it => users.get_or_insert_by(it, () => add_person(edit records)))
    add_computer_with(edit records, Software { program, edition: EditionId(need.edition) }, user)
    records.pins[records.installations.key_at(at)] =
      records.purchases.key_at(need.pin else continue)
  }

  Register(records)
}

// A tiny office that's full of pins, with two purchases of each program.
pub fn draw_register(edit dice: Rng) -> Register {
  var register = Register(Records { views: [SavedView { name: "Mine", search: "k1" }] })
  for line in draw_lines(edit dice, 10, "k1,k2,k3,k4,k5", "ann,ann,ann,bo,") {
    register = register.after(:add_inventory([line]))
  }

  for program in register.records.programs.keys() {
    editions = register.records.newest_first(program)
    for name in ["A", "B"] {
      register = register.after(:save_purchase(none, Purchase {
        name,
        software: editions[min(dice.below(3) / 2, editions.size - 1)],
        basis: if dice.below(3) == 0 { :per_machine } else { :per_person },
        seats: 1 + dice.below(3) / 2,
        covers_older: dice.below(4) > 0,
      }))
    }

    for id in register.records.installed(it => it.software.program == program) {
      purchase = register.records.purchases_of(program)[dice.below(4) / 3]
      register = register.after(:pin(id, purchase)) catch _ { continue }
    }
  }

  register
}

// `computers` and `users` have the names to choose from, separated by commas.
pub fn draw_lines(edit dice: Rng, count: Size, computers: Str, users: Str) -> List<Line> {
  List.filled_by(count, _ => {
    program = one_of(edit dice, "draw,draw,write,")
    Line {
      computer: one_of(edit dice, computers),
      user: one_of(edit dice, users),
      program,
      edition: if program == "" { "" } else { one_of(edit dice, "2016,2020,2024") },
    }
  })
}

fn one_of(edit dice: Rng, choices: Str) -> Text {
  all = choices.split(',').list()
  all[dice.below(all.size)]
}
