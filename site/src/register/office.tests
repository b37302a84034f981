// A small office for tests, whose answers can be worked out by hand.
//
// Ann has Draw 2020 on her desk and Draw 2024 on her laptop, Bo has 2024, and the shared lobby
// computer has 2020. "Named" is one person's seat and "Flex" one machine's, both for 2024 or older.
// "Old" is one machine's seat for 2020. The only way to cover all four is Named for Ann, Flex for
// Bo and Old for the lobby.
import ./changes { Change }
import ./edits { importing }
import ./records {
  Computer, ComputerId, Edition, EditionId, Installation, InstallationId, Person, PersonId, Program,
  ProgramId, Purchase, PurchaseId, Records, Seats, Software,
}
import ./register { Register }

pub const draw = ProgramId(1)
pub const draw_2020 = Software { program: draw, edition: EditionId(2) }
pub const draw_2024 = Software { program: draw, edition: EditionId(1) }
pub const ann = PersonId(2)
pub const bo = PersonId(3)
pub const ann_desk = ComputerId(4)
pub const ann_laptop = ComputerId(5)
pub const bo_desk = ComputerId(6)
pub const lobby = ComputerId(7)
pub const named = PurchaseId(8)
pub const flex = PurchaseId(9)
pub const old_box = PurchaseId(10)
pub const on_ann_desk = InstallationId(11)
pub const on_ann_laptop = InstallationId(12)
pub const on_bo_desk = InstallationId(13)
pub const on_lobby = InstallationId(14)

// The first computer that's added to the small office.
pub const added = ComputerId(15)

pub fn small_office() -> Records {
  var office = Records { last_id: 14 }
  editions: List<Edition> = [
    Edition { id: draw_2020.edition, name: "2020" },
    Edition { id: draw_2024.edition, name: "2024" },
  ]
  office.programs[draw] = Program { name: "Draw", editions }
  office.people[ann] = Person { name: "Ann", team: "Design" }
  office.people[bo] = Person { name: "Bo", team: "Sales" }
  office.computers[ann_desk] = Computer { name: "Ann-desk", user: ann }
  office.computers[ann_laptop] = Computer { name: "Ann-laptop", user: ann }
  office.computers[bo_desk] = Computer { name: "Bo-desk", user: bo }
  office.computers[lobby] = Computer { name: "Lobby" }
  office.purchases[named] = Purchase {
    name: "Named",
    software: draw_2024,
    basis: :per_person,
    seats: 1,
    covers_older: true,
  }

  office.purchases[flex] = Purchase {
    name: "Flex",
    software: draw_2024,
    basis: :per_machine,
    seats: 1,
    covers_older: true,
  }

  office.purchases[old_box] = Purchase {
    name: "Old",
    software: draw_2020,
    basis: :per_machine,
    seats: 1,
  }

  office.installations[on_ann_desk] = Installation { computer: ann_desk, software: draw_2020 }
  office.installations[on_ann_laptop] = Installation { computer: ann_laptop, software: draw_2024 }
  office.installations[on_bo_desk] = Installation { computer: bo_desk, software: draw_2024 }
  office.installations[on_lobby] = Installation { computer: lobby, software: draw_2020 }
  office
}

// The small office as a register, once these changes are made.
pub fn office_after(changes: [Change]) -> Register {
  var register = Register(small_office())
  for change in changes { register = register.after(change) }
  register
}

// Gives Bo-desk a second program, and adds Bo-new, which has only the first.
pub fn importing_bo_new() -> Change { importing(["Bo-new,Bo,Draw,2024", "Bo-desk,Bo,Write,9"]) }

// Adds a program with two editions, each of which `half` new people have on two computers. It has
// `half` per-person seats for either edition, and `half` per-machine seats for each. If `half` is
// odd, the per-person seats can't be split evenly and one installation goes without, which no
// prices show.
pub fn add_split_program(edit office: Records, name: Str, half: Seats) -> ProgramId {
  program = ProgramId(office.new_id())
  editions = [1, 2].map(number => Edition { id: EditionId(number), name: "{number}" })
  office.programs[program] = Program { name, editions }
  newest = Software { program, edition: EditionId(2) }
  office.purchases[PurchaseId(office.new_id())] = Purchase {
    name: "People",
    software: newest,
    basis: :per_person,
    seats: half,
    covers_older: true,
  }

  for edition in editions {
    software = Software { program, edition: edition.id }
    office.purchases[PurchaseId(office.new_id())] = Purchase {
      name: "Machines {edition.name}",
      software,
      basis: :per_machine,
      seats: half,
    }

    for _ in 0..half {
      user = add_person(edit office)
      for _ in 0..2 { add_computer_with(edit office, software, user) }
    }
  }

  program
}

pub fn add_person(edit office: Records) -> PersonId {
  id = PersonId(office.new_id())
  office.people[id] = Person { name: "Person {Int(id)}" }
  id
}

pub fn add_computer_with(edit office: Records, software: Software, user: PersonId?) {
  computer = ComputerId(office.new_id())
  office.computers[computer] = Computer { name: "Computer {Int(computer)}", user }
  office.installations[InstallationId(office.new_id())] = Installation { computer, software }
}
