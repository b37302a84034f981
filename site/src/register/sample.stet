// The made-up office that a first visit shows.
import time
import ../engine/terms { Basis }
import ./records {
  Computer, ComputerId, Edition, EditionId, Installation, InstallationId, Person, PersonId, Program,
  ProgramId, Purchase, PurchaseId, Records, Seats, Software,
}
import ./register { Register }

pub fn sample_register() -> Register {
  var office = Sample {}
  office.add_staff()
  office.add_draftline()
  office.add_quill()
  office.add_smaller_programs()
  Register(office.records) catch _ { panic("the sample is valid") }
}

// An edition is added to the latest program, and a purchase to the latest edition.
type Sample {
  records: Records = Records { is_sample: true },
  latest: Software = Software { program: ProgramId(0), edition: EditionId(0) },
}

fn Sample.add_staff(edit self) {
  @person("Amara Okafor", "Design", "DESK-01 LAP-01")
  @person("Ben Lindqvist", "Design", "DESK-02 LAP-02")
  @person("Carla Mendes", "Design", "DESK-03")
  @person("Dev Raman", "Engineering", "DESK-04 LAP-03")
  @person("Elif Kaya", "Engineering", "DESK-05")
  @person("Finn Gallagher", "Engineering", "DESK-06")
  @person("Grace Liu", "Finance", "DESK-07")
  @person("Hugo Martin", "Finance", "DESK-08")
  @person("Inês Duarte", "Sales", "LAP-04")
  @person("Jonas Weber", "Sales", "LAP-05")
  @person("Keiko Sato", "Management", "DESK-09 LAP-06")
  @person("Leo Novak", "Engineering", "LAP-07")
  @computers("RECEPTION PRINT-ROOM BOARDROOM", none)
}

fn Sample.add_draftline(edit self) {
  @program("Draftline CAD")
  @edition("2022", "PRINT-ROOM DESK-03 DESK-06 BOARDROOM")
  @purchase("Boxed copy", 1, :per_machine, "2022-03-14")
  @edition("2024", "DESK-01 DESK-02 DESK-04")
  @purchase("Studio pack", 4, :per_machine, "2024-05-02", covers_older: true)
  @edition("2026", "DESK-04 LAP-03 DESK-05 DESK-06 LAP-07")
  @purchase("Workstation pair", 2, :per_machine, "2026-02-09")
  @purchase("Lead engineer seat", 1, :per_person, "2026-04-20", covers_older: true)
}

fn Sample.add_quill(edit self) {
  @program("Quill Office")
  @edition("2019", "RECEPTION PRINT-ROOM BOARDROOM DESK-07 DESK-08")
  @purchase("Came with the PCs", 3, :per_machine, "2019-11-04")
  @pin_to_latest_purchase("RECEPTION")
  @edition("2021", "DESK-03 DESK-04 LAP-03 DESK-05 DESK-06 LAP-05 LAP-07")
  @purchase("Volume order", 8, :per_machine, "2022-01-17", covers_older: true)
  @edition("2024", "DESK-01 LAP-01 DESK-02 LAP-02 DESK-09 LAP-06 LAP-04")
  @purchase("Business plan", 5, :per_person, "2025-01-06", covers_older: true)
}

fn Sample.add_smaller_programs(edit self) {
  @program("Pixelwright")
  @edition("Standard", "LAP-04 PRINT-ROOM")
  @edition("Pro", "DESK-01 LAP-01 DESK-02 LAP-02 DESK-03")
  @purchase("Design team plan", 5, :per_person, "2025-09-01", covers_older: true)

  @program("Folio PDF")
  @edition("8", "DESK-09")
  @purchase("Folio three-pack", 3, :per_machine, "2021-06-21")
  @edition("9", "DESK-07 DESK-08 LAP-04 LAP-05 RECEPTION")
  @purchase("Folio upgrade", 3, :per_machine, "2025-03-10")

  @program("Ledgerly")
  @edition("11", "DESK-09")
  @edition("12", "DESK-07 DESK-08")
  @purchase("Accounts bundle", 3, :per_machine, "2026-07-01", covers_older: true)
}

fn Sample.person(edit self, name: Str, team: Str, computers: Str) {
  id = PersonId(@records.new_id())
  @records.people[id] = Person { name, team }
  @computers(computers, id)
}

fn Sample.computers(edit self, names: Str, user: PersonId?) {
  for name in names.split(' ') {
    @records.computers[ComputerId(@records.new_id())] = Computer { name, user }
  }
}

fn Sample.program(edit self, name: Str) {
  @latest.program = ProgramId(@records.new_id())
  @records.programs[@latest.program] = Program { name, editions: [] }
}

fn Sample.edition(edit self, name: Str, installed_on: Str) {
  @latest.edition = EditionId(@records.new_id())
  @records.programs[@latest.program].editions.push(Edition { id: @latest.edition, name })
  for computer in installed_on.split(' ') {
    installation = @installation_on(computer)
    @records.installations[InstallationId(@records.new_id())] = installation
  }
}

fn Sample.purchase(
  edit self,
  name: Str,
  seats: Seats,
  basis: Basis,
  day: Str,
  covers_older: Bool = false,
) {
  purchase = Purchase {
    name,
    software: @latest,
    basis,
    seats,
    covers_older,
    bought_on: time.Date.parse(day),
  }

  @records.purchases[PurchaseId(@records.new_id())] = purchase
}

fn Sample.pin_to_latest_purchase(edit self, computer: Str) {
  pinned = @records.installed(it => it == @installation_on(computer))[0]
  @records.pins[pinned] = PurchaseId(@records.last_id)
}

fn Sample.installation_on(self, name: Str) -> Installation {
  computer = @records.computers.filter((_, it) => it.name == name).keys()[0]
  Installation { computer, software: @latest }
}
