import ../engine/terms { Basis }
import ./office { draw, named }
import ./records { Purchase, Seats }
import ./register { Register }

fn small_office() -> Register { Register(office.small_office()) }

fn sheet(rows: [Text]) -> Text { "Computer,User,Program,Edition\n{rows.join("\n")}" }

fn imported(register: Register, rows: [Text]) -> Register {
  register.after(:add_inventory(read_inventory(sheet(rows))))
}

// Adds a purchase called New, for this edition of Draw or older.
fn bought(register: Register, seats: Seats, basis: Basis, edition: Str) -> Register {
  records = register.records
  software = records.newest_first(draw).first_where(it => records.edition_name(it) == edition)
    else panic("Draw has that edition")
  purchase = Purchase { name: "New", software, basis, seats, covers_older: true }
  register.after(:save_purchase(none, purchase))
}

fn editions_of(register: Register, program: Str) -> List<Text> {
  register.records.programs.values()
    .filter(it => it.name == program)
    .flat_map(it => it.editions.map(edition => edition.name))
}

test "an imported old year goes first, so its seats don't cover a newer one" {
  before = imported(small_office(), ["K1,,Draw,2016", "K2,,Draw,2024"])
  after = bought(before, 2, :per_machine, "2016")
  expect (before.coverage().shortfall(), after.coverage().shortfall()) == (2, 1)
  expect editions_of(after, "Draw") == ["2016", "2020", "2024"]

  purchase = after.records.purchases.key_at(3)
  covered = after.coverage().covered_by(purchase)
  expect covered.map(id => after.records.describe(id)) == ["Draw 2016 on K1"]
  expect after.coverage().seats_spare(purchase) == 1
}

test "a year goes among the years, and a name with nothing greater goes last" {
  after =
    imported(small_office(), ["Ann-desk,,Draw,Pro", "Ann-desk,,Draw,365", "Ann-desk,,Draw,2022"])
  expect editions_of(after, "Draw") == ["2020", "2022", "2024", "365", "Pro"]
  covered = after.coverage().covered_by(named).map(id => after.records.describe(id))
  expect covered.has("Draw 2022 on Ann-desk") and after.coverage().shortfall() == 2
}

test "versions are placed group by group" {
  first = imported(small_office(), ["Lobby,,Write,9.2", "Lobby,,Write,10"])
  second = imported(first, ["Lobby,,Write,9.10", "Lobby,,Write,9"])
  expect editions_of(second, "Write") == ["9", "9.2", "9.10", "10"]
}
