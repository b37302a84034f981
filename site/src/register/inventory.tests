import json
import random
import extra/text_order
import ../engine/terms { Basis }
import ./answers { people, users }
import ./edits { importing, lines_of, sheet }
import ./office { draw, flex, named, office_after, old_box, on_ann_desk, on_lobby }
import ./records { Edition, EditionId, Person, Program, Purchase, Seats }
import ./register { Register, read_register }

fn imported(register: Register, rows: [Text]) -> Register { register.after(importing(rows)) }

// Adds a purchase called New, for this edition of Draw or older.
fn bought(register: Register, seats: Seats, basis: Basis, edition: Str) -> Register {
  records = register.records
  software = records.newest_first(draw).first_where(it => records.edition_name(it) == edition)
    else panic("Draw has that edition")
  purchase = Purchase { name: "New", software, basis, seats, covers_older: true }
  register.after(:save_purchase(none, purchase))
}

fn editions_of(register: Register, program: Str) -> List<Text> {
  register.records.programs.values()
    .filter(it => it.name == program)
    .flat_map(it => it.editions.map(edition => edition.name))
}

test "an imported old year goes first, so its seats don't cover a newer one" {
  before = imported(office_after([]), ["K1,,Draw,2016", "K2,,Draw,2024"])
  after = bought(before, 2, :per_machine, "2016")
  expect (before.coverage().shortfall(), after.coverage().shortfall()) == (2, 1)
  expect editions_of(after, "Draw") == ["2016", "2020", "2024"]

  purchase = after.records.purchases.key_at(3)
  covered = after.coverage().covered_by(purchase)
  expect covered.map(id => after.records.describe(id)) == ["Draw 2016 on K1"]
  expect after.coverage().seats_spare(purchase) == 1
}

test "a year goes among the years, and a name with nothing greater goes last" {
  after =
    imported(office_after([]), ["Ann-desk,,Draw,Pro", "Ann-desk,,Draw,365", "Ann-desk,,Draw,2022"])
  expect editions_of(after, "Draw") == ["2020", "2022", "2024", "365", "Pro"]
  covered = after.coverage().covered_by(named).map(id => after.records.describe(id))
  expect covered.has("Draw 2022 on Ann-desk") and after.coverage().shortfall() == 2
}

test "versions are placed group by group" {
  first = imported(office_after([]), ["Lobby,,Write,9.2", "Lobby,,Write,10"])
  second = imported(first, ["Lobby,,Write,9.10", "Lobby,,Write,9"])
  expect editions_of(second, "Write") == ["9", "9.2", "9.10", "10"]
}

type Recent = Int where 2015 <= it <= 2025
type Group = Int where 8 <= it <= 11
type Groups = List<Group> where 1 <= it.size <= 3

table Word    | text: Str {
  plain       | "Pro"
  with_year   | "2019 Pro"
  signed      | "+201"
  ends_in_dot | "9."
  two_dots    | "9..2"
}

type DrawnEdition = year(Recent) | version(Groups) | word(Word)

fn DrawnEdition.written(self) -> Text {
  match self {
    :year(year) => "{year}"
    :version(groups) => groups.map(group => "{group}").join(".")
    :word(word) => word.text
  }
}

// The rule for placing editions, on values that were never text.
fn place_by_model(edit listed: List<DrawnEdition>, edition: DrawnEdition) {
  if listed.has(edition) { return }
  greater = listed.find_where(other => match (other, edition) {
    (:year(theirs), :year(ours)) => theirs > ours
    (:version(theirs), :version(ours)) => theirs > ours
    else => false
  })

  listed.insert(greater else listed.size, edition)
}

test "new editions go where the model puts them, however the listed ones are ordered" (
  by_hand: List<DrawnEdition>,
  added: List<DrawnEdition>,
) {
  var expected = Set.of(by_hand).keys(), register = office_after([])
  if not expected.is_empty() {
    editions = List.filled_by(expected.size, at => Edition {
      id: EditionId(at + 1),
      name: expected[at].written(),
    })

    register = register.after(:save_program(none, Program { name: "Write", editions }))
  }

  register = imported(register, added.map(it => "Lobby,,Write,{it.written()}"))
  for edition in added.sorted_by(it => text_order.sort_key(it.written())) {
    place_by_model(edit expected, edition)
  }

  expect editions_of(register, "Write") == expected.map(it => it.written())
}

test "computers whose user is Shared can't share a per-person seat" {
  before = imported(office_after([]), [
    "K1,Shared,Draw,2024", "K2,shared,Draw,2024", "K3,SHARED,Draw,2024",
  ])
  after = bought(before, 1, :per_person, "2024")
  expect (before.coverage().shortfall(), after.coverage().shortfall()) == (3, 2)
  expect users(after).values()[4..] == ["", "", ""] and people(after) == ["Ann", "Bo"]
}

table User       | text: Str       | is_person: Bool {
  blank          | ""              | false
  shared         | "Shared"        | false
  administrator  | "Administrator" | false
  admin          | "Admin"         | false
  guest          | "Guest"         | false
  nobody         | "None"          | false
  not_applicable | "N/A"           | false
  dash           | "-"             | false
  ann            | "Ann"           | true
  bo             | "Bo"            | true
  cy             | "Cy"            | true
  guest_2        | "Guest 2"       | true
  dashes         | "--"            | true
}

table Machine | text: Str {
  first_new   | "Hot"
  second_new  | "Tab"
  lobby       | "Lobby"
  bo_desk     | "Bo-desk"
}

type Spelling = usual | upper | lower_and_spaced

data Row { machine: Machine, user: User, spelling: Spelling, has_program: Bool }

fn Row.written(self) -> Text {
  row = "{@machine.text},{@user.text},{if @has_program { "Draw,2024" } else { "," }}"
  match @spelling {
    :usual => row
    :upper => row.upper_ascii()
    :lower_and_spaced => row.lower_ascii().replace(",", " , ")
  }
}

fn office_with(hired: [User]) -> Register {
  var register = office_after([])
  for user in Set.of(hired) {
    if user is :blank | :ann | :bo { continue }
    register = register.after(:save_person(none, Person { name: user.text }))
  }

  register
}

fn User.is_someone(self, register: Register) -> Bool { @is_person or people(register).has(@text) }

test "a name that means no user imports just as a blank does" (hired: List<User>, rows: List<Row>) {
  before = office_with(hired)
  blanked =
    rows.map(row => if row.user.is_someone(before) { row } else { Row { ..row, user: :blank } })
  expect imported(before, rows.map(it => it.written())).records
    == imported(before, blanked.map(it => it.written())).records
}

test "a name is a person unless it means no user and nobody in the register has it" {
  user = each(User.all)
  before = if each(false, true) { office_with([user]) } else { office_after([]) }
  after = imported(before, ["K1,{user.text},Draw,2024"])
  expect users(after)["K1"] == if user.is_someone(before) { user.text } else { "" }
}

test "in any order, a new computer goes to its only user, or else is shared" (
  hired: List<User>,
  rows: List<Row>,
  seed: u64,
) {
  before = office_with(hired)
  var expected_users = users(before), expected_people = Set.of(people(before))
  for machine in Set.of(rows.map(row => row.machine)) {
    if expected_users.has(machine.text) { continue }
    theirs = rows.filter(row => row.machine == machine and row.user.is_someone(before))
    expected_users[machine.text] = ""
    if Set.of(theirs.map(row => row.user)).keys() is [only] {
      expected_users[machine.text] = only.text
      expected_people.add(only.text)
    }
  }

  var written = rows.map(it => it.written()), dice = random.new(seed)
  for _ in 0..3 {
    after = imported(before, written)
    expect lowered_and_sorted(users(after).map((computer, user) => "{computer}: {user}"))
      == lowered_and_sorted(expected_users.map((computer, user) => "{computer}: {user}"))
    expect lowered_and_sorted(people(after)) == lowered_and_sorted(expected_people.keys())
    dice.shuffle(edit written)
  }
}

fn lowered_and_sorted(names: [Text]) -> List<Text> {
  names.map(name => name.lower_ascii()).sorted()
}

table Piece | text: Str {
  quote     | `"`
  word      | " iMac"
  digits    | "27"
}

test "quotes anywhere after a cell's start are read as they're written" (names: List<List<Piece>>) {
  separator = each(",", "\t", ";")
  cells = names.map(pieces => "K{pieces.map(it => "{it.text}").join("")}")
  text = sheet(cells.map(it => "{it},{it},{it},{it}")).replace(",", separator)
  expect read_inventory(text)
    == cells.map(it => Line { computer: it, user: it, program: it, edition: it })
}

// The last line's computer, or else why the rows were refused.
fn reading(rows: [Text]) -> Text {
  lines = lines_of(rows) catch problem { return problem.reason }
  lines[lines.size - 1].computer
}

test "a cell that begins with a quote is read strictly, even after an inch mark" {
  (row, expected) = each(
    (`"K1, 27""",,Draw,2024`, `K1, 27"`),
    (`"K1,,Draw,2024`, "Line 3 can't be read: a quote isn't closed."),
    (`"K1" old,,Draw,2024`, "Line 3 can't be read: there's text after a cell's closing quote."),
    (`K1, "Shared",Draw,2024`, "Line 3 can't be read: an unquoted cell contains a quote."),
  )
  expect reading([each("iMac,,,", `27" iMac,,,`), row]) == expected
}

expect reading([`"K1,,Draw,2024`]) == "Line 2 can't be read: a quote isn't closed."

test "pins still hold when new editions go before and between theirs" {
  pinned = office_after([:pin(on_lobby, old_box), :pin(on_ann_desk, flex)])
  after = imported(pinned, ["Lobby,Ann,Draw,2016", "Ann-desk,Bo,Draw,2022", "Ann-desk,Cy,,"])
  expect after.records.pins == pinned.records.pins and users(after) == users(pinned)
  expect after.coverage().covered_by(old_box) == [on_lobby]
  expect after.coverage().covered_by(flex) == [on_ann_desk]
}

test "a saved register keeps its editions' order, and a person called Shared" {
  var records = office.small_office()
  records.programs[draw].editions.push(Edition { id: EditionId(3), name: "2016" })
  records.people[office.bo].name = "Shared"
  expect read_register(json.encode(Register(records)))?.records == records
}

type Column = computer | user | program | edition | notes

// One inventory as some tool writes it. Its heading has the three needed columns and any `extra`
// ones, in an order that `seed` decides.
data Export {
  extra: Set<Column>,
  seed: u64,
  spelling: Spelling,
  is_quoted: Bool,
  has_mark: Bool,
  ends_in_cr: Bool,
}

fn Export.columns(self) -> List<Column> {
  var columns = Column.all.filter(it => it is :computer | :program | :edition or @extra.has(it))
  var dice = random.new(@seed)
  dice.shuffle(edit columns)
  columns
}

// A heading, and then one line, in which two of the cells could be a heading's.
fn Export.written(self, computer: Str, separator: Str) -> Text {
  heading = @columns().map(column => match @spelling {
    :usual => "{column.name}"
    :upper => column.name.upper_ascii()
    :lower_and_spaced => " {column.name} "
  })

  cells = @columns().map(column => if column == :computer { "{computer}" } else { "{column.name}" })
  rows = [heading, cells].map(row => {
    row.map(it => if @is_quoted { "\"{it}\"" } else { it }).join(separator)
      + if @ends_in_cr { "\r\n" } else { "\n" }
  })

  "{if @has_mark { "\u{feff}" } else { "" }}{rows.join("")}"
}

test "inventories that are pasted together read as they do apart, or are refused at the join" (
  first: Export,
  other: Export,
  has_same_columns: Bool,
) {
  separator = each(",", "\t", ";")
  second = if has_same_columns {
    Export { ..other, extra: first.extra, seed: first.seed }
  } else {
    other
  }

  (one, two) = (first.written("K1", separator), second.written("K2", separator))
  together = read_inventory(one + two) catch problem {
    expect first.columns() != second.columns() and problem.reason.starts_with("Line 3 ")
    return
  }

  expect first.columns() == second.columns() and together.size == 2
  expect together == read_inventory(one) + read_inventory(two)
}
