import ./answers { people, users }
import ./edits { importing, lines_of }
import ./office {
  ann_desk, ann_laptop, bo, bo_desk, draw, draw_2020, draw_2024, flex, lobby, office_after,
  on_bo_desk, on_lobby,
}
import ./records { Person }
import ./register { Register }

fn updated(register: Register, rows: [Text], ticked: [ComputerId] = []) -> Register {
  register.after(:update(Update { lines: lines_of(rows), ticked: Set.of(ticked) }))
}

fn installed(register: Register) -> List<Text> {
  register.records.installations.keys().map(id => register.records.describe(id))
}

fn shortfall(register: Register) -> Int { register.coverage().shortfall() }

test "one edition in place of another is the same installation, where an import adds a second" {
  rows: List<Text> = ["Bo-desk,Bo,Draw,2020"]
  after = updated(office_after([]), rows)
  expect after.records.installations[on_bo_desk].software == draw_2020
  expect (after.records.installations.size, after.records.computers.size, shortfall(after))
    == (4, 4, 0)

  added = office_after([importing(rows)])
  expect (added.records.installations.size, shortfall(added)) == (5, 1)
}

test "a line with no program scans its computer, which keeps only its unreported programs" {
  before = office_after([importing(["Lobby,,Write,9"])])
  after = updated(before, ["Lobby,,,", "Bo-desk,Bo,Draw,2024"])
  expect installed(after) == [
    "Draw 2020 on Ann-desk",
    "Draw 2024 on Ann-laptop",
    "Draw 2024 on Bo-desk",
    "Write 9 on Lobby",
  ]
  expect (shortfall(before), shortfall(after)) == (1, 1)
}

test "two editions in place of one are a removal and two additions" {
  after = updated(office_after([]), ["Bo-desk,Bo,Draw,2016", "Bo-desk,Bo,Draw,2020"])
  expect not after.records.installations.has(on_bo_desk)
  expect installed(after)[3..] == ["Draw 2016 on Bo-desk", "Draw 2020 on Bo-desk"]
  expect after.records.programs[draw].editions.map(it => it.name) == ["2016", "2020", "2024"]
}

test "one edition in place of two is two removals and an addition" {
  before = office_after([:install(draw_2024, [lobby])])
  after = updated(before, ["Lobby,,Draw,2016"])
  expect installed(after)[3..] == ["Draw 2016 on Lobby"]
  expect not before.records.installations.has(after.records.installations.key_at(3))
}

test "an edition changes beside one that stays, however its lines are spelled or repeated" {
  before = office_after([:install(draw_2024, [lobby]), :pin(on_lobby, flex)])
  after = updated(before, ["LOBBY,,draw,2024", "lobby,,DRAW,2016", "Lobby,,Draw,2016"])
  expect after.records.installations.keys() == before.records.installations.keys()
  expect after.records.describe(on_lobby) == "Draw 2016 on Lobby"
  expect after.records.pins == before.records.pins
}

test "a computer goes to its one user, is shared by several, and is kept from Admin but not Shared" {
  (cell, ann_desk_user) = each(("Admin", "Ann"), ("shared", ""))
  after = updated(office_after([]), [
    "Ann-laptop,Cy,Draw,2024",
    "Bo-desk,Ann,Draw,2024",
    "Bo-desk,Bo,Draw,2024",
    "Ann-desk,{cell},Draw,2020",
  ])
  expect users(after).values() == [ann_desk_user, "Cy", "", ""]
  expect people(after) == ["Ann", "Bo", "Cy"] and shortfall(after) == 1
}

test "Shared isn't a second person, and nobody is added for a computer that several use" {
  after = updated(office_after([]), [
    "Lobby,Shared,,", "Lobby,bo,,", "Lobby,SHARED,,", "Bo-desk,Cy,,", "Bo-desk,Di,,", "Ann-desk,,,",
  ])
  expect users(after).values() == ["Ann", "Ann", "", "Bo"] and people(after) == ["Ann", "Bo"]
}

test "a person who is already called Shared keeps and gets computers" {
  before = office_after([:save_person(bo, Person { name: "Shared" })])
  after = updated(before, ["Bo-desk,Shared,,", "Ann-desk,shared,,"])
  expect users(after).values() == ["Shared", "Ann", "Shared", ""]
}

fn computers(register: Register) -> List<Text> {
  register.records.computers.map((_, it) => it.name)
}

test "a missing computer is kept, unless it's ticked for removal with its installations" {
  rows: List<Text> = ["Ann-desk,Ann,Draw,2020", "Ann-laptop,Ann,Draw,2024", "Bo-new,Bo,Draw,2024"]
  expect missing_computers(lines_of(rows), office.small_office()) == [bo_desk, lobby]
  kept = updated(office_after([]), rows)
  expect (kept.records.computers.size, kept.records.installations.size, shortfall(kept))
    == (5, 5, 1)

  after = updated(office_after([]), rows, ticked: [bo_desk])
  expect computers(after) == ["Ann-desk", "Ann-laptop", "Lobby", "Bo-new"]
  expect (after.records.installations.size, shortfall(after)) == (4, 0)
}

test "a tick never removes a computer that was scanned" {
  after = updated(office_after([]), ["lobby,,,"], ticked: [ann_desk, ann_laptop, bo_desk, lobby])
  expect computers(after) == ["Lobby"] and installed(after) == ["Draw 2020 on Lobby"]
  expect people(after) == ["Ann", "Bo"]
}
