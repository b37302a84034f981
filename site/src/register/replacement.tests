import ./answers { refusal_of }
import ./changes { Change }
import ./edits { replacing }
import ./office {
  added, ann, ann_desk, ann_laptop, bo, bo_desk, flex, importing_bo_new, lobby, named, office_after,
  old_box, on_ann_desk, on_ann_laptop, on_bo_desk, on_lobby,
}
import ./records { Computer }
import ./register { Register }

fn titles_on(register: Register, computer: ComputerId) -> List<Text> {
  records = register.records
  records
    .installed(it => it.computer == computer)
    .map(id => records.title(records.installations[id].software))
    .sorted()
}

// How many installations there are, and how many of them are uncovered.
fn totals(register: Register) -> (Int, Int) {
  (register.records.installations.size, register.coverage().shortfall())
}

test "a new computer takes the old one's installations, and the old one is gone" {
  after = office_after([
    :save_computer(none, Computer { name: "Bo-new", user: bo }),
    replacing(bo_desk, added),
  ])
  expect after.records.computers.keys() == [ann_desk, ann_laptop, lobby, added]
  expect titles_on(after, added) == ["Draw 2024"] and totals(after) == (4, 0)
}

test "different editions of a program stay side by side" {
  after = office_after([replacing(ann_desk, ann_laptop)])
  expect titles_on(after, ann_laptop) == ["Draw 2020", "Draw 2024"] and totals(after) == (4, 0)
  expect after.coverage().covered_by(named)
    == after.records.installed(it => it.computer == ann_laptop)
}

test "a shared successor stays shared" {
  after = office_after([replacing(ann_laptop, lobby)])
  expect after.records.computers[lobby] == Computer { name: "Lobby" }
  expect titles_on(after, lobby) == ["Draw 2020", "Draw 2024"] and totals(after) == (4, 1)
}

test "an edition that both have becomes one installation, and the old user stays" {
  after = office_after([replacing(bo_desk, ann_laptop)])
  expect after.records.computers[ann_laptop] == Computer { name: "Ann-laptop", user: ann }
  expect titles_on(after, ann_laptop) == ["Draw 2024"] and totals(after) == (3, 0)
  expect after.records.people.has(bo) and after.records.computers_of(bo).is_empty()
}

test "one installation can move while another is already there" {
  before = office_after([importing_bo_new()])
  after = before.after(replacing(bo_desk, added))
  expect totals(before) == (6, 2) and totals(after) == (5, 1)
  expect titles_on(after, added) == ["Draw 2024", "Write 9"]
}

test "a computer with no installations can be replaced" {
  after = office_after([:save_computer(none, Computer { name: "Spare" }), replacing(added, lobby)])

  // Spare's id isn't handed out again.
  expect after.records == Records { ..office.small_office(), last_id: 15 }
}

test "a replacement is refused once either computer is gone, even with nothing to move" {
  removed = each(added, lobby)
  register =
    office_after([:save_computer(none, Computer { name: "Spare" }), :remove_computer(removed)])
  expect register.after(replacing(added, lobby)) fails :gone
}

test "a pin goes with its installation, even when that costs coverage" {
  after = office_after([:pin(on_lobby, flex), replacing(lobby, ann_laptop)])
  expect after.records.describe(on_lobby) == "Draw 2020 on Ann-laptop"
  expect after.records.pins == Map.of_pairs([(on_lobby, flex)]) and totals(after) == (4, 1)
}

test "a pinned per-person seat goes to the successor's user" {
  after = office_after([:pin(on_ann_desk, named), replacing(ann_desk, bo_desk)])
  expect after.records.pins == Map.of_pairs([(on_ann_desk, named)])
  expect after.coverage().covered_by(named) == [on_ann_desk, on_bo_desk]
}

test "two installations that become one keep the pin that either had" {
  pinned = each(on_ann_desk, on_lobby)
  after = office_after([:pin(pinned, old_box), replacing(ann_desk, lobby)])
  expect after.records.installed(it => it.computer == lobby) == [pinned]
  expect after.records.pins == Map.of_pairs([(pinned, old_box)])
}

test "two pins to the same purchase become one, which needs just one seat" {
  after = office_after([
    :save_computer(bo_desk, Computer { name: "Bo-desk", user: ann }),
    :pin(on_bo_desk, named),
    :pin(on_ann_laptop, named),
    replacing(bo_desk, ann_laptop),
  ])
  expect after.records.pins == Map.of_pairs([(on_ann_laptop, named)])
}

test "a replacement that can't keep a pin is refused, and names the pin where it is now" {
  cases: List<(List<Change>, Change, Refusal)> = [
    (
      [:pin(on_ann_laptop, named)],
      replacing(ann_laptop, lobby),
      :pin_would_break("Draw 2024 on Ann-laptop"),
    ),
    (
      [:pin(on_ann_desk, named)],
      replacing(ann_desk, lobby),
      :pin_would_break("Draw 2020 on Ann-desk"),
    ),
    (
      [:pin(on_ann_desk, named), :pin(on_ann_laptop, named)],
      replacing(ann_desk, bo_desk),
      :overbooked("Named", 2, 1),
    ),
    (
      [:pin(on_ann_desk, flex), :pin(on_lobby, old_box)],
      replacing(ann_desk, lobby),
      :pins_disagree("Draw 2020 on Ann-desk", "Draw 2020 on Lobby"),
    ),
  ]
  for (pins, change, reason) in cases { expect refusal_of(office_after(pins), change) == reason }
}
