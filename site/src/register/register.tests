import ./answers { covering, refusal_of }
import ./departure { Departure, Fate }
import ./flow { Flow }
import ./inventory { Line }
import ./office {
  ann, ann_desk, ann_laptop, bo, bo_desk, draw, draw_2020, draw_2024, flex, lobby, named,
  office_after, old_box, on_ann_desk, on_ann_laptop, on_bo_desk, on_lobby,
}
import ./records {
  Computer, Edition, EditionId, InstallationId, Person, Program, Purchase, PurchaseId,
}

test "the small office is covered in the one way that it can be" {
  expect covering(office_after([])).values() == [named, named, flex, old_box]
}

test "a pin holds even when it costs coverage, and unpinning wins that back" {
  pinned = office_after([:pin(on_lobby, flex)])
  expect covering(pinned).values() == [named, named, none, flex]
  expect covering(pinned.after(:unpin(on_lobby))).values() == [named, named, flex, old_box]
}

test "a change that would break a pin is refused" {
  pinned = office_after([:pin(on_lobby, flex), :pin(on_ann_desk, named)])
  lobby_pin = Refusal.pin_would_break("Draw 2020 on Lobby")
  narrowed = Purchase { ..pinned.records.purchases[flex], covers_older: false }
  reordered = Program { name: "Draw", editions: pinned.records.programs[draw].editions.reversed() }
  cases: List<(Change, Refusal)> = [
    (:remove_purchase(flex), lobby_pin),
    (:save_purchase(flex, narrowed), lobby_pin),
    (:save_program(draw, reordered), :pin_would_break("Draw 2020 on Ann-desk")),
    (:save_computer(ann_desk, Computer { name: "Spare" }), :pin_would_break("Draw 2020 on Spare")),
    (:pin(on_bo_desk, flex), :overbooked("Flex", 2, 1)),
    (:pin(on_bo_desk, named), :overbooked("Named", 2, 1)),
  ]
  for (change, reason) in cases { expect refusal_of(pinned, change) == reason }
}

test "records that make no sense are refused" {
  register = office_after([])
  newest_only = Program { name: "Draw", editions: register.records.programs[draw].editions[1..] }
  cases: List<(Change, Refusal)> = [
    (:save_person(none, Person { name: "ANN" }), :name_taken("ANN")),
    (:save_person(bo, Person { name: " " }), :blank_name),
    (:install(draw_2020, [lobby]), :installed_twice("Draw 2020 on Lobby")),
    (:save_program(draw, newest_only), :edition_in_use),
    (:save_program(none, Program { name: "Paint", editions: [] }), :no_editions),
  ]
  for (change, reason) in cases { expect refusal_of(register, change) == reason }

  without_bo = register.after(:depart(Departure { person: bo }))
  expect refusal_of(without_bo, :save_person(bo, Person { name: "Bo" })) == :gone
  expect Register(Records { ..office.small_office(), last_id: 13 }) fails :damaged
}

test "a departing person's pin has to be released by name" {
  pinned = office_after([:pin(on_ann_desk, named)])
  fates = Map.of_pairs([(ann_desk, Fate.shared), (ann_laptop, Fate.handed_to(bo))])
  expect pinned.after(:depart(Departure { person: ann, fates })) fails :pin_would_break(_)

  left = pinned.after(:depart(Departure { person: ann, fates, released: [on_ann_desk] }))
  expect covering(left).values() == [flex, named, named, old_box]
}

test "a removal takes just its own installations, and their pins" {
  pinned = office_after([:pin(on_ann_desk, named), :pin(on_bo_desk, flex), :pin(on_lobby, old_box)])
  fates = Map.of_pairs([(ann_laptop, Fate.shared), (bo_desk, Fate.wiped)])
  cases: List<(Change, List<InstallationId>)> = [
    (:uninstall(on_bo_desk), [on_ann_desk, on_ann_laptop, on_lobby]),
    (:remove_computer(lobby), [on_ann_desk, on_ann_laptop, on_bo_desk]),
    (:depart(Departure { person: ann, fates }), [on_ann_laptop, on_bo_desk, on_lobby]),
    (:remove_program(draw), []),
  ]
  for (change, left) in cases {
    records = pinned.after(change).records
    expect records.installations.keys() == left
    expect records.pins == pinned.records.pins.filter((id, _) => left.has(id))
  }
}

fn saved_and_read(register: Register) -> Register {
  read_register(json.encode(register)) else panic("what was saved can be read")
}

const first_version_backup: [u8] = embed "first_version_backup.json"

test "a backup from the page's first version is read, and written back as it was" {
  backup: Text = first_version_backup.utf8_lossy().trim()
  register = read_register(backup) else panic("it can be read")
  expect covering(register).values() == [named, named, none, flex]
    and json.encode(register) == backup
}

test "a backup is refused if two editions share an id, or if no id is left to hand out" {
  (from, to) = each(
    (`"name":"2024"}`, `"name":"2024"},{"id":2,"name":"2026"}`),
    (`"last_id":14`, `"last_id":9223372036854775807`),
  )
  expect read_backup(json.encode(office_after([])).replace(from, to)) is none
}

// Each way of putting `number` in the place of one run of digits.
fn with_one_number_changed(text: Str, number: Int) -> List<Text> {
  var changed = List<Text>(), start = 0
  for at, byte in text.bytes {
    if byte.is_digit() { continue }
    if start < at { changed.push("{text[..start]}{number}{text[at..]}") }
    start = at + 1
  }

  changed
}

test "with any one number changed, a backup is refused, or else adds up and can be added to" {
  var records = copy office_after([:pin(on_lobby, flex)]).records
  records.programs[draw].editions.push(Edition { id: EditionId(3), name: "2026" })
  number = each([Int.min_value(), -1, 0, 1, 2, 3, 4, 8, 9, 11, 14, 15, Int.max_value()])
  line = Line { computer: "New", user: "Cy", program: "Draw", edition: "Next" }
  for backup in with_one_number_changed(json.encode(Register(records)), number) {
    restored = read_backup(backup) else continue
    flow = Flow(restored.after(:add_inventory([line])).coverage(), draw)
    expect flow.targets.sum(edition => edition.installations.size) == 5
    expect flow.sources.sum(source => source.installations.size) == 5
  }
}

test "what filled the gaps in saved assignments is kept, so that a later edit starts from it" {
  whole = json.encode(office_after([]))
  partial = whole.replace("[11,8],[12,8],", "")
  expect partial != whole and read_register(partial).map(it => json.encode(it)) == whole
}

test "a search that tried every way leaves no doubt, even after saving" {
  var records = Records {}
  _ = office.add_split_program(edit records, "Paint", 3)
  for register in [Register(records), saved_and_read(Register(records))] {
    expect register.coverage().shortfall() == 1 and register.coverage().doubts().is_empty()
  }
}

test "a search isn't repeated if its saved doubt is right, and that doubt is still shown" {
  poor = json.encode(office_after([])).replace("[[11,8],[12,8],[13,9],", "[[12,9],[13,8],")
  for (saved, shown) in [(0, 0), (1, 1), (9, 0)] {
    register = read_register(poor.replace(`"doubts":[]`, "\"doubts\":[[1,{saved}]]"))
      else panic("it can be read")
    coverage = register.coverage()
    expect (coverage.shortfall(), coverage.doubts().values().sum()) == (shown, shown)
  }
}

test "a full search no longer counts once its program has changed" {
  var records = Records {}
  paint = office.add_split_program(edit records, "Paint", 35)
  var register = Register(records)
  register.searched[paint] = 1
  register.replan([paint])
  expect register.coverage().doubts() == Map.of_pairs([(paint, 1)])
  expect register.doubts == register.coverage().doubts()
}

type Step = install | uninstall | pin | resize | hand_over | depart

fn change_for(records: Records, step: Step, a: u8, b: u8) -> Change? {
  computer = [ann_desk, ann_laptop, bo_desk, lobby][a % 4]
  (purchase, person) = ([named, flex, old_box][b % 3], [ann, bo][b % 2])
  installation = records.installations.keys().get(a % 6)
  match step {
    :install => :install([draw_2020, draw_2024][b % 2], [computer])
    :uninstall => :uninstall(try installation)
    :pin => :pin(try installation, purchase)
    :resize =>
      :save_purchase(purchase, Purchase { ..records.purchases[purchase], seats: 1 + a % 3 })
    :hand_over => :save_computer(computer, Computer { ..records.computers[computer], user: person })
    :depart => :depart(Departure { person, fates: Map.of_pairs([(computer, Fate.shared)]) })
  }
}

test "the shortfall doesn't depend on history, and survives saving" (steps: List<(Step, u8, u8)>) {
  var register = office_after([])
  for (step, a, b) in steps {
    change = change_for(register.records, step, a, b) else continue
    register = register.after(change) catch _ { continue }
    expect register.coverage().shortfall() == Register(register.records).coverage().shortfall()
  }

  expect covering(saved_and_read(register)).values() == covering(register).values()
}
