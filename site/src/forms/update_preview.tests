import json
import test_tabs { BrowserTab, css }
import ../register/edits { sheet }
import ../register/office {
  add_computer_with, add_person, draw_2020, flex, named, office_after, old_box, on_ann_desk,
  on_ann_laptop, on_bo_desk, on_lobby,
}
import ../register/records { Seats }
import ../register/register { Register }
import ../ui/steps { open_imported, open_register, open_small_office }

with test_tabs

// A file replaces the text at once, where typing would pass through lines that can't be read.
fn drop(tab: BrowserTab, rows: [Text]) {
  tab.add_file("scan.csv", "text/csv", sheet(rows).bytes)
  tab.drop_files(css(".drop-zone"), ["scan.csv"])
}

fn start_update(tab: BrowserTab, rows: [Text]) {
  tab.click("Import")
  tab.click("Update to match")
  drop(tab, rows)
}

fn notes(tab: BrowserTab) -> List<Text> { tab.texts(css(".notes li, .forecast")) }

fn counts(tab: BrowserTab) -> List<Text> { tab.texts(css(".differences .count")) }

fn unfolded(tab: BrowserTab, kind: Kind) -> List<Text> {
  tab.click(css(".listing-{kind.name} summary"))
  steps.rows(tab, part: ".listing-{kind.name}")
}

fn missing(tab: BrowserTab) -> List<Text> { tab.texts(css(".missing tbody tr > :nth-child(2)")) }

test "an import only adds, unless the manager chooses to update" {
  tab = open_small_office("/installations")
  tab.click("Import")
  drop(tab, ["Bo-desk,Bo,Draw,2020"])
  expect tab.is_checked("Add only") and notes(tab) == ["The shortfall goes from 0 to 1."]

  tab.click("Update to match")
  expect notes(tab) == ["Adds 0 people and 0 computers.", "The shortfall stays at 0."]
  expect counts(tab) == [
    "0 installations added",
    "0 installations removed",
    "1 installation changing edition",
    "0 computers changing user",
  ]
  expect unfolded(tab, :editions) == ["Bo-desk | Draw 2024 | Draw 2020"]
  expect missing(tab) == ["Ann-desk", "Ann-laptop", "Lobby"]
  tab.click("Update register")
  expect steps.last_toast(tab).starts_with("Register updated.")
  expect steps.rows(tab).size == 4
    and steps.rows(tab).any(it => it.starts_with("Draw 2020 | Bo-desk"))
}

test "the preview names just the unreported programs that are on scanned computers" {
  tab = open_small_office("/installations")
  tab.click("Import")
  drop(tab, ["Lobby,,Write,9", "Ann-desk,,Paint,1"])
  tab.click("Add to register")
  start_update(tab, ["Lobby,,,", "Bo-desk,Bo,Draw,2024"])
  expect notes(tab) == [
    "Adds 0 people and 0 computers.",
    "Left alone, because no line reports them: Write.",
    "The shortfall stays at 2.",
  ]
  expect unfolded(tab, :removed) == ["Lobby | Draw 2020"]
}

test "the preview lists each change of user, and whoever is left with no computer" {
  tab = open_small_office("/installations")
  rows: List<Text> = ["Ann-laptop,Cy,Draw,2024", "Bo-desk,Ann,Draw,2024", "Bo-desk,Bo,Draw,2024"]
  start_update(tab, rows + ["Ann-desk,Admin,Draw,2020"])
  expect notes(tab) == [
    "Adds 1 person and 0 computers.",
    "“Admin” was read as no user.",
    "1 person would be left with no computer, and stay in People: Bo.",
    "The shortfall goes from 0 to 1.",
  ]
  expect counts(tab)[3] == "2 computers changing user"
  expect unfolded(tab, :users) == ["Ann-laptop | Ann | Cy", "Bo-desk | Bo | Shared"]

  drop(tab, rows + ["Ann-desk,shared,Draw,2020"])
  expect notes(tab)[2..] == [
    "2 people would be left with no computer, and stay in People: Ann, Bo.",
    "The shortfall goes from 0 to 1.",
  ]
  expect steps.rows(tab, part: ".listing-users")[0] == "Ann-desk | Ann | Shared"
}

test "an update from the page's own export has nothing to apply" {
  tab = open_small_office("/installations", [:pin(on_lobby, old_box)])
  tab.click("Export CSV")
  start_update(tab, [])
  tab.type(css("textarea"), tab.downloads()[0].text())
  expect notes(tab) == ["Nothing would change.", "The shortfall stays at 0."]
  expect tab.is_disabled("Update register") and tab.count(css(".missing")) == 0
}

test "the preview follows the ticks, and one Undo takes back the whole update" {
  set_time_limit(120s)
  tab = open_small_office("/installations")
  before = steps.rows(tab)
  start_update(tab, ["Ann-desk,Ann,Draw,2020", "Ann-laptop,Ann,Draw,2024", "Bo-new,Bo,Draw,2024"])
  expect steps.rows(tab, part: ".missing") == [" | Bo-desk | Bo", " | Lobby | Shared"]
  expect notes(tab) == ["Adds 0 people and 1 computer.", "The shortfall goes from 0 to 1."]
  expect unfolded(tab, :added) == ["Bo-new | Draw 2024"]

  tab.click("Select Bo-desk")
  expect notes(tab) == ["Adds 0 people and 1 computer.", "The shortfall stays at 0."]
  expect unfolded(tab, :removed) == ["Bo-desk | Draw 2024"]
    and tab.is_visible("1 computer to remove")
  tab.click("Update register")
  expect steps.rows(tab) == [
    "Draw 2020 | Ann-desk | Ann | Named", "Draw 2020 | Lobby | Shared | Old",
    "Draw 2024 | Ann-laptop | Ann | Named", "Draw 2024 | Bo-new | Bo | Flex",
  ]

  tab.click("Undo")
  expect steps.rows(tab) == before and tab.is_disabled("Undo")
  expect tab.stored(:unsent, "register") == json.encode(office_after([]))
}

test "ticking all is a change by itself, and doesn't tick a computer that goes missing later" {
  tab = open_small_office("/installations")
  start_update(tab, ["Ann-desk,,,", "Lobby,,,"])
  expect notes(tab)[0] == "Nothing would change." and tab.is_disabled("Update register")
  tab.click("Tick all")
  expect notes(tab).has("1 person would be left with no computer, and stay in People: Bo.")
  expect tab.is_visible("2 computers to remove") and tab.is_enabled("Update register")

  drop(tab, ["Ann-desk,,,", "Bo-desk,,,"])
  expect missing(tab) == ["Ann-laptop", "Lobby"] and tab.is_visible("1 computer to remove")
  tab.click("Tick none")
  expect tab.is_disabled("Update register")
}

test "a tick doesn't pass to a computer that another tab has put in its place" {
  tab = open_small_office("/installations")
  start_update(tab, ["Ann-desk,,,"])
  tab.click("Select Lobby")
  other = json.encode(office_after([])).replace(`"Lobby"`, `"Vault"`)
  tab.store(:unsent, "register", other)
  expect missing(tab).has("Vault") and tab.is_disabled("Update register")
}

test "an update that ends a pin waits for her agreement, and keeps the other pins" {
  tab = open_small_office("/installations?filter=status:pinned", [
    :pin(on_lobby, old_box),
    :pin(on_bo_desk, flex),
  ])
  start_update(tab, ["Lobby,,Draw,2024", "Bo-desk,Bo,Draw,2020"])
  expect counts(tab)[2] == "2 installations changing edition"
  expect steps.rows(tab, part: ".ending") == ["Draw 2020 on Lobby | Old | Old can't cover 2024."]
  expect notes(tab).last() == "The shortfall goes from 0 to 1."
    and tab.is_disabled("Update register")
  tab.click("I agree to lose this pin")
  tab.click("Update register")
  expect steps.rows(tab) == ["Draw 2020 | Bo-desk | Bo | Flex"]
}

test "the preview gives each pin's reason" {
  tab = open_small_office("/installations", [
    :pin(on_ann_desk, named),
    :pin(on_ann_laptop, named),
    :pin(on_bo_desk, flex),
  ])
  start_update(tab, ["Ann-laptop,Bo,Draw,2024"])
  expect steps.rows(tab, part: ".ending")
    == ["Draw 2024 on Ann-laptop | Named | The pins to Named would need 2 seats, and it has 1."]

  drop(tab, ["Ann-desk,Shared,Draw,2020", "Bo-desk,Bo,Draw,2016", "Bo-desk,Bo,Draw,2020"])
  expect steps.rows(tab, part: ".ending") == [
    "Draw 2020 on Ann-desk | Named | Named is per person, and the computer becomes shared.",
    "Draw 2024 on Bo-desk | Flex | Its installation goes.",
  ]
  expect counts(tab)[..3]
    == ["2 installations added", "1 installation removed", "0 installations changing edition"]
}

test "she has to agree again whenever a pin joins the list, but not when one leaves it" {
  tab = open_small_office("/installations", [:pin(on_lobby, old_box), :pin(on_bo_desk, flex)])
  start_update(tab, ["Lobby,,Draw,2024"])
  tab.click("I agree to lose this pin")
  for _ in 0..2 {
    tab.click("Select Bo-desk")
    expect not tab.is_checked("I agree to lose these pins") and tab.is_disabled("Update register")
    tab.click("I agree to lose these pins")
    tab.click("Select Bo-desk")
    expect tab.is_checked("I agree to lose this pin") and tab.is_enabled("Update register")
  }

  tab.click("I agree to lose this pin")
  expect tab.is_disabled("Update register")
}

test "her agreement doesn't cover a pin that another tab makes or moves" {
  change = each(Change.pin(on_bo_desk, flex), Change.pin(on_lobby, flex))
  tab = open_small_office("/installations", [:pin(on_lobby, old_box)])
  start_update(tab, ["Lobby,,,", "Bo-desk,,,", "Ann-desk,,Draw,2020"])
  tab.click("I agree to lose this pin")
  other = office_after([:pin(on_lobby, old_box), change])
  tab.store(:unsent, "register", json.encode(other))
  expect steps.rows(tab, part: ".ending").any(it => it.contains("Flex"))
    and tab.is_disabled("Update register")
}

// The small office with `count` more computers, each with its own user and a pinned Draw 2020. Half
// of those go missing, and the inventory upgrades the rest, hands them on and adds a program.
fn open_large_update(count: Seats) -> BrowserTab {
  var records = office.small_office(), rows = List<Text>()
  records.purchases[old_box].seats = count
  for at in 0..count {
    user = add_person(edit records)
    add_computer_with(edit records, draw_2020, user)
    records.pins[InstallationId(records.last_id)] = old_box
    if at % 2 == 0 {
      name = records.computers.value_at(records.computers.size - 1).name
      rows.push("{name},Maximiliana Featherstonehaugh {at},Draw,2024")
      rows.push("{name},,Enterprise Document Composer,2024 Professional")
    }
  }

  tab = open_register("/installations", Register(records))
  start_update(tab, rows)
  tab
}

test "hundreds of changes fit a phone, can be read to the end, and can all be ticked" {
  set_time_limit(120s)
  tab = open_large_update(400)
  tab.resize(390, 800)
  tab.click("Tick all")
  expect tab.is_visible("204 computers to remove") and tab.is_visible("400 pins would end")
  expect counts(tab) == [
    "200 installations added",
    "204 installations removed",
    "200 installations changing edition",
    "200 computers changing user",
  ]
  for kind in Kind.all { tab.click(css(".listing-{kind.name} summary")) }
  for part in ["dialog", ".missing .rows", ".ending .rows"] {
    expect not tab.overflows_horizontally(css(part))
  }

  for kind in Kind.all {
    expect not tab.overflows_horizontally(css(".listing-{kind.name} .rows"))
  }

  tab.scroll_by(css(".listing-editions .rows"), 0, 100_000)
  expect steps.rows(tab, part: ".listing-editions").last()
    == "Computer 1210 | Draw 2020 | Draw 2024"
  tab.click("I agree to lose these pins")
  tab.click("Update register")

  // Named and Flex each take one of the upgraded installations.
  expect steps.last_toast(tab)
    == "Register updated. 2 installations moved to another purchase. 198 installations lost coverage. The shortfall went from 1 to 398."
}

test "swapping computers like for like leaves the shortfall as it was" {
  tab = open_imported(
    "/installations",
    ["Bo-desk,Bo,Draw,2024", "Ann-desk,Ann,Draw,2024", "Ann-laptop,Ann,Draw,2024"],
    [("Named", :per_person)],
  )
  start_update(tab, [
    "Bo-desk,Bo,Draw,2024", "Ann-desk2,Ann,Draw,2024", "Ann-laptop2,Ann,Draw,2024",
  ])
  tab.click("Tick all")
  expect notes(tab).last() == "The shortfall stays at 1."
  tab.click("Update register")
  for _ in 0..2 {
    tab.click("Installations")
    expect steps.rows(tab).sorted() == [
      "Draw 2024 | Ann-desk2 | Ann | Named",
      "Draw 2024 | Ann-laptop2 | Ann | Named",
      "Draw 2024 | Bo-desk | Bo | Uncovered",
    ]
    tab.click("Overview")
    expect tab.texts(css(".overview > header hgroup > *")) == [
      "1 installation has no license",
      "That's after moving flexible licenses around to make room.",
    ]
    tab.reload()
  }
}

test "a heading alone changes nothing, until every computer is ticked for removal" {
  tab = open_small_office("/installations")
  start_update(tab, [])
  expect notes(tab)[0] == "Nothing would change." and tab.is_disabled("Update register")
  tab.click("Tick all")
  expect counts(tab)[1] == "4 installations removed"
  expect notes(tab)[1..] == [
    "2 people would be left with no computer, and stay in People: Ann, Bo.",
    "The shortfall stays at 0.",
  ]
  tab.click("Update register")
  tab.click("Computers")
  expect tab.count(css(".row-link")) == 0
  tab.click("People")
  expect tab.texts(css(".row-link")) == ["A Ann", "B Bo"]
}

test "a look at Add only keeps the ticks, but not the agreement to lose a pin" {
  tab = open_small_office("/installations", [:pin(on_lobby, old_box)])
  start_update(tab, ["Ann-desk,,,"])
  tab.click("Select Lobby")
  tab.click("I agree to lose this pin")
  tab.click("Add only")
  expect tab.count(css(".missing, .ending")) == 0 and tab.is_enabled("Add to register")
  tab.click("Update to match")
  expect tab.count(css(".additions")) == 0 and tab.is_visible("1 computer to remove")
  expect not tab.is_checked("I agree to lose this pin") and tab.is_disabled("Update register")
}
