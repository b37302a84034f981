import test_tabs { BrowserTab, css, open_tab, role }
import ../register/edits { importing }
import ../register/office {
  added, ann_desk, ann_laptop, bo, bo_desk, flex, importing_bo_new, lobby, named, old_box,
  on_ann_desk, on_ann_laptop, on_lobby,
}
import ../register/records { Records }
import ../register/register { Register, read_register }
import ../ui/steps { last_toast, open_small_office }

with test_tabs

fn open_dialog(computer: ComputerId, changes: [Change] = []) -> BrowserTab {
  tab = open_small_office("/computers?open={Int(computer)}", changes)
  tab.click("Replace…")
  tab
}

fn choose(tab: BrowserTab, successor: Str) { tab.type(role(:field, "Successor"), successor) }

fn forecast(tab: BrowserTab) -> List<Text> { tab.texts(css(".counts li, .forecast")) }

// The open computer's name and user, and then each installation and what covers it.
fn pane(tab: BrowserTab) -> List<Text> { tab.texts(css("aside :is(h2, dd, li > *)")) }

fn saved(tab: BrowserTab) -> Text {
  tab.stored(:unsent, "register") else panic("the test saved a register")
}

test "a new computer takes the old one's place, and one Undo takes that back" {
  tab = open_dialog(bo_desk, [:save_computer(none, Computer { name: "Bo-new", user: bo })])
  before = saved(tab)
  expect tab.texts(css("dialog option"))
    == ["Choose a computer", "Ann-desk · Ann", "Ann-laptop · Ann", "Bo-new · Bo", "Lobby · Shared"]
  expect tab.is_disabled("Replace computer") and forecast(tab).is_empty()
  choose(tab, "Bo-new · Bo")
  expect forecast(tab) == [
    "1 installation would move.",
    "0 installations are already there.",
    "The shortfall stays at 0.",
  ]
  tab.click("Replace computer")
  expect last_toast(tab) == "Bo-desk was replaced by Bo-new." and tab.count(css("dialog")) == 0
  expect pane(tab) == ["Bo-new", "Bo", "Draw 2024", "Flex"]
  expect tab.texts(css(".row-link")) == ["Ann-desk", "Ann-laptop", "Bo-new", "Lobby"]
  tab.click("Undo")
  expect steps.rows(tab)[2..4] == ["Bo-desk | Bo | 1 | 0", "Bo-new | Bo | 0 | 0"]
  expect saved(tab) == before and tab.is_disabled("Undo")
}

test "the successor's other editions aren't counted as already there" {
  tab = open_dialog(ann_desk)
  choose(tab, "Ann-laptop · Ann")
  expect forecast(tab) == [
    "1 installation would move.",
    "0 installations are already there.",
    "The shortfall stays at 0.",
  ]
  tab.click("Replace computer")
  expect pane(tab) == ["Ann-laptop", "Ann", "Draw 2020", "Named", "Draw 2024", "Named"]
}

test "the forecast follows the choice, and warns that a shared successor would cost coverage" {
  tab = open_dialog(ann_laptop)
  choose(tab, "Ann-desk · Ann")
  expect forecast(tab).last() == "The shortfall stays at 0."
  choose(tab, "Lobby · Shared")
  expect forecast(tab).last() == "The shortfall goes from 0 to 1."
  tab.click("Replace computer")
  expect last_toast(tab).starts_with("Ann-laptop was replaced by Lobby.")
  expect last_toast(tab).ends_with("1 installation lost coverage. The shortfall went from 0 to 1.")
  expect tab.texts(css("aside :is(h2, dd, li > div)"))
    == ["Lobby", "Shared", "Draw 2024", "Draw 2020"]
}

test "an installation that's already there doesn't move, and its user stays in People" {
  tab = open_dialog(bo_desk)
  choose(tab, "Ann-laptop · Ann")
  expect forecast(tab) == [
    "0 installations would move.",
    "1 installation is already there.",
    "The shortfall stays at 0.",
  ]
  tab.click("Replace computer")
  expect pane(tab) == ["Ann-laptop", "Ann", "Draw 2024", "Named"]
  tab.visit("/people?open={Int(bo)}")
  expect tab.is_visible("Bo has no computer.")
}

test "a program that was entered on both computers no longer counts twice" {
  tab = open_dialog(bo_desk, [importing_bo_new()])
  choose(tab, "Bo-new · Bo")
  expect forecast(tab) == [
    "1 installation would move.",
    "1 installation is already there.",
    "The shortfall goes from 2 to 1.",
  ]
  tab.click("Replace computer")
  expect tab.texts(css("aside li > div")) == ["Write 9", "Draw 2024"]
}

// Each installation's edition, computer, user and purchase.
fn installed(tab: BrowserTab) -> List<Text> {
  tab.click(role(:link, "Installations"))
  steps.rows(tab).sorted()
}

test "an installation that can no longer use its seat is the only one that's affected" {
  tab = open_dialog(ann_laptop)
  choose(tab, "Lobby · Shared")
  tab.click("Replace computer")
  others: List<Text> = [
    "Draw 2020 | Ann-desk | Ann | Named",
    "Draw 2020 | Lobby | Shared | Old",
    "Draw 2024 | Bo-desk | Bo | Flex",
  ]
  expect last_toast(tab)
    == "Ann-laptop was replaced by Lobby. 1 installation lost coverage. The shortfall went from 0 to 1."
  expect installed(tab) == others + ["Draw 2024 | Lobby | Shared | Uncovered"]

  tab.click("Undo")
  tab.visit("/computers?open={Int(ann_laptop)}")
  tab.click("Edit")
  tab.type("Used by", "Nobody (shared)")
  tab.click("Save")
  expect installed(tab) == (others + ["Draw 2024 | Ann-laptop | Shared | Uncovered"]).sorted()
}

test "two installations that become one keep the purchase that only one had" {
  tab = open_dialog(bo_desk, [
    importing(["Cy-desk,Cy,Draw,2024"]),
    importing(["Bo-new,Bo,Draw,2024"]),
  ])
  choose(tab, "Bo-new · Bo")
  tab.click("Replace computer")
  expect last_toast(tab) == "Bo-desk was replaced by Bo-new. The shortfall went from 2 to 1."
  expect installed(tab)[3..]
    == ["Draw 2024 | Bo-new | Bo | Flex", "Draw 2024 | Cy-desk | Cy | Uncovered"]
}

test "a merged installation that can't keep its twin's purchase is said to have lost coverage" {
  tab = open_dialog(ann_laptop, [importing(["Lobby,,Draw,2024"])])
  choose(tab, "Lobby · Shared")
  tab.click("Replace computer")
  expect last_toast(tab) == "Ann-laptop was replaced by Lobby. 1 installation lost coverage."
}

test "a computer with no installations is replaced too" {
  tab = open_dialog(added, [:save_computer(none, Computer { name: "Spare" })])
  choose(tab, "Lobby · Shared")
  expect forecast(tab) == [
    "0 installations would move.",
    "0 installations are already there.",
    "The shortfall stays at 0.",
  ]
  tab.click("Replace computer")
  expect read_register(saved(tab))?.records == Records { ..office.small_office(), last_id: 15 }
}

test "with no other computer, there's nothing to confirm" {
  tab = open_dialog(lobby, [
    :remove_computer(ann_desk),
    :remove_computer(ann_laptop),
    :remove_computer(bo_desk),
  ])
  expect tab.is_visible("There's no other computer to take its place. Add the new one first.")
  expect tab.texts(css("dialog :is(button, select)")) == ["Cancel"]
}

test "Cancel changes nothing, and the choice is forgotten" {
  tab = open_dialog(bo_desk)
  before = saved(tab)
  choose(tab, "Lobby · Shared")
  tab.click("Cancel")
  expect saved(tab) == before and tab.is_disabled("Undo") and pane(tab)[0] == "Bo-desk"
  tab.click("Replace…")
  expect tab.is_disabled("Replace computer")
}

test "a pin that couldn't be kept is named as soon as the successor is chosen" {
  tab = open_dialog(ann_desk, [:pin(on_ann_desk, named)])
  choose(tab, "Lobby · Shared")
  expect tab.texts(css("dialog .alert")) == [
    "Draw 2020 on Ann-desk is pinned to a purchase that could no longer cover it. Unpin it first.",
  ]
  expect tab.is_disabled("Replace computer")
  choose(tab, "Ann-laptop · Ann")
  expect tab.texts(css("dialog .alert")) == ["The shortfall stays at 0."]
  tab.click("Replace computer")
  expect tab.count(css("aside [aria-label=Pinned]")) == 1
}

test "two pins that disagree are named as soon as the successor is chosen" {
  tab = open_dialog(ann_desk, [:pin(on_ann_desk, flex), :pin(on_lobby, old_box)])
  choose(tab, "Lobby · Shared")
  expect tab.texts(css("dialog .alert")) == [
    "Draw 2020 on Ann-desk and Draw 2020 on Lobby would become one installation, but are pinned to different purchases. Unpin one first.",
  ]
  expect tab.is_disabled("Replace computer")
}

test "the dialog closes if another tab removes the old computer" {
  first = open_dialog(bo_desk)
  choose(first, "Lobby · Shared")
  open_tab("/computers?open={Int(bo_desk)}").click("Remove")
  expect first.count(css("dialog")) == 0
  expect steps.rows(first)
    == ["Ann-desk | Ann | 1 | 0", "Ann-laptop | Ann | 1 | 0", "Lobby | Shared | 1 | 0"]
}

test "nothing can be confirmed once another tab has removed the successor" {
  first = open_dialog(bo_desk)
  choose(first, "Lobby · Shared")
  open_tab("/computers?open={Int(lobby)}").click("Remove")
  expect first.texts(css("dialog .alert"))
    == ["The computer that you chose is no longer listed. Choose again."]
  expect first.is_disabled("Replace computer")
  choose(first, "Ann-desk · Ann")
  expect first.is_enabled("Replace computer")
}

test "nothing can be confirmed once another tab has put another computer in the place of either" {
  name = each("Bo-desk", "Lobby")
  tab = open_dialog(bo_desk)
  choose(tab, "Lobby · Shared")
  tab.store(:unsent, "register", saved(tab).replace("\"{name}\"", `"Another"`))
  expect tab.is_disabled("Replace computer") and tab.count(css("dialog [role=alert]")) == 1
}

test "the pane and the dialog fit a phone, even with long names" {
  set_time_limit(120s)
  (old_name, new_name) = ("W".repeat(60), "M".repeat(60))
  tab = open_small_office("/computers?open={Int(ann_desk)}", [
    :save_computer(ann_desk, Computer { name: old_name }),
    :pin(on_ann_desk, flex),
    :save_computer(lobby, Computer { name: new_name }),
    :pin(on_lobby, old_box),
  ])
  tab.resize(320, 640)
  expect not tab.overflows_horizontally(css("aside"))
  tab.click("Replace…")
  for successor in ["{new_name} · Shared", "Bo-desk · Bo"] {
    choose(tab, successor)
    box = tab.bounding_box(css("dialog"))
    expect box.x >= 0 and box.x + box.width <= 320
    expect tab.count(css("dialog .alert")) == 1 and not tab.overflows_horizontally(css("dialog"))
  }

  tab.click("Replace computer")
  expect pane(tab)[0] == "Bo-desk"
}
