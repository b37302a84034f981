import test_tabs { css, open_tab }
import ../register/office { flex, named, old_box, on_bo_desk, on_lobby }
import ./steps { open_small_office }

with test_tabs

test "each installation is listed with the purchase that covers it" {
  tab = open_small_office("/installations", [:pin(on_lobby, flex)])
  expect steps.rows(tab) == [
    "Draw 2020 | Ann-desk | Ann | Named",
    "Draw 2020 | Lobby | Shared | Flex",
    "Draw 2024 | Ann-laptop | Ann | Named",
    "Draw 2024 | Bo-desk | Bo | Uncovered",
  ]
}

test "the detail pane names the purchase, and closing it keeps the search" {
  tab = open_small_office("/installations")
  tab.type("Search", "lobby")
  tab.click("Draw 2020 on Lobby")
  expect tab.texts(css(".verdict strong")) == ["Covered by Old"]
  expect tab.texts(css(".offers small"))
    == ["Every seat is in use", "Covers it now", "Can't cover a shared computer"]
  tab.click("Close details")
  expect tab.count(css("aside")) == 0 and steps.rows(tab).size == 1
}

test "an uncovered installation's pane says why" {
  (removed, computer, reason) = each(
    (1, "Draw 2024 on Bo-desk", "Every seat that could cover it is pinned or needed elsewhere."),
    (2, "Draw 2024 on Bo-desk", "No purchase covers this edition."),
    (3, "Draw 2020 on Lobby", "Nothing has been bought for this program."),
  )
  tab = open_small_office(
    "/installations",
    [flex, named, old_box][..removed].map(id => :remove_purchase(id)),
  )
  tab.click(computer)
  expect tab.texts(css(".verdict :is(strong, p)")) == ["Not covered", reason]
}

test "a link to a record that has gone opens no pane" {
  tab = open_small_office("/installations?open=999")
  expect tab.count(css("aside")) == 0 and steps.rows(tab).size == 4
}

test "the pane's links lead to the computer, the user and the purchase" {
  (name, address) =
    each(("Bo-desk", "/computers?open=6"), ("Bo", "/people?open=3"), ("Flex", "/purchases?open=9"))
  tab = open_small_office("/installations?open=13")
  tab.click(css("aside a", text: name))
  expect tab.address() == address and tab.texts(css("aside h2")) == [name]
}

test "the table can be narrowed to one program, whose shared computer has no per-person seat" {
  tab = open_tab("/installations")
  tab.click("Filter by Programs")
  tab.click(css("label", showing: "Pixelwright"))
  tab.press("escape")
  expect steps.rows(tab).size == 7
  tab.click("Pixelwright Standard on PRINT-ROOM")
  expect tab.is_visible(
    "This edition's licenses are all per person, and this computer has no user."
  )
}

test "the pane counts another purchase's spare seats" {
  tab = open_small_office("/installations?open=14", [:uninstall(on_bo_desk)])
  expect tab.texts(css(".offers small"))[0] == "1 seat spare"
}
