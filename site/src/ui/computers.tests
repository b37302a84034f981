import test_tabs { css, role }
import ../register/office { ann_desk, draw_2024, lobby, old_box, on_lobby }
import ./steps { last_toast, open_small_office }

with test_tabs

test "each computer's installations are counted" {
  tab = open_small_office("/computers", [:install(draw_2024, [ann_desk, lobby])])
  expect steps.rows(tab) == [
    "Ann-desk | Ann | 2 | 0",
    "Ann-laptop | Ann | 1 | 0",
    "Bo-desk | Bo | 1 | 0",
    "Lobby | Shared | 2 | 1",
  ]
  tab.click("Lobby")
  expect tab.texts(css("aside li > *")) == ["Draw 2020", "Old", "Draw 2024", "Uncovered"]
}

test "giving a shared computer a user lets that person's seat cover it" {
  tab = open_small_office("/computers?open=7", [:install(draw_2024, [lobby])])
  tab.click("Edit")
  tab.type("Used by", "Ann")
  expect tab.texts(css(".forecast")) == ["The shortfall goes from 1 to 0."]
  tab.click("Save")
  expect tab.texts(css("aside li small")) == ["Named", "Named"]
}

test "a computer is added, given a program, and removed with it" {
  tab = open_small_office("/computers")
  tab.click("Add computer")
  tab.type("Name", "Kiosk")
  tab.click("Save")
  tab.click("Kiosk")
  tab.click("Install a program")
  expect tab.is_disabled("Save")
  tab.type("Program", "Draw 2020")
  tab.click("Save")
  expect last_toast(tab) == "1 installation added. The shortfall went from 0 to 1."
  tab.click("Remove")
  expect last_toast(tab) == "Computer removed, with 1 installation. The shortfall went from 1 to 0."
}

test "a program is installed on several computers, out of those that lack it" {
  tab = open_small_office("/installations", [:uninstall(on_lobby)])
  tab.click("Add installations")
  tab.type(role(:field, "Program"), "Draw 2020")
  tab.type("Installed on", "ann")
  expect tab.texts(css("[role=option]")) == ["Ann-laptop · Ann"]
  tab.click("Ann-laptop · Ann")
  tab.type("Installed on", "bo")
  tab.click("Bo-desk · Bo")
  tab.click("Save")
  expect steps.rows(tab)[1..3]
    == ["Draw 2020 | Ann-laptop | Ann | Named", "Draw 2020 | Bo-desk | Bo | Old"]
}

test "a shared computer's user reads Shared everywhere, but only the picker's search finds that" {
  tab = open_small_office("/purchases?open={Int(old_box)}")
  expect tab.texts(css("aside li :is(a, small)")) == ["Draw 2020 on Lobby", "Shared"]
  tab.visit("/computers?open={Int(lobby)}")
  expect tab.texts(css(".facts dd")) == ["Shared"]
  tab.visit("/installations?open={Int(on_lobby)}")
  expect tab.texts(css(".facts dd"))[..2] == ["Lobby", "Shared"]

  tab.click("Add installations")
  tab.type(role(:field, "Program"), "Draw 2024")
  tab.type("Installed on", "shared")
  expect tab.texts(css("[role=option]")) == ["Lobby · Shared"]

  tab.visit("/computers")
  tab.type("Search", "Shared")
  expect tab.count(css(".row-link")) == 0 and tab.has_text(css("main"), "No results")
}
