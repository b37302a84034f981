import test_tabs { css, open_tab }
import ../register/office { flex, on_lobby }
import ./steps { enter_purchase, last_toast, open_imported, open_small_office }

with test_tabs

test "a person with two computers uses one seat" {
  tab = open_small_office("/purchases")
  expect steps.rows(tab) == [
    "Old | Draw 2020 | 1 machine | 1 | 0",
    "Named | Draw 2024 or older | 1 person | 1 | 0",
    "Flex | Draw 2024 or older | 1 machine | 1 | 0",
  ]
  tab.click("Named")
  expect tab.texts(css(".facts dd")) == ["1 of 1 person", "Draw", "2024 or older"]
  expect tab.texts(css("aside li a")) == ["Draw 2020 on Ann-desk", "Draw 2024 on Ann-laptop"]
}

test "the form forecasts what a purchase would cover, and saves every field" {
  tab = open_small_office("/purchases", [:remove_purchase(flex)])
  tab.click("Add purchase")
  tab.type("Program", "Draw 2020")
  expect tab.texts(css(".forecast")) == ["The shortfall stays at 1."]
  tab.type("Program", "Draw 2024")
  expect tab.texts(css(".forecast")) == ["The shortfall goes from 1 to 0."]
  tab.type("Name", " Extra ")
  tab.type("Seats", "3")
  tab.type("Counted", "Per person")
  tab.type("Bought on", "2026-03-09")
  tab.type("Notes", "Invoice 7")
  tab.click("Save")
  expect steps.rows(tab).has("Extra | Draw 2024 | 3 people | 1 | 2")
  tab.click("Extra")
  expect tab.texts(css(".facts dd"))
    == ["1 of 3 people", "Draw", "2024", "Mar 9, 2026", "Invoice 7"]
}

test "a mistake keeps the form open, and Cancel forgets it" {
  tab = open_small_office("/purchases?open=9")
  tab.click("Edit")
  tab.type("Seats", "0")
  expect tab.is_disabled("Save")
    and tab.is_visible("Seats has to be a whole number from 1 to 1,000,000.")
  tab.type("Seats", "2")
  tab.type("Name", "old")
  tab.click("Save")
  expect tab.texts(css("dialog .alert.danger")) == ["The name “Old” is already in use."]
  tab.click("Cancel")
  tab.click("Edit")
  expect (tab.value("Name"), tab.value("Seats")) == ("Flex", "1")
  tab.click("Save")
  expect tab.is_disabled("Undo")
}

test "a pinned purchase can't be narrowed or removed" {
  refusal =
    "Draw 2020 on Lobby is pinned to a purchase that could no longer cover it. Unpin it first."
  tab = open_small_office("/purchases?open=9", [:pin(on_lobby, flex)])
  tab.click("Remove")
  expect last_toast(tab) == refusal and steps.rows(tab).size == 3
  tab.click("Edit")
  tab.click("Also covers older editions")
  tab.click("Save")
  expect tab.texts(css("dialog .alert.danger")) == [refusal]
}

test "a form can't overwrite what another tab has saved meanwhile" {
  first = open_small_office("/purchases?open=9")
  first.click("Edit")
  second = open_tab("/purchases?open=9")
  second.click("Edit")
  second.type("Seats", "5")
  second.click("Save")
  expect first.is_disabled("Save") and first.has_text(css("dialog"), "changed in another tab")
}

test "removing a purchase uncovers just what it covered" {
  tab = open_imported("/purchases", ["K1,,Draw,2024", "K2,,Draw,2024", "K3,,Draw,2024"], [])
  enter_purchase(tab, "Box", "Draw 2024", 1, "Per machine")
  enter_purchase(tab, "Pack", "Draw 2024", 2, "Per machine")
  tab.click("Box")
  expect tab.texts(css("aside li a")) == ["Draw 2024 on K1"]
  tab.click("Remove")
  expect last_toast(tab)
    == "Purchase removed. 1 installation lost coverage. The shortfall went from 0 to 1."
  tab.click("Installations")
  expect steps.rows(tab) == [
    "Draw 2024 | K1 | Shared | Uncovered",
    "Draw 2024 | K2 | Shared | Pack",
    "Draw 2024 | K3 | Shared | Pack",
  ]
}

test "a purchase that nothing needs moves nothing, and stays spare" {
  tab = open_small_office("/installations")
  before = steps.rows(tab)
  tab.click("Purchases")
  enter_purchase(tab, "Solo", "Draw 2024", 1, "Per person")
  expect last_toast(tab) == "Purchase saved."
  expect steps.rows(tab).has("Solo | Draw 2024 | 1 person | 0 | 1")
  tab.click("Installations")
  expect steps.rows(tab) == before
}
