import test_tabs { css, open_tab }
import ./steps { last_toast, open_small_office }

with test_tabs

test "buying what a gap suggests closes it, and the same program stays open" {
  tab = open_tab("/")
  expect tab.texts(css(".shortage strong"))
    == ["Draftline CAD 2026 is 1 short", "Draftline CAD 2024 is 1 short"]
  expect tab.texts(css(".shortage a")) == ["LAP-07", "DESK-02"]
  tab.click("Add purchase for Draftline CAD 2026")
  tab.type("Name", "Top-up")
  tab.click("Save")
  expect tab.texts(css("h1")) == ["4 installations have no license"]
  expect tab.texts(css(".shortage strong")) == ["Draftline CAD 2024 is 1 short"]
}

test "a new program is opened, with its editions in order" {
  tab = open_small_office("/?program=1")
  tab.click("Add program")
  tab.type("Name", "Write")
  tab.type("Edition 1", "One")
  tab.click("Add a newer edition")
  expect tab.is_focused("Edition 2")
  tab.type("Edition 2", "Two")
  tab.click("Save")
  expect tab.texts(css(".targets strong")) == ["Two", "One"]
}

test "reordering editions changes which ones count as older" {
  tab = open_small_office("/")
  tab.click("Program options")
  tab.click("Edit name and editions")
  tab.press_in(css("dialog li:first-child > button"), "enter")
  tab.press("down")
  tab.press("enter")
  tab.click("Save")
  expect tab.texts(css(".shortage strong")) == ["Draw 2020 is 1 short"]
}

test "an edition that's in use can't be swapped for a new one" {
  tab = open_small_office("/")
  tab.click("Program options")
  tab.click("Edit name and editions")
  tab.click("Remove edition 1")
  tab.click("Add a newer edition")
  tab.type("Edition 2", "2028")
  tab.click("Save")
  expect tab.is_visible("An edition can't be removed while it has purchases or installations.")
}

test "removing a program asks first, and says what goes with it" {
  tab = open_small_office("/")
  tab.click("Program options")
  tab.click("Remove program")
  expect tab.is_visible("Its 3 purchases and 4 installations go with it.")
  tab.click("Remove")
  expect last_toast(tab) == "Program removed."
  expect tab.texts(css("h1")) == ["Nothing is installed yet"]
}

test "a program isn't removed if another tab has added to it since the question" {
  first = open_small_office("/")
  first.click("Program options")
  first.click("Remove program")
  second = open_tab("/purchases")
  second.click("Add purchase")
  second.type("Name", "Extra")
  second.type("Program", "Draw 2024")
  second.click("Save")
  first.click("Remove")
  expect steps.rows(second).size == 4
  expect last_toast(first) == "Another tab has changed the register, so nothing was removed."
}

test "a gap suggests a seat for each uncovered installation" {
  tab = open_tab("/")
  tab.click(css(".program strong", text: "Folio PDF"))
  tab.click("Add purchase for Folio PDF 9")
  expect tab.value("Seats") == "2" and tab.is_visible("The shortfall goes from 5 to 3.")
}
