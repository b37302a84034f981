import test_tabs { css, open_tab, role }
import ../register/office { draw_2024, flex, lobby, named, on_ann_desk, on_ann_laptop }
import ../ui/steps { last_toast, open_imported, open_small_office }

with test_tabs

test "the preview shows who gets a freed seat, and removing does just that" {
  tab = open_small_office("/people?open=2", [:install(draw_2024, [lobby])])
  tab.click("Remove…")
  expect tab.texts(css(".freed li > *")) == ["Named Draw 2024", "1 freed, 0 spare after"]
  expect tab.texts(css(".shifts li > *"))
    == ["Draw 2024 on Bo-desk", "Moves to Named", "Draw 2024 on Lobby", "Covered by Flex"]
  expect tab.texts(css(".forecast")) == ["The shortfall goes from 1 to 0."]
  tab.click("Remove person")
  expect last_toast(tab).starts_with("Ann was removed.")
  tab.click("Installations")
  expect steps.rows(tab) == [
    "Draw 2020 | Lobby | Shared | Old",
    "Draw 2024 | Bo-desk | Bo | Named",
    "Draw 2024 | Lobby | Shared | Flex",
  ]
}

test "the preview follows what becomes of each computer, and Cancel changes nothing" {
  tab = open_small_office("/people?open=3")
  tab.click("Remove…")
  expect tab.texts(css(".freed li > *")) == ["Flex Draw 2024", "1 freed, 1 spare after"]
  tab.type(role(:field, "Bo-desk"), "Keep as it is, shared")
  expect tab.is_visible("No seats are freed.")
  tab.type(role(:field, "Bo-desk"), "Hand to Ann")
  expect tab.texts(css(".freed li > *")) == ["Flex Draw 2024", "1 freed, 1 spare after"]
  expect tab.texts(css(".shifts li > *")) == ["Draw 2024 on Bo-desk", "Moves to Named"]
  tab.click("Cancel")
  expect steps.rows(tab).size == 2 and tab.is_disabled("Undo")
}

test "each pin to the person's own seat is released only once it has been agreed to" {
  tab = open_small_office("/people?open=2", [:pin(on_ann_desk, named), :pin(on_ann_laptop, named)])
  tab.click("Remove…")
  tab.type(role(:field, "Ann-desk"), "Keep as it is, shared")
  expect tab.is_disabled("Remove person")
  expect tab.texts(css(".shifts li > *"))
    == ["Draw 2020 on Ann-desk", "Moves to Flex", "Draw 2024 on Bo-desk", "Moves to Named"]
  tab.click("Unpin from Ann's own seats: Draw 2020 on Ann-desk")
  expect tab.is_enabled("Remove person")
  tab.type(role(:field, "Ann-laptop"), "Keep as it is, shared")
  expect tab.is_disabled("Remove person") and tab.is_visible("Loses coverage")
}

test "the preview closes if another tab removes the person first" {
  first = open_small_office("/people?open=2")
  first.click("Remove…")
  second = open_tab("/people?open=2")
  second.click("Remove…")
  second.click("Remove person")
  expect first.count(css("dialog")) == 0 and steps.rows(first).size == 1
}

test "a computer that becomes shared doesn't take another's seat" {
  tab = open_imported(
    "/people",
    ["Ann-desk,Ann,Draw,2024", "Lobby,,Draw,2024"],
    [("Named", :per_person), ("Box", :per_machine)],
  )
  tab.click("Ann")
  tab.click("Remove…")
  tab.type(role(:field, "Ann-desk"), "Keep as it is, shared")
  expect tab.texts(css(".shifts li > *")) == ["Draw 2024 on Ann-desk", "Loses coverage"]
  tab.click("Remove person")
  expect last_toast(tab).ends_with("The shortfall went from 0 to 1.")
  tab.click("Installations")
  expect steps.rows(tab)
    == ["Draw 2024 | Ann-desk | Shared | Uncovered", "Draw 2024 | Lobby | Shared | Box"]
}

test "an agreement to unpin still counts after the computer is wiped and then kept again" {
  tab = open_small_office("/people?open=2", [:pin(on_ann_desk, named)])
  tab.click("Remove…")
  tab.type(role(:field, "Ann-desk"), "Keep as it is, shared")
  tab.click("Unpin from Ann's own seats: Draw 2020 on Ann-desk")
  tab.type(role(:field, "Ann-desk"), "Wipe it (1 installation)")
  tab.type(role(:field, "Ann-desk"), "Keep as it is, shared")
  expect tab.is_enabled("Remove person")
  tab.click("Remove person")
  expect last_toast(tab) == "Ann was removed. 2 installations moved to another purchase."
  tab.click("Installations")
  expect steps.rows(tab) == [
    "Draw 2020 | Ann-desk | Shared | Flex",
    "Draw 2020 | Lobby | Shared | Old",
    "Draw 2024 | Bo-desk | Bo | Named",
  ]
  tab.click("Computers")
  expect steps.rows(tab).has("Ann-laptop | Shared | 0 | 0")
}
