import test_tabs { BrowserTab, css, open_tab }
import ../register/office { flex, on_lobby }
import ./steps { last_toast, open_small_office }

with test_tabs

const lobby_pane = "/installations?open=14"

fn verdict(tab: BrowserTab) -> Text { tab.texts(css(".verdict strong")).join("") }

test "a pin says what it cost, lasts through a reload, and can be removed" {
  tab = open_small_office(lobby_pane)
  tab.click("Pin to Flex")
  expect last_toast(tab)
    == "Pinned to Flex. 1 installation moved to another purchase. 1 installation lost coverage. The shortfall went from 0 to 1."
  tab.reload()
  expect verdict(tab) == "Covered by Flex"
  expect tab.is_visible("Without this pin, 1 more would be covered.")
  tab.click("Unpin")
  expect verdict(tab) == "Covered by Old"
  expect last_toast(tab)
    == "Unpinned. 1 installation moved to another purchase. The shortfall went from 1 to 0."
}

test "a pin can't take a seat that another pin has" {
  tab = open_small_office("/installations?open=13", [:pin(on_lobby, flex)])
  tab.click("Pin to Flex")
  expect last_toast(tab)
    == "Flex would have 1 seat, but its pins would need 2. Unpin something first."
  expect verdict(tab) == "Not covered" and tab.is_disabled("Undo")
}

test "upgrading an installation can leave it uncovered, unless it's pinned" {
  tab = open_small_office(lobby_pane)
  tab.type("Edition", "2024")
  expect verdict(tab) == "Not covered"
  tab.click("Undo")
  tab.click("Pin to Old")
  tab.type("Edition", "2024")
  expect last_toast(tab).ends_with("Unpin it first.")
  expect verdict(tab) == "Covered by Old" and tab.value("Edition") == "2"
}

test "uninstalling can be undone and redone by the keys" {
  tab = open_small_office(lobby_pane)
  tab.click("Uninstall")
  expect steps.rows(tab).size == 3 and tab.count(css("aside")) == 0
  tab.press("ctrl+z")
  expect steps.rows(tab).size == 4
  tab.press("ctrl+shift+z")
  expect steps.rows(tab).size == 3
}

test "two tabs keep each other's changes, and neither can undo the other's" {
  first = open_small_office(lobby_pane)
  second = open_tab("/installations?open=13")
  first.click("Pin to Flex")
  second.click("Uninstall")
  expect steps.rows(first) == steps.rows(second) and steps.rows(first).size == 3
  expect verdict(first) == "Covered by Flex" and first.is_disabled("Undo")
}
