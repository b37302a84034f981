import test_tabs { css, role }
import ../register/inventory { read_inventory }
import ../register/office { flex, lobby, on_lobby }
import ../register/records { Computer }
import ./steps { open_small_office }

with test_tabs

const selected = "[role=tab][aria-selected=true]"

test "the Uncovered view lists what remains uncovered, and follows each change" {
  tab = open_small_office("/", [:pin(on_lobby, flex)])
  expect tab.texts(css("header nav .badge")) == ["1"]
  tab.click(css("header nav .badge"))
  expect tab.texts(css(selected)) == ["Uncovered"]
  expect steps.rows(tab) == ["Draw 2024 | Bo-desk | Bo | Uncovered"]
  tab.click("Draw 2024 on Bo-desk")
  tab.click("Pin to Named")
  expect steps.rows(tab) == ["Draw 2024 | Ann-laptop | Ann | Uncovered"]
  tab.click("Draw 2024 on Ann-laptop")
  tab.click("Uninstall")
  expect tab.is_visible("Nothing is uncovered.") and tab.count(css("header nav .badge")) == 0
}

test "a view of one's own lasts through a reload, until it's removed" {
  tab = open_small_office("/installations")
  tab.type("Search", "ann")
  expect tab.texts(css(selected)) == ["Unsaved"]
  tab.click("Save view")
  tab.type("Name", "uncovered")
  tab.click("Save")
  expect tab.is_visible("The name “uncovered” is already in use.")
  tab.type("Name", "Ann's")
  tab.click("Save")
  tab.visit("/installations")
  tab.click(role(:tab, "Ann's"))
  expect steps.rows(tab).size == 2
  tab.click("Remove view")
  expect tab.texts(css("[role=tab]")) == ["All", "Uncovered", "Pinned", "Unsaved"]
}

test "the export has just the rows of the view" {
  tab = open_small_office("/installations", [:pin(on_lobby, flex)])
  tab.click(role(:tab, "Pinned"))
  tab.click("Export CSV")
  expect tab.downloads()[0].text()
    == "\u{feff}Computer,User,Program,Edition,Covered by,Status\r\nLobby,,Draw,2020,Flex,pinned\r\n"
}

test "the export keeps a spreadsheet from changing a name that looks like a number" {
  tab = open_small_office("/installations", [:save_computer(lobby, Computer { name: "004217" })])
  tab.click("Export CSV")
  exported = tab.downloads()[0].text()
  expect exported.contains("'004217")
  expect read_inventory(exported).any(line => line.computer == "004217")
}
