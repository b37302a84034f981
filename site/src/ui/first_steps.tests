import test_tabs { css, open_tab }
import ../register/edits { sheet }
import ./steps { enter_purchase }

test "a register is built from nothing, step by step" with test_tabs {
  tab = open_tab("/people")
  tab.click("Start your own register")
  expect tab.texts(css(".figures dd")) == ["0", "0", "0", "0"]

  tab.click("New program")
  tab.type("Name", "Write")
  tab.type("Edition 1", "7")
  tab.click("Save")
  tab.click("New purchase")
  tab.type("Name", "Order 1")
  tab.type("Program", "Write 7")
  tab.type("Seats", "3")
  tab.click("Save")
  for (step, name) in [("New person", "Ann"), ("New computer", "PC-1")] {
    tab.click(step)
    tab.type("Name", name)
    tab.press("enter")
  }

  expect tab.count(css("li.done")) == 4
  tab.click("New installation")
  tab.type("Program", "Write 7")
  tab.type("Installed on", "pc")
  tab.click("PC-1 · Shared")
  tab.click("Save")
  tab.reload()
  expect tab.texts(css("h1")) == ["Every installation is covered"]
  expect tab.texts(css(".figures dd")) == ["1", "1", "2", "0"]
}

test "README.md's example runs as shown" with test_tabs {
  tab = open_tab("/")
  tab.click("Start your own register")
  tab.click("import it")
  rows: List<Text> = [
    "Ann-desk,Ann,Draw,2020", "Ann-laptop,Ann,Draw,2024", "Bo-desk,Bo,Draw,2024",
    "Lobby,,Draw,2020",
  ]
  tab.type(css("textarea"), sheet(rows))
  tab.click("Add to register")
  expect tab.texts(css("h1")) == ["4 installations have no license"]

  tab.click("Purchases")
  enter_purchase(tab, "Named", "Draw 2024", 1, "Per person", covers_older: true)
  enter_purchase(tab, "Old", "Draw 2020", 1, "Per machine")
  tab.click("Overview")
  expect tab.texts(css("h1")) == ["1 installation has no license"]
  expect tab.texts(css(".shortage :is(strong, a, button)"))
    == ["Draw 2024 is 1 short", "Bo-desk", "Add purchase"]

  tab.click("Installations")
  expect steps.rows(tab) == [
    "Draw 2020 | Ann-desk | Ann | Named",
    "Draw 2020 | Lobby | Shared | Old",
    "Draw 2024 | Ann-laptop | Ann | Named",
    "Draw 2024 | Bo-desk | Bo | Uncovered",
  ]
}
