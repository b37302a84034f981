import test_tabs { css, open_tab }

test "a register is built from nothing, step by step" with test_tabs {
  tab = open_tab("/people")
  tab.click("Start your own register")
  expect tab.texts(css(".figures dd")) == ["0", "0", "0", "0"]

  tab.click("New program")
  tab.type("Name", "Write")
  tab.type("Edition 1", "7")
  tab.click("Save")
  tab.click("New purchase")
  tab.type("Name", "Order 1")
  tab.type("Program", "Write 7")
  tab.type("Seats", "3")
  tab.click("Save")
  for (step, name) in [("New person", "Ann"), ("New computer", "PC-1")] {
    tab.click(step)
    tab.type("Name", name)
    tab.press("enter")
  }

  expect tab.count(css("li.done")) == 4
  tab.click("New installation")
  tab.type("Program", "Write 7")
  tab.type("Installed on", "pc")
  tab.click("PC-1 · Shared")
  tab.click("Save")
  tab.reload()
  expect tab.texts(css("h1")) == ["Every installation is covered"]
  expect tab.texts(css(".figures dd")) == ["1", "1", "2", "0"]
}
