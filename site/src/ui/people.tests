import test_tabs { css, role }
import ../register/office { ann_desk, draw_2024, flex }
import ./steps { open_small_office }

with test_tabs

test "each person's computers and installations are counted" {
  tab = open_small_office("/people", [:remove_purchase(flex), :install(draw_2024, [ann_desk])])
  expect steps.rows(tab) == ["A Ann | Design | 2 | 3 | 0", "B Bo | Sales | 1 | 1 | 1"]
  tab.click("Ann")
  expect tab.texts(css("aside h3")) == ["Ann-desk", "Ann-laptop"]
  expect tab.texts(css("aside li a")) == ["Draw 2020", "Draw 2024", "Draw 2024"]
}

test "a new person needs a name of their own, and can be given a computer" {
  tab = open_small_office("/people")
  tab.click("Add person")
  tab.type("Name", "  ")
  tab.click("Save")
  expect tab.is_visible("A name can't be blank.")
  tab.type("Name", "ann")
  tab.click("Save")
  expect tab.is_visible("The name “ann” is already in use.")
  tab.type("Name", "Cy")
  tab.type(role(:field, "Team"), "Legal")
  tab.click("Save")
  tab.click("Cy")
  tab.click("Add computer")
  tab.type("Name", "Cy-desk")
  tab.click("Save")
  expect steps.rows(tab)[2..] == ["C Cy | Legal | 1 | 0 | 0"]
}
