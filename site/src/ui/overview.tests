import test_tabs { BrowserTab, css, open_tab }
import ./steps { open_register, open_small_office }
import ../register/office { flex, named }
import ../register/register { Register }

with test_tabs

fn edit_saved(tab: BrowserTab, from: Str, to: Str) {
  saved = tab.stored(:unsent, "register") else ""
  expect saved.contains(from)
  tab.store(:unsent, "register", saved.replace(from, to))
}

test "a first visit shows the sample office, with the shortest programs first" {
  tab = open_tab("/")
  expect tab.texts(css("h1")) == ["5 installations have no license"]
  expect tab.texts(css(".figures dd")) == ["47", "42", "4", "1"]
  expect tab.texts(css(".program strong"))
    == ["Draftline CAD", "Folio PDF", "Pixelwright", "Ledgerly", "Quill Office"]
  expect tab.texts(css(".program .badge")) == ["2 short", "2 short", "1 short"]
  expect tab.texts(css(".program small")) == [
    "10 of 12 covered",
    "4 of 6 covered · 2 spare",
    "6 of 7 covered · 1 spare",
    "3 of 3 covered",
    "19 of 19 covered · 1 spare",
  ]
}

test "the diagram shows what covers each edition of the chosen program" {
  tab = open_tab("/")
  tab.click(css(".program strong", text: "Pixelwright"))
  expect tab.texts(css(".sources strong")) == ["Design team plan", "No license"]
  expect tab.texts(css(".sources small")) == ["4 of 5 people · Pro or older", "1 installation"]
  expect tab.texts(css(".targets strong")) == ["Pro", "Standard"]
  expect tab.texts(css(".targets small")) == ["5 installed", "2 installed"]
  expect tab.count(css(".diagram path.per-person")) == 2

  // The last of Standard's two installations is the one that's left over.
  expect tab.attribute(css(".diagram path.uncovered"), "d")
    == "M0 128 C50 128 50 132 100 132 V148 C50 148 50 144 0 144 Z"
}

test "the overview admits it when a search was cut short" {
  var records = office.small_office()
  _ = office.add_split_program(edit records, "Paint", 35)
  _ = office.add_split_program(edit records, "Write", 35)
  office.add_computer_with(edit records, office.draw_2024, none)
  tab = open_register("/", Register(records))
  expect tab.texts(css("h1")) == ["3 installations have no license"]
  expect tab.has_text(css("hgroup"), "might cover up to 2 more.")
  expect tab.texts(css(".card h2")) == ["Draw"] and tab.count(css(".card .alert")) == 0
  tab.click(css(".program strong", text: "Paint"))
  expect tab.has_text(css(".card"), "might cover up to 1 more.")
}

test "a saved doubt isn't believed" {
  tab = open_small_office("/", [:remove_purchase(named)])
  edit_saved(tab, `"doubts":[]`, `"doubts":[[1,1]]`)
  expect tab.texts(css("hgroup p"))
    == ["That's after moving flexible licenses around to make room."]
}

test "a program's bar is filled as far as it's covered" {
  tab = open_small_office("/", [:remove_purchase(flex)])
  expect tab.attribute(css(".meter > span"), "style") == "width: 75%;"
}

test "a spare seat covers those whom the saved assignments leave out" {
  tab = open_small_office("/")
  edit_saved(tab, `"assignments":[[11,8],[12,8],`, `"assignments":[`)
  expect tab.texts(css("h1")) == ["Every installation is covered"]
  tab.visit("/installations?open=12")
  expect tab.texts(css(".verdict strong")) == ["Covered by Named"]
}

test "saved assignments that give a seat to the wrong person are planned again" {
  tab = open_small_office("/")
  edit_saved(tab, `"assignments":[[11,8],[12,8],[13,9],`, `"assignments":[[12,9],[13,8],`)
  expect tab.texts(css("h1")) == ["Every installation is covered"]
}
