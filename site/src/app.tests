import test_tabs { css, open_tab }

with test_tabs

test "a first visit shows the sample office, with the shortest programs first" {
  tab = open_tab("/")
  expect tab.texts(css("h1")) == ["5 installations have no license"]
  expect tab.texts(css(".figures dd")) == ["47", "42", "4", "1"]
  expect tab.texts(css(".program strong"))
    == ["Draftline CAD", "Folio PDF", "Pixelwright", "Ledgerly", "Quill Office"]
  expect tab.texts(css(".program .badge")) == ["2 short", "2 short", "1 short"]
  expect tab.texts(css(".program small")) == [
    "10 of 12 covered",
    "4 of 6 covered · 2 spare",
    "6 of 7 covered · 1 spare",
    "3 of 3 covered",
    "19 of 19 covered · 1 spare",
  ]
}
