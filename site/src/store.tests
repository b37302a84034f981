import test_tabs { BrowserTab, css }
import ./ui/steps { last_toast, open_small_office }

with test_tabs

const notice = "Your changes couldn't be saved on this device."

fn add_person(tab: BrowserTab, name: Str) {
  tab.click("Add person")
  tab.type("Name", name)
  tab.click("Save")
}

fn people(tab: BrowserTab) -> List<Text> { tab.texts(css(".row-link")) }

test "a dismissed notice comes back with each change that can't be saved" {
  tab = open_small_office("/people")
  tab.set_storage_full(true)
  add_person(tab, "Cy")
  for name in ["Di", "Ed"] {
    tab.click("Dismiss")
    expect not tab.is_visible(notice)
    add_person(tab, name)
    expect tab.is_visible(notice)
  }

  tab.click("Dismiss")
  tab.click("Undo")
  expect tab.is_visible(notice)

  tab.set_storage_full(false)
  add_person(tab, "Flo")
  expect not tab.is_visible(notice) and last_toast(tab) == "Person saved."
  tab.reload()
  expect people(tab) == ["A Ann", "B Bo", "C Cy", "D Di", "F Flo"]
}
