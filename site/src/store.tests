import json
import test_tabs { BrowserTab, css, role }
import ./register/office { office_after }
import ./ui/steps { enter_person, last_toast, open_small_office }

with test_tabs

const notice = "Your changes couldn't be saved on this device."

test "a change that the browser couldn't keep isn't called saved" {
  tab = open_small_office("/people")
  tab.set_storage_full(true)
  enter_person(tab, "Cy")
  expect tab.is_visible(notice)
  expect tab.count(css(".toast")) == 0
}

test "a whole register, an undo or a redo that the browser couldn't keep isn't called done" {
  tab = open_small_office("/people")
  tab.set_storage_full(true)

  // Without this, the undo would go back to what's already saved.
  enter_person(tab, "Cy")

  tab.click("Data")
  tab.click("Load the sample office")
  for button in ["Replace", "Undo", "Redo"] {
    tab.click(button)
    expect tab.is_visible(notice)
    expect tab.count(css(".toast")) == 0
  }
}

test "a dismissed notice comes back with each change that can't be saved" {
  tab = open_small_office("/people")
  tab.set_storage_full(true)
  enter_person(tab, "Cy")
  for name in ["Di", "Ed"] {
    tab.click("Dismiss")
    expect not tab.is_visible(notice)
    enter_person(tab, name)
    expect tab.is_visible(notice)
  }

  tab.click("Dismiss")
  tab.click("Undo")
  expect tab.is_visible(notice)

  tab.set_storage_full(false)
  enter_person(tab, "Flo")
  expect not tab.is_visible(notice) and last_toast(tab) == "Person saved."
  tab.reload()
  expect tab.texts(css(".row-link")) == ["A Ann", "B Bo", "C Cy", "D Di", "F Flo"]
}

// Every way of saving, and all that bears on the notice.
type Step = add | remove | undo | redo | load_sample | start_empty | restore | dismiss | fill | free

type Steps = List<Step> where it.size <= 6

fn take_step(tab: BrowserTab, step: Step, name: Str) {
  match step {
    :add => enter_person(tab, name)
    :remove => {
      tab.click(role(:link, "Computers"))
      if tab.count(css(".row-link")) > 0 {
        tab.click(css("tbody tr:first-child .row-link"))
        tab.click("Remove")
      }

      tab.click(role(:link, "People"))
    }
    :undo => press_if_offered(tab, "Undo")
    :redo => press_if_offered(tab, "Redo")
    :load_sample | :start_empty => {
      tab.click("Data")
      tab.click(
        if step == :load_sample { "Load the sample office" } else { "Start an empty register" }
      )
    }
    :restore => {
      tab.add_file("backup.json", "application/json", json.encode(office_after([])))
      tab.click("Data")
      tab.click("Restore a backup…")
      tab.type(css("input[type=file]"), "backup.json")
    }
    :dismiss => if tab.is_visible(notice) { tab.click(css("[role=alert] button", text: "Dismiss")) }
    :fill | :free => tab.set_storage_full(step == :fill)
  }

  press_if_offered(tab, "Replace")
}

fn press_if_offered(tab: BrowserTab, button: Str) {
  if tab.is_visible(button) and tab.is_enabled(button) { tab.click(button) }
}

// The register that the tab is showing.
fn shown(tab: BrowserTab) -> Text {
  tab.click("Data")
  tab.click("Download a backup")
  tab.downloads().last()?.text() else panic("a backup was downloaded")
}

test "after any change, the notice shows just if the browser doesn't have that change" (
  steps: Steps,
) {
  set_time_limit(120s)
  tab = open_small_office("/people")
  tab.set_storage_full(true)
  enter_person(tab, "Cy")
  tab.click("Dismiss")
  var before = shown(tab)
  for at, step in steps {
    take_step(tab, step, "Person {at}")
    is_warned = tab.is_visible(notice)
    after = shown(tab)
    if after != before {
      expect is_warned == (tab.stored(:unsent, "register") != after)
    }

    before = after
  }
}
