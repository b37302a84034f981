import json
import test_tabs { BrowserTab, css, open_tab, wait }
import ../register/office { flex, office_after, on_lobby }
import ./steps { enter_person, open_small_office }

with test_tabs

fn restore(tab: BrowserTab, backup: Str) {
  tab.add_file("backup.json", "application/json", backup)
  tab.click("Data")
  tab.click("Restore a backup…")
  tab.drop_files(css(".drop-zone"), ["backup.json"])
}

fn backup_of_pinned_office() -> Text {
  tab = open_small_office("/", [:pin(on_lobby, flex)])
  tab.click("Data")
  tab.click("Download a backup")
  tab.downloads()[0].text()
}

test "a backup brings the register and its pins to another browser" {
  backup = backup_of_pinned_office()
  tab = open_tab("/", browser: "laptop")
  restore(tab, backup)
  expect tab.texts(css(".figures dd")) == ["4", "3", "1", "1"]
}

test "a backup whose assignments are poor is planned again" {
  backup = json.encode(office_after([]))
  poor = backup.replace("[[11,8],[12,8],[13,9],", "[[12,9],[13,8],")
  expect poor != backup
  tab = open_tab("/")
  restore(tab, poor)
  expect tab.texts(css("h1")) == ["Every installation is covered"]
}

test "a backup that's damaged, or whose pins overbook a purchase, is refused" {
  backup = backup_of_pinned_office()
  tab = open_tab("/", browser: "laptop")
  restore(
    tab,
    each(
      "not JSON",
      backup.replace(`"pins":[[14,9]]`, `"pins":[[14,9],[13,9]]`),
      backup.replace(`"2024"}`, `"2024"},{"id":2,"name":"2026"}`),
    ),
  )
  expect tab.is_visible("That isn't a backup of a register, or it's damaged.")
}

test "one's own work is only replaced after asking, and can be brought back" {
  tab = open_small_office("/people")
  for (answer, people_left) in [("Cancel", 2), ("Replace", 12)] {
    tab.click("Data")
    tab.click("Load the sample office")
    tab.click(answer)
    expect steps.rows(tab).size == people_left
  }

  tab.click("Undo")
  expect steps.rows(tab).size == 2
}

fn ask_to_replace(tab: BrowserTab, way: Str) {
  if way == "Restore a backup…" {
    restore(tab, json.encode(Register(Records {})))
  } else {
    tab.click("Data")
    tab.click(way)
  }
}

const ways_to_replace: List<Text> = [
  "Load the sample office",
  "Start an empty register",
  "Restore a backup…",
]

test "the question gives each limit of its undo, and advises a backup" {
  way = each(ways_to_replace)
  tab = open_small_office("/people")
  before = tab.stored(:unsent, "register")
  ask_to_replace(tab, way)
  expect tab.texts(css("dialog p")) == [
    "Everything in it now is removed. You can undo that until you close or reload this tab, make a change in another tab, or make 100 more changes. To be safe, cancel and download a backup first, from the Data menu.",
  ]
  tab.click("Cancel")
  expect tab.stored(:unsent, "register") == before and tab.is_disabled("Undo")

  ask_to_replace(tab, way)
  tab.click("Replace")
  expect tab.stored(:unsent, "register") != before
  tab.click("Undo")
  expect tab.stored(:unsent, "register") == before
}

// What may happen after a replacement, and the words by which the question would warn of it.
table Event           | warning: Str {
  reload              | "reload this tab"
  change_elsewhere    | "a change in another tab"
  hundred_changes     | "100 more changes"
  ninety_nine_changes | "99 more changes"
  look_elsewhere      | "open another tab"
  other_screen        | "leave this screen"
  long_wait           | "a day"
}

fn add_people(tab: BrowserTab, count: Int) {
  for number in 0..count { enter_person(tab, "Person {number}") }
}

test "the old register can be brought back after just those events that the question doesn't name" {
  set_time_limit(120s)
  event = each(Event.all)
  tab = open_small_office("/people")
  before = tab.stored(:unsent, "register")
  ask_to_replace(tab, "Start an empty register")
  is_named = tab.has_text(css("dialog"), event.warning)
  tab.click("Replace")
  match event {
    :reload => tab.reload()
    :change_elsewhere => add_people(open_tab("/people"), 1)
    :hundred_changes => add_people(tab, 100)
    :ninety_nine_changes => add_people(tab, 99)
    :look_elsewhere => open_tab("/").close()
    :other_screen => tab.click("Purchases")
    :long_wait => wait(24h)
  }

  while tab.is_enabled("Undo") { tab.click("Undo") }
  expect (tab.stored(:unsent, "register") == before) == not is_named
}

test "the page says when it can't read what was saved" {
  tab = open_tab("/")
  tab.store(:unsent, "register", "[]")
  expect tab.has_text(css("main"), "The saved register couldn't be read")
  expect tab.count(css(".badge")) == 0
}

// All of the manager's work is there, but for its last character.
fn cut_short() -> Text {
  whole = json.encode(office_after([]))
  whole.first_bytes(whole.size - 1)
}

test "a register that can't be read is what a backup holds, and is only replaced after asking" {
  tab = open_tab("/")
  tab.store(:unsent, "register", cut_short())
  tab.click("Data")
  tab.click("Download a backup")
  expect tab.downloads()[0].text() == cut_short()
  for (answer, is_kept) in [("Cancel", true), ("Replace", false)] {
    tab.click("Data")
    tab.click("Start an empty register")
    tab.click(answer)
    expect (tab.stored(:unsent, "register") == cut_short()) == is_kept
  }

  expect tab.texts(css("h1")) == ["Nothing is installed yet"] and tab.is_disabled("Undo")
}

test "whatever is done, a register that can't be read stays until the manager has been asked" {
  set_time_limit(5m)
  tab = open_tab(each("/", "/installations?open=34", "/purchases?open=38"))
  tab.store(:unsent, "register", cut_short())
  for _ in 0..40 {
    was_asked = tab.is_visible("Replace this register?")
    tab.run_random_steps(1)
    is_kept = tab.stored(:unsent, "register") == cut_short()
    expect is_kept or was_asked
    if not is_kept { break }
  }
}
