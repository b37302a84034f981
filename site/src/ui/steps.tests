// What the page tests share. register/office.tests describes the small office.
import json
import test_tabs { BrowserTab, css, open_tab }
import ../engine/terms { Basis }
import ../register/changes { Change }
import ../register/edits { importing }
import ../register/office { office_after }
import ../register/records { Purchase, Records }
import ../register/register { Register }

pub fn open_small_office(address: Str, changes: [Change] = []) -> BrowserTab {
  open_register(address, office_after(changes))
}

// An empty register, after importing these rows and buying one seat of their edition under each
// name.
pub fn open_imported(address: Str, rows: [Text], purchases: [(Text, Basis)]) -> BrowserTab {
  var register = Register(Records {}).after(importing(rows))
  software = register.records.installations.value_at(0).software
  for (name, basis) in purchases {
    register = register.after(:save_purchase(none, Purchase { name, software, basis, seats: 1 }))
  }

  open_register(address, register)
}

pub fn open_register(address: Str, register: Register) -> BrowserTab {
  tab = open_tab("/")
  tab.store(:unsent, "register", json.encode(register))
  tab.visit(address)
  tab
}

// This starts on People.
pub fn enter_person(tab: BrowserTab, name: Str) {
  tab.click("Add person")
  tab.type("Name", name)
  tab.click("Save")
}

// This starts on Purchases. `counted` is "Per machine" or "Per person".
pub fn enter_purchase(
  tab: BrowserTab,
  name: Str,
  software: Str,
  seats: Int,
  counted: Str,
  covers_older: Bool = false,
) {
  tab.click("Add purchase")
  tab.type("Name", name)
  tab.type("Program", software)
  if covers_older { tab.click("Also covers older editions") }
  tab.type("Seats", "{seats}")
  tab.type("Counted", counted)
  tab.click("Save")
}

// Each row of the table in this part of the page, with its cells joined by " | ".
pub fn rows(tab: BrowserTab, part: Str = "body") -> List<Text> {
  tab.texts(css("{part} tbody :is(td, th)"))
    .chunks(tab.count(css("{part} thead th")))
    .list()
    .map(cells => cells.join(" | "))
}

// The newest toast is drawn first, and ends with its close button.
pub fn last_toast(tab: BrowserTab) -> Text { tab.texts(css(".toast"))[0].replace("×", "").trim() }
