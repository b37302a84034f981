import json
import test_tabs { css, open_tab, role }
import ./register/office { flex, office_after, on_lobby }
import ./register/records { Records }
import ./register/register { Register }
import ./ui/steps { open_small_office }

with test_tabs

const screens: List<Text> = ["/", "/installations", "/purchases", "/people", "/computers"]

test "each link in the frame opens its screen, and is then the one that's marked" {
  tab = open_tab("/nowhere")
  for name in ["Installations", "Purchases", "People", "Computers", "Overview"] {
    tab.click(role(:link, name))
    expect tab.texts(css("nav[aria-label=Screens] [aria-current=page]")) == [name]
  }

  expect tab.address() == "/"
}

test "every screen fits a phone" {
  set_time_limit(120s)
  tab = open_tab("/")
  tab.resize(390, 800)
  for screen in screens {
    tab.visit(screen)
    expect not tab.overflows_horizontally(css("html"))
  }
}

test "clicking and typing at random breaks nothing" {
  set_time_limit(5m)
  tab = open_tab("/")
  for screen in screens {
    tab.visit(screen)
    tab.run_random_steps(40)
  }

  tab.visit("/")
  expect tab.count(css(".figures dd")) == 4 and tab.count(css("main .alert.danger")) == 0
}

test "another tab can empty the register under any open pane or form" {
  (address, button) = each(
    ("/", "Add purchase for Draw 2024"),
    ("/installations?open=14", "Add installations"),
    ("/purchases?open=9", "Edit"),
    ("/people?open=2", "Remove…"),
    ("/computers?open=4", "Install a program"),
  )
  tab = open_small_office(address, [:pin(on_lobby, flex)])
  tab.click(button)
  tab.store(:unsent, "register", json.encode(Register(Records {})))
  expect tab.count(css("aside, .program, .row-link")) == 0 and tab.count(css("h1")) == 1
}

test "no dialog changes a record that another tab has put in place of the one that it shows" {
  (address, buttons, name) = each(
    ("/", "Program options,Remove program", "Draw"),
    ("/", "Program options,Edit name and editions", "Draw"),
    ("/purchases?open=9", "Edit", "Flex"),
    ("/people?open=3", "Edit", "Bo"),
    ("/people?open=3", "Remove…", "Bo"),
    ("/computers?open=7", "Edit", "Lobby"),
  )
  tab = open_small_office(address)
  for button in buttons.split(',') { tab.click(button) }
  other = json.encode(office_after([])).replace("\"{name}\"", `"Another"`)
  tab.store(:unsent, "register", other)
  is_shown = tab.has_text(css("dialog"), "Another")
  accept = css("dialog button:is(.primary, .danger, [data-destructive])")
  if tab.is_enabled(accept) { tab.click(accept) }
  expect (tab.stored(:unsent, "register") != other) == is_shown
}
