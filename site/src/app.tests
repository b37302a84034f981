import test_tabs { css, open_tab, role }

with test_tabs

const screens: List<Text> = ["/", "/installations", "/purchases", "/people", "/computers"]

test "each link in the frame opens its screen, and is then the one that's marked" {
  tab = open_tab("/nowhere")
  for name in ["Installations", "Purchases", "People", "Computers", "Overview"] {
    tab.click(role(:link, name))
    expect tab.texts(css("nav[aria-label=Screens] [aria-current=page]")) == [name]
  }

  expect tab.address() == "/"
}

test "every screen fits a phone" {
  set_time_limit(120s)
  tab = open_tab("/")
  tab.resize(390, 800)
  for screen in screens {
    tab.visit(screen)
    expect not tab.overflows_horizontally(css("html"))
  }
}

test "clicking and typing at random breaks nothing" {
  set_time_limit(120s)
  tab = open_tab("/")
  for screen in screens {
    tab.visit(screen)
    tab.run_random_steps(40)
  }

  tab.visit("/")
  expect tab.count(css(".figures dd")) == 4 and tab.count(css("main .alert.danger")) == 0
}
