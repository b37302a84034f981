import ./office { draw, draw_2020, draw_2024, flex, named, office_after, old_box, on_lobby }

test "each ribbon runs from its purchase's bar to its edition's" {
  register = office_after([:pin(on_lobby, flex)])
  flow = Flow(register.coverage(), draw)

  // There are four rows of 56 on the left, and two of 112 on the right.
  expect flow.sources.map(it => it.subject) == [named, flex, old_box, none]
  expect flow.sources.map(it => (it.top, it.height))
    == [(12.0, 32.0), (76.0, 16.0), (140.0, 0.0), (188.0, 16.0)]
  expect flow.targets.map(it => (it.subject, it.top, it.height))
    == [(draw_2024, 40.0, 32.0), (draw_2020, 152.0, 32.0)]
  expect flow.ribbons.map(it => (it.from, it.to, it.thickness))
    == [(12.0, 40.0, 16.0), (28.0, 152.0, 16.0), (76.0, 168.0, 16.0), (188.0, 56.0, 16.0)]
}
