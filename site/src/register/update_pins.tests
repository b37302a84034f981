import ./edits { agreed, lines_of }
import ./office {
  ann_desk, draw_2020, flex, named, old_box, on_ann_desk, on_ann_laptop, on_bo_desk, on_lobby,
}

fn pinned(pins: List<(InstallationId, PurchaseId)>) -> Register {
  Register(Records { ..office.small_office(), pins: Map.of_pairs(pins) })
}

fn update_from(rows: [Text]) -> Update { Update { lines: lines_of(rows) } }

fn listed(update: Update, register: Register) -> List<(InstallationId, Reason)> {
  pins_ended_by(update, register).map((id, pin) => (id, pin.reason))
}

test "a change of edition keeps a pin that fits, and ends one that doesn't only by agreement" {
  before = pinned([(on_lobby, old_box), (on_bo_desk, flex)])
  update = update_from(["Lobby,,Draw,2024", "Bo-desk,Bo,Draw,2020"])
  expect listed(update, before) == [(on_lobby, :edition_not_covered)]
  expect before.after(:update(update)) fails :pin_would_break(_)

  after = before.after(agreed(update, before))
  expect after.records.pins == Map.of_pairs([(on_bo_desk, flex)])
  expect after.records.installations[on_bo_desk].software == draw_2020
  expect not after.coverage().is_covered(on_lobby) and after.coverage().shortfall() == 1
}

test "agreeing to lose one pin doesn't release another on the same installation" {
  update = Update {
    ..update_from(["Lobby,,Draw,2024"]),
    released: Map.of_pairs([(on_lobby, old_box)]),
  }

  expect pinned([(on_lobby, flex)]).after(:update(update)).records.pins.get(on_lobby) == flex
}

test "pins that would need too many seats end just where the user changes" {
  before = pinned([(on_ann_desk, named), (on_ann_laptop, named)])
  update = update_from(["Ann-laptop,Bo,Draw,2024"])
  expect listed(update, before) == [(on_ann_laptop, :too_few_seats(2))]
  after = before.after(agreed(update, before))
  expect after.records.pins.keys() == [on_ann_desk] and after.coverage().shortfall() == 1
}

test "a pinned per-person seat goes with a computer that's handed on" {
  before = pinned([(on_ann_laptop, named)])
  update = update_from(["Ann-laptop,Bo,Draw,2024"])
  expect listed(update, before).is_empty()
  after = before.after(agreed(update, before)).coverage()
  expect after.covered_by(named) == [on_ann_laptop, on_bo_desk] and after.shortfall() == 0
}

test "seats are counted without the pins that end for another reason" {
  before = pinned([(on_ann_desk, named), (on_ann_laptop, named)])
  handed_on = update_from(["Ann-laptop,Bo,Draw,2024"])
  expect listed(Update { ..handed_on, ticked: Set.of([ann_desk]) }, before)
    == [(on_ann_desk, :installation_goes)]
  expect listed(update_from(["Ann-laptop,Bo,,", "Ann-desk,Shared,,"]), before)
    == [(on_ann_desk, :computer_shared)]
}

test "all of a purchase's handed-on pins end, though one could have stayed" {
  before = pinned([(on_ann_desk, named), (on_ann_laptop, named)])
  expect listed(update_from(["Ann-desk,Bo,,", "Ann-laptop,Cy,,"]), before)
    == [(on_ann_desk, :too_few_seats(2)), (on_ann_laptop, :too_few_seats(2))]
  expect listed(update_from(["Ann-desk,Cy,,", "Ann-laptop,Cy,,"]), before).is_empty()
}

test "a pin ends with its installation, even if a new one could have had it" {
  before = pinned([(on_bo_desk, flex)])
  update = update_from(["Bo-desk,Bo,Draw,2016", "Bo-desk,Bo,Draw,2020"])
  expect listed(update, before) == [(on_bo_desk, :installation_goes)]
  expect before.after(:update(update)) fails :gone
  after = before.after(agreed(update, before))
  expect after.records.pins.is_empty() and after.coverage().shortfall() == 1
}
