import ./office { ann, ann_desk, ann_laptop, named, old_box, on_ann_desk, on_ann_laptop }

test "a departure doesn't ask to release a pin to a per-machine seat" {
  var records = office.small_office()
  records.pins = Map.of_pairs([(on_ann_desk, old_box), (on_ann_laptop, named)])
  fates = Map.of_pairs([(ann_desk, Fate.shared), (ann_laptop, Fate.shared)])
  expect Departure { person: ann, fates }.personal_pins(records) == [on_ann_laptop]
}
