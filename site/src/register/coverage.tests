import ./office { flex, named, old_box, on_ann_desk, on_ann_laptop, on_bo_desk, on_lobby }
import ./refusals { refusal }

test "wishes that overbook a purchase are overruled" {
  records = office.small_office()
  if refusal(records) is some(found) { fail found }
  coverage = Coverage(records, Map.of(records.installations.keys(), id => (id, named)))
  expect coverage.covered_by(named) == [on_ann_desk, on_ann_laptop]
  expect coverage.purchase_for(on_bo_desk) == flex and coverage.purchase_for(on_lobby) == old_box
  expect coverage.seats_used(named) == 1 and coverage.shortfall() == 0
}

test "a person takes one seat for all their computers, and a machine one for each installation" {
  var records = office.small_office()
  records.purchases[named].seats = 3
  records.purchases[flex].seats = 5
  if refusal(records) is some(found) { fail found }
  wished = [(on_ann_desk, named), (on_ann_laptop, named), (on_bo_desk, flex), (on_lobby, flex)]
  coverage = Coverage(records, Map.of_pairs(wished))
  expect [named, flex, old_box].map(id => (coverage.seats_used(id), coverage.seats_spare(id)))
    == [(1, 2), (2, 3), (0, 1)]
}
