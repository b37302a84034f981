import ./departure { Departure, Fate }
import ./office { ann, ann_laptop, bo, flex, named, office_after }

test "a seat that someone else leaves for the freed one is listed too" {
  before = office_after([])
  fates = Map.of_pairs([(ann_laptop, Fate.handed_to(bo))])
  after = before.after(:depart(Departure { person: ann, fates }))
  expect freed_by(ann, before.coverage(), after.coverage()) == [
    Freed { purchase: named, seats: 1, spare_before: 0, spare_after: 0 },
    Freed { purchase: flex, seats: 0, spare_before: 0, spare_after: 1 },
  ]
}
