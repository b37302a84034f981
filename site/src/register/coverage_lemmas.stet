// Why the seats that the page counts are those that the engine's rules are about.
part of coverage

spec fn seats_taken(coverage: Coverage, license: Int) -> Int {
  if rules.is_personal(coverage.problem, license) {
    coverage.settlement.holders[license].size
  } else {
    matching.load(coverage.settlement.assignment, license)
  }
}

proof fn machines_are_the_load(coverage: Coverage, purchase: PurchaseId, license: Int) {
  require coverage.records.purchases.position(purchase) == license
  claim coverage.records.installations.keys().count(id => coverage.purchase_for(id) == purchase)
    == matching.load(coverage.settlement.assignment, license)
}

proof fn users_are_the_holders(
  coverage: Coverage,
  purchase: PurchaseId,
  license: Int,
  users: Set<PersonId?>,
) {
  require coverage.records.purchases.position(purchase) == license
  require rules.is_personal(coverage.problem, license) and coverage.are_users_of(purchase, users)
  claim users.size == coverage.settlement.holders[license].size

  holders = coverage.settlement.holders[license]
  prove every at, need in coverage.problem.needs {
    if coverage.settlement.assignment[at] == license {
      need.user is some(user) and users.has(PersonId(user))
    }
  } by {
    prove coverage.purchase_for(coverage.records.installations.key_at(at)) == purchase
  }

  prove every user in users.keys() { user is some(person) and holders.has(Int(person)) }
  pigeonhole(holders, user => some(PersonId(user)), users.keys())
  pigeonhole(users.keys(), user => user, holders.map(user => some(PersonId(user))))
}

proof fn spare_seats_are_of_no_use(coverage: Coverage, purchase: PurchaseId, license: Int) {
  require coverage.records.purchases.position(purchase) == license
  claim seats_taken(coverage, license) <= coverage.records.purchases[purchase].seats
  claim seats_taken(coverage, license) == coverage.records.purchases[purchase].seats
    or coverage.covers_all_that_suits(purchase)
}
