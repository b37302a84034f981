// Puts the records in the engine's terms. Purchases and installations keep their positions.
import ../engine/terms { License, Need, Problem }
import ./records { Installation, InstallationId, Purchase, PurchaseId, Records }

pub spec fn describes(problem: Problem, records: Records) -> Bool {
  problem.licenses.size == records.purchases.size
    and problem.needs.size == records.installations.size
    and (every at, license in problem.licenses { is_license_at(records, at, license) })
    and every at, need in problem.needs { is_need_at(records, at, need) }
}

spec fn is_license_at(records: Records, at: Int, license: License) -> Bool {
  purchase = records.purchases.value_at(at)
  license.program == Int(purchase.software.program)
    and license.edition == records.edition_number(purchase.software)
    and license.covers_older == purchase.covers_older
    and license.basis == purchase.basis
    and license.seats == purchase.seats
}

spec fn is_need_at(records: Records, at: Int, need: Need) -> Bool {
  installation = records.installations.value_at(at)
  need.program == Int(installation.software.program)
    and need.edition == records.edition_number(installation.software)
    and need.user == records.user_of(installation).map(user => Int(user))
    and need.pin == position_of(records, records.pins.get(records.installations.key_at(at)))
}

pub fn problem_of(records: Records) -> Problem {
  claim describes(result, records)

  Problem {
    licenses: records.purchases.values().map(purchase => license_of(records, purchase)),
    needs: records.installations.keys().map(id => need_of(records, id)),
  }
}

pub fn license_of(records: Records, purchase: Purchase) -> License {
  License {
    program: Int(purchase.software.program),
    edition: records.known_edition(purchase.software),
    covers_older: purchase.covers_older,
    basis: purchase.basis,
    seats: purchase.seats,
  }
}

pub fn need_of(records: Records, id: InstallationId) -> Need {
  installation = records.installations[id]
  Need {
    program: Int(installation.software.program),
    edition: records.known_edition(installation.software),
    user: records.user_of(installation).map(user => Int(user)),
    pin: position_of(records, records.pins.get(id)),
  }
}

pub fn position_of(records: Records, purchase: PurchaseId?) -> Size? {
  Size(try records.purchases.position(try purchase))
}
