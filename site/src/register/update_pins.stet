// Which pins an update would end, and why.
import ./coverage { may_cover }
import ./problem { license_of, need_of }
import ./records { InstallationId, PersonId, PurchaseId, Records }
import ./register { Register }
import ./update { Update }

pub type Reason =
  | installation_goes
  | edition_not_covered
  | computer_shared
  | too_few_seats(needed: Int)

pub data EndedPin { purchase: PurchaseId, reason: Reason }

pub type EndedPins = Map<InstallationId, EndedPin>

pub fn pins_ended_by(update: Update, register: Register) -> EndedPins {
  var after = copy register.records
  update.apply(edit after)
  ended_pins(register.records, after)
}

fn ended_pins(before: Records, after: Records) -> EndedPins {
  claim every id, pin in result { before.pins.get(id) == pin.purchase }
  claim every id, purchase in before.pins { result.has(id) or may_cover(after, purchase, id) }

  // She's never asked for a pin that still fits, unless its per-person seat would change hands.
  claim every id, pin in result {
    if may_cover(after, pin.purchase, id) {
      after.purchases[pin.purchase].basis == :per_person
        and user_of(after, id) != user_of(before, id)
    }
  }

  var ended = EndedPins(), holders = Map<PurchaseId, Set<PersonId?>>()
  for id, purchase in before.pins {
    if misfit(after, id, purchase) is some(reason) {
      ended[id] = EndedPin { purchase, reason }
    } else {
      holders.get_or_insert(purchase, Set()).add(user_of(after, id))
    }
  }

  for id, purchase in before.pins {
    if ended.has(id) or user_of(after, id) == user_of(before, id) { continue }
    bought = after.purchases[purchase]
    needed = holders[purchase].size
    if bought.basis == :per_person and needed > bought.seats {
      ended[id] = EndedPin { purchase, reason: :too_few_seats(needed) }
    }
  }

  ended
}

// Why a purchase can't cover an installation any more, however many seats it has.
fn misfit(after: Records, id: InstallationId, purchase: PurchaseId) -> Reason? {
  claim (result is none) == may_cover(after, purchase, id)

  if not after.installations.has(id) { return :installation_goes }
  match try license_of(after, after.purchases[purchase]).mismatch(need_of(after, id)) {
    :no_user => :computer_shared
    :other_program | :too_new | :too_old => :edition_not_covered
  }
}

fn user_of(records: Records, id: InstallationId) -> PersonId? {
  records.user_of(records.installations[id])
}
