// Why an installation is covered as it is.
import ../engine/terms { Mismatch }
import ./coverage { Coverage, may_cover }
import ./problem { license_of, need_of }
import ./records { InstallationId, PurchaseId }
import ./words

// How a purchase stands toward an installation.
pub type Fit = covering | spare(Int) | full | unsuited(Mismatch)

pub data Offer { key purchase: PurchaseId, fit: Fit }

// A seat is never called spare beside an uncovered installation that could use it.
pub spec fn is_true_of(coverage: Coverage, id: InstallationId, offer: Offer) -> Bool {
  is_allowed = may_cover(coverage.records, offer.purchase, id)
  match offer.fit {
    :covering => coverage.purchase_for(id) == offer.purchase
    :spare(seats) => is_allowed
      and seats == coverage.seats_spare(offer.purchase)
      and seats > 0
      and coverage.purchase_for(id) is not none
    :full => is_allowed and coverage.seats_spare(offer.purchase) == 0
    :unsuited(_) => not is_allowed
  }
}

// Each purchase of the installation's program, with those that could cover it first.
pub fn offers_for(coverage: Coverage, id: InstallationId) -> List<Offer> {
  claim every offer in result { is_true_of(coverage, id, offer) }
  claim every purchase, _ in coverage.records.purchases {
    if may_cover(coverage.records, purchase, id) {
      any offer in result { offer.purchase == purchase }
    }
  }

  purchases = coverage.records.purchases_of(coverage.records.installations[id].software.program)
  offers = purchases.map(purchase => Offer { purchase, fit: fit_of(coverage, purchase, id) })
  offers.sorted_by(offer => offer.fit is :unsuited(_))
}

fn fit_of(coverage: Coverage, purchase: PurchaseId, id: InstallationId) -> Fit {
  claim is_true_of(coverage, id, Offer { purchase, fit: result })

  if coverage.purchase_for(id) == purchase { return :covering }
  license = license_of(coverage.records, coverage.records.purchases[purchase])
  if license.mismatch(need_of(coverage.records, id)) is some(mismatch) {
    return :unsuited(mismatch)
  }

  spare = coverage.seats_spare(purchase)
  if spare > 0 { :spare(spare) } else { :full }
}

pub fn Fit.summary(self) -> Text {
  match self {
    :covering => "Covers it now"
    :spare(seats) => "{words.seats(seats)} spare"
    :full => "Every seat is in use"
    :unsuited(:other_program) => "For another program"
    :unsuited(:too_new) => "For an older edition"
    :unsuited(:too_old) => "Only for a newer edition"
    :unsuited(:no_user) => "Can't cover a shared computer"
  }
}

pub fn why_uncovered(offers: [Offer]) -> Text {
  if offers.is_empty() {
    "Nothing has been bought for this program."
  } else if offers.any(offer => offer.fit is not :unsuited(_)) {
    "Every seat that could cover it is pinned or needed elsewhere."
  } else if offers.any(offer => offer.fit == :unsuited(:no_user)) {
    "This edition's licenses are all per person, and this computer has no user."
  } else {
    "No purchase covers this edition."
  }
}
