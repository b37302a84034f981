// Small views that several screens share.
import icons { Icon }
import ../engine/terms { Basis }
import ../register/records { InstallationId }
import ../store

// `is_gap` draws the unfilled part as something that's missing, and not as room to spare.
pub view Meter(filled: Int, total: Int, is_gap: Bool = false) {
  <span class="meter" class.gap={is_gap and filled < total} aria-hidden="true">
    <span style.width="{filled * 100 / max(total, 1)}%"></span>
  </span>
}

// The name of the purchase that covers an installation.
pub view CoveredBy(id: InstallationId) {
  if store.coverage.purchase_for(id) is some(covering) {
    purchase = store.records.purchases[covering]
    <BasisDot basis={purchase.basis}>
      {purchase.name}
      if store.records.pins.has(id) {
        <span role="img" aria-label="Pinned"><Icon name={icons.pin}/></span>
      }
    </BasisDot>
  } else {
    <span class="badge danger">"Uncovered"</span>
  }
}

pub view BasisDot(basis: Basis, children: view()) {
  <span class="basis" class.per-person={basis == :per_person}>children()</span>
}

pub view UncoveredCount(count: Int) {
  if count > 0 {
    <span class="badge danger">"{count}"</span>
  } else {
    <span class="muted">"0"</span>
  }
}
