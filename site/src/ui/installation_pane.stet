import icons { Icon }
import ../register/explanations { Offer, offers_for, why_uncovered }
import ../register/records { EditionId, InstallationId }
import ../store
import ./links { ComputerLink, PurchaseLink, UserLink }
import ./list_screen { DetailPane }

pub view InstallationPane(id: InstallationId) {
  installation = store.records.installations.get(id) else return
  offers = offers_for(store.coverage, id)

  <DetailPane title={store.records.title(installation.software)} screen="installations">
    view buttons() {
      <button class="ghost danger" on.click={store.make(:uninstall(id), "Uninstalled.")}>
        <Icon name={icons.trash_2}/>"Uninstall"
      </button>
    }
    <dl class="facts">
      <dt>"Computer"</dt>
      <dd><ComputerLink id={installation.computer}/></dd>
      <dt>"User"</dt>
      <dd><UserLink user={store.records.user_of(installation)}/></dd>
      <dt>"Edition"</dt>
      <dd>
        <select
          aria-label="Edition"
          value={Int(installation.software.edition)}
          on.change={store.make(:change_edition(id, EditionId(value)), "Edition changed.")}
        >
          for software in store.records.newest_first(installation.software.program)
              key software.edition {
            <option value={Int(software.edition)}>{store.records.edition_name(software)}</option>
          }
        </select>
      </dd>
    </dl>
    <Verdict id={id} offers={offers}/>
    if store.records.pins.has(id) { <PinCost id={id}/> }
    if not offers.is_empty() {
      <section>
        <h3>"Purchases of this program"</h3>
        <ul class="list offers">
          for offer in offers { <OfferRow id={id} offer={offer}/> }
        </ul>
      </section>
    }
  </DetailPane>
}

view Verdict(id: InstallationId, offers: [Offer]) {
  if store.coverage.purchase_for(id) is some(covering) {
    purchase = store.records.purchases[covering]
    <div class="verdict">
      <Icon name={icons.shield_check}/>
      <strong>"Covered by " <PurchaseLink id={covering}/></strong>
      <p>
        "{purchase.basis.label}, for {store.records.scope(purchase)}. "
        if store.records.pins.has(id) {
          "It's pinned by hand, and won't be moved."
        } else {
          "It may be moved to make room."
        }
      </p>
    </div>
  } else {
    <div class="verdict uncovered">
      <Icon name={icons.shield_alert}/>
      <strong>"Not covered"</strong>
      <p>{why_uncovered(offers)}</p>
    </div>
  }
}

view PinCost(id: InstallationId) {
  unpinned = store.preview(:unpin(id)) else return
  cost = store.coverage.shortfall() - unpinned.shortfall()

  if cost > 0 {
    <p class="alert warning">"Without this pin, {cost} more would be covered."</p>
  }
}

view OfferRow(id: InstallationId, offer: Offer) {
  live name = store.records.purchases[offer.purchase].name
  live is_pinned = store.records.pins.get(id) == offer.purchase

  fn toggle_pin() {
    if @is_pinned {
      store.make(:unpin(id), "Unpinned.")
    } else {
      store.make(:pin(id, offer.purchase), "Pinned to {@name}.")
    }
  }

  <li class.muted={offer.fit is :unsuited(_)}>
    <div>{@name}<small>{offer.fit.summary()}</small></div>
    if offer.fit is not :unsuited(_) {
      <button
        class="small"
        aria-label={if @is_pinned { "Unpin" } else { "Pin to {@name}" }}
        on.click={toggle_pin()}
      >
        if @is_pinned { <Icon name={icons.pin_off}/>"Unpin" } else { <Icon name={icons.pin}/>"Pin" }
      </button>
    }
  </li>
}
