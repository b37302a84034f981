import icons { Icon }
import ../register/explanations { Offer, offers_for, why_uncovered }
import ../register/records { InstallationId }
import ../store
import ./links { ComputerLink, PersonLink, PurchaseLink }
import ./list_screen { DetailPane }

pub view InstallationPane(id: InstallationId) {
  installation = store.records.installations.get(id) else return
  offers = offers_for(store.coverage, id)

  <DetailPane title={store.records.title(installation.software)} screen="installations">
    <dl class="facts">
      <dt>"Computer"</dt>
      <dd><ComputerLink id={installation.computer}/></dd>
      <dt>"User"</dt>
      <dd>
        if store.records.user_of(installation) is some(user) {
          <PersonLink id={user}/>
        } else {
          "Shared"
        }
      </dd>
    </dl>
    <Verdict id={id} offers={offers}/>
    if not offers.is_empty() {
      <section>
        <h3>"Purchases of this program"</h3>
        <ul class="list offers">
          for offer in offers { <OfferRow offer={offer}/> }
        </ul>
      </section>
    }
  </DetailPane>
}

view Verdict(id: InstallationId, offers: [Offer]) {
  if store.coverage.purchase_for(id) is some(covering) {
    purchase = store.records.purchases[covering]
    <div class="verdict">
      <Icon name={icons.shield_check}/>
      <strong>"Covered by " <PurchaseLink id={covering}/></strong>
      <p>
        "{purchase.basis.label}, for {store.records.scope(purchase)}. "
        if store.records.pins.has(id) {
          "It's pinned by hand, and won't be moved."
        } else {
          "It may be moved to make room."
        }
      </p>
    </div>
  } else {
    <div class="verdict uncovered">
      <Icon name={icons.shield_alert}/>
      <strong>"Not covered"</strong>
      <p>{why_uncovered(offers)}</p>
    </div>
  }
}

view OfferRow(offer: Offer) {
  <li class.muted={offer.fit is :unsuited(_)}>
    <div>{store.records.purchases[offer.purchase].name}<small>{offer.fit.summary()}</small></div>
  </li>
}
