import fields
import icons { Icon }
import locale
import extra/data_table { column }
import ../engine/terms { Basis }
import ../forms/purchase_form { PurchaseForm }
import ../register/records { PurchaseId }
import ../register/words
import ../store
import ./layout { Layout }
import ./links { InstallationLink }
import ./list_screen { AddButton, DetailPane, ListScreen, RowLink }
import ./parts { BasisDot, Meter }

pub data PurchaseRow { id: Int, name: Text, covers: Text, seats: Int, used: Int, spare: Int }

pub PurchaseRow is fields.Fields

live rows = store.records.purchases.map((id, purchase) => PurchaseRow {
  id: Int(id),
  name: purchase.name,
  covers: "{store.records.programs[purchase.software.program].name} {store.records.scope(purchase)}",
  seats: purchase.seats,
  used: store.coverage.seats_used(id),
  spare: store.coverage.seats_spare(id),
})

live columns = [
  column("name", "Purchase"),
  column("covers", "Covers", cell_class: "wrap"),
  column("seats", "Bought for"),
  column("used", "Used"),
  column("spare", "Spare"),
]

view Purchases(open: Int? = none) at "/purchases" in Layout {
  var is_adding = false
  live table = data_table.table(@rows, row => "{row.id}", @columns, default_sort: "covers")
  live opened = store.records.purchases.keys().first_where(id => Int(id) == open)

  <ListScreen title="Purchases" is_open={@opened is not none}>
    view buttons() {
      <AddButton on.click={@is_adding = true}>"Add purchase"</AddButton>
    }
    view detail() {
      if @opened is some(id) { <PurchasePane id={id} key={id}/> }
    }
    <div class="row"><data_table.Search table={@table}/></div>
    <data_table.Table table={@table} label="Purchases" empty="Add each license that you've bought.">
      view cell(row, field) {
        match field {
          "name" => <RowLink screen="purchases" id={row.id} open={open}>{row.name}</RowLink>
          "seats" => <Bought
            basis={store.records.purchases[PurchaseId(row.id)].basis}
            seats={row.seats}
          />
          else => "{@table.cell_text(row, field)}"
        }
      }
    </data_table.Table>
    <data_table.Footer table={@table}/>
  </ListScreen>
  if @is_adding { <PurchaseForm on.close={@is_adding = false}/> }
}

view Bought(basis: Basis, seats: Int) { <BasisDot basis={basis}>{basis.count(seats)}</BasisDot> }

view PurchasePane(id: PurchaseId) {
  var is_editing = false

  purchase = store.records.purchases.get(id) else return
  used = store.coverage.seats_used(id)

  <DetailPane title={purchase.name} screen="purchases">
    view buttons() {
      <button on.click={@is_editing = true}><Icon name={icons.pencil}/>"Edit"</button>
      <button class="ghost danger" on.click={store.make(:remove_purchase(id), "Purchase removed.")}>
        <Icon name={icons.trash_2}/>"Remove"
      </button>
    }
    <Meter filled={used} total={purchase.seats}/>
    <dl class="facts">
      <dt>"In use"</dt><dd>"{used} of {purchase.basis.count(purchase.seats)}"</dd>
      <dt>"Program"</dt>
      <dd>
        <a href="/?program={Int(purchase.software.program)}">
          {store.records.programs[purchase.software.program].name}
        </a>
      </dd>
      <dt>"Edition"</dt><dd>{store.records.scope(purchase)}</dd>
      if purchase.bought_on is some(day) { <dt>"Bought"</dt><dd>{locale.date(day)}</dd> }
      if not purchase.notes.is_empty() { <dt>"Notes"</dt><dd>{purchase.notes}</dd> }
    </dl>
    <Covered id={id}/>
  </DetailPane>
  if @is_editing {
    <PurchaseForm id={id} start={purchase} on.close={@is_editing = false}/>
  }
}

view Covered(id: PurchaseId) {
  live covered = store.coverage.covered_by(id)

  <section>
    <h3>"What it covers"</h3>
    if @covered.is_empty() { <p class="muted">"Nothing needs it at the moment."</p> }
    <ul class="list">
      for installation in @covered {
        user = store.records.user_of(store.records.installations[installation])
        <li>
          <div>
            <InstallationLink id={installation}>
              {store.records.describe(installation)}
            </InstallationLink>
            <small>{words.user_name(store.records, user)}</small>
          </div>
          if store.records.pins.has(installation) { <span class="badge">"Pinned"</span> }
        </li>
      }
    </ul>
  </section>
}
