import time
import unicode
import ../engine/terms { Basis }
import ../register/changes { Change }
import ../register/records { Purchase, PurchaseId, Seats, Software }
import ./form_dialog { Forecast, FormDialog }
import ./software_field { SoftwareField }

// With no id it adds a purchase, and `start` is then only a suggestion.
pub view PurchaseForm(on.close, id: PurchaseId? = none, start: Purchase? = none) {
  var opened = start
  var name: Text = start?.name else ""
  var software: Software? = start?.software
  var basis: Basis = start?.basis else :per_machine
  var seats: Seats? = start?.seats else 1
  var covers_older = start?.covers_older else false
  var bought_on: time.Date? = start?.bought_on
  var notes: Text = start?.notes else ""

  // The forecast reads only the terms, so that it isn't worked out again at each letter of the
  // name.
  live terms: Purchase? = Purchase {
    name: "(unsaved)",
    software: try @software,
    basis: @basis,
    seats: try @seats,
    covers_older: @covers_older,
  }

  live purchase: Purchase? = Purchase {
    ..try @terms,
    name: unicode.trim(@name),
    bought_on: @bought_on,
    notes: unicode.trim(@notes),
  }

  <FormDialog
    title={if id is none { "New purchase" } else { "Edit purchase" }}
    change={@purchase.map(it => Change.save_purchase(id, it))}
    done="Purchase saved."
    is_stale={@opened != start}
    on.close={on.close()}
  >
    <label>
      "Name"
      <input
        required
        autofocus
        placeholder="An order number, or what you call it"
        value={edit @name}
      />
    </label>
    <SoftwareField software={edit @software}/>
    <label><input type="checkbox" checked={edit @covers_older}/>"Also covers older editions"</label>
    <div class="columns" style.--column-width="8rem">
      <label>"Seats" <input required inputmode="numeric" value={edit @seats}/></label>
      <label>
        "Counted"
        <select value={edit @basis}>
          for choice in Basis.all { <option value={choice.name}>{choice.label}</option> }
        </select>
      </label>
    </div>
    <small class={if @seats is none { "danger" } else { "muted" }}>
      match (@seats, @basis) {
        (none, _) => "Seats has to be a whole number from 1 to 1,000,000."
        (_, :per_machine) => "Each seat covers one installation, on any computer."
        (
          _,
          :per_person,
        ) => "Each seat covers one person on all their computers, but not a shared one."
      }
    </small>
    <div class="columns" style.--column-width="8rem">
      <label>"Bought on" <input type="date" value={edit @bought_on}/></label>
      <label>"Notes" <input placeholder="Vendor, invoice…" value={edit @notes}/></label>
    </div>
    <Forecast change={@terms.map(it => Change.save_purchase(id, it))}/>
  </FormDialog>
}
