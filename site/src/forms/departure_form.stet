// Removes a person, after showing what that would do.
import ../register/changes { Change }
import ../register/coverage { Coverage }
import ../register/departure { Departure, Fate }
import ../register/freed { Freed, freed_by }
import ../register/impact { Impact, Shift }
import ../register/records { ComputerId, InstallationId, PersonId }
import ../register/words
import ../store
import ./form_dialog { FormDialog, ShortfallChange }

pub view DepartureForm(person: PersonId, name: Str, on.close) {
  var fates = Map<ComputerId, Fate>()

  // The pins themselves are kept, so that a tick doesn't release others that turn up later.
  var agreed: List<InstallationId> = []

  live pins = Departure { person, fates: @fates }.personal_pins(store.records)
  live has_agreed = @pins.all(id => @agreed.has(id))
  live change = Change.depart(Departure { person, fates: @fates, released: @pins })
  live after = store.preview(@change)

  <FormDialog
    title="{name} is leaving"
    change={if @has_agreed { @change } else { none }}
    done="{name} was removed."
    submit="Remove person"
    on.close={on.close()}
  >
    for id, computer in store.records.computers if computer.user == person {
      <FateField
        id={id}
        name={computer.name}
        person={person}
        fate={@fates.get(id) else :wiped}
        on.choose={@fates[id] = value}
      />
    }
    if @after is some(after) {
      <Preview person={person} after={after}/>
    }
    if not @pins.is_empty() {
      <label>
        <input
          type="checkbox"
          checked={@has_agreed}
          on.change={@agreed = if checked { @pins } else { [] }}
        />
        "Unpin from {name}'s own seats: {@pins.map(id => store.records.describe(id)).join(", ")}"
      </label>
    }
  </FormDialog>
}

fn code(fate: Fate) -> Text {
  match fate {
    :wiped => "wiped"
    :shared => "shared"
    :handed_to(heir) => "{Int(heir)}"
  }
}

view FateField(id: ComputerId, name: Str, person: PersonId, fate: Fate, on.choose: Fate) {
  live heirs =
    store.people_by_name.filter(other => other != person).map(heir => Fate.handed_to(heir))
  live choices: List<Fate> = [Fate.wiped, Fate.shared] + @heirs
  live installed = store.records.installed(it => it.computer == id).size

  <label>
    {name}
    <select
      value={code(fate)}
      on.change={on.choose(@choices.first_where(it => code(it) == value) else return)}
    >
      for choice in @choices key choice {
        <option value={code(choice)}>
          match choice {
            :wiped => "Wipe it ({words.installations(@installed)})"
            :shared => "Keep as it is, shared"
            :handed_to(heir) => "Hand to {store.records.person_name(heir)}"
          }
        </option>
      }
    </select>
  </label>
}

view Preview(person: PersonId, after: Coverage) {
  live released = freed_by(person, store.coverage, after)
  live effect = Impact(store.coverage, after)

  <section class="freed">
    <h3>"What this frees"</h3>
    if @released.is_empty() { <p class="muted">"No seats are freed."</p> }
    <ul>
      for row in @released { <FreedRow row={row}/> }
    </ul>
  </section>
  if not @effect.shifts.is_empty() {
    <section class="shifts">
      <h3>"What else changes"</h3>
      <ul>
        for shift in @effect.shifts { <ShiftRow shift={shift}/> }
      </ul>
    </section>
  }
  <ShortfallChange before={@effect.short_before} after={@effect.short_after}/>
}

view FreedRow(row: Freed) {
  purchase = store.records.purchases[row.purchase]

  <li>
    <span>{purchase.name} " " <small>{store.records.title(purchase.software)}</small></span>
    <span>
      if row.seats > 0 { <b>"{row.seats} freed"</b>", " }
      "{row.spare_after} spare after"
    </span>
  </li>
}

view ShiftRow(shift: Shift) {
  <li>
    <span>{store.records.describe(shift.installation)}</span>
    match (shift.from, shift.to) {
      (_, none) => <b class="danger">"Loses coverage"</b>
      (none, some(to)) => <b class="success">"Covered by {store.records.purchases[to].name}"</b>
      (some(_), some(to)) => <span>"Moves to {store.records.purchases[to].name}"</span>
    }
  </li>
}
