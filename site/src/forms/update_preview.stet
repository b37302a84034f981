// What Update to match would do, and what the manager has to decide about it.
import fields
import extra/data_table { Column, column }
import ../register/changes { Change }
import ../register/coverage { Coverage }
import ../register/differences { Difference, Differences, left_without_computers }
import ../register/inventory { Line }
import ../register/records { ComputerId, InstallationId, Records }
import ../register/update { Pins, Update, missing_computers, unreported_programs }
import ../register/update_pins { EndedPin, EndedPins, pins_ended_by }
import ../register/words
import ../store
import ./form_dialog { ShortfallChange }
import ./reading_notes { ReadingNotes }

pub data MissingRow { id: Int, name: Text, user: Text }

pub MissingRow is fields.Fields

fn missing_row(id: ComputerId) -> MissingRow {
  computer = store.records.computers[id]
  MissingRow {
    id: Int(id),
    name: computer.name,
    user: words.user_name(store.records, computer.user),
  }
}

// `lines` is none while there's no inventory to update from.
pub helper update_draft(lines: List<Line>?) {
  // The pins themselves are kept, so that her agreement doesn't cover others that turn up later.
  var agreed = Pins()

  // With the name in a row's id, a tick can't pass to a computer that another tab puts in its
  // place.
  pub live missing = data_table.table(
    lines.map(it => missing_computers(it, store.records).map(id => missing_row(id))),
    row => "{row.id} {row.name}",
    [wrapping("name", "Computer"), wrapping("user", "User")],
    default_sort: "name",
    is_paged: false,
    selectable: true,
  )

  pub live ticked = Set.of(@missing.selected_rows().map(row => ComputerId(row.id)))
  live update: Update? = Update { lines: try lines, ticked: @ticked }
  pub live ended = @update.map(it => pins_ended_by(it, store.current)) else EndedPins()
  live released = Map.of_pairs(@ended.map((id, pin) => (id, pin.purchase)))
  pub live has_agreed = @released.all((id, purchase) => @agreed.get(id) == purchase)
  live proposed: Change? = :update(Update { ..try @update, released: @released })

  pub live unreported = lines.map(it => unreported_programs(it, store.records)) else []
  pub live after = store.preview(try @proposed)
  pub live changes_nothing = @after?.records == store.records
  pub live change: Change? = if @has_agreed and not @changes_nothing { @proposed } else { none }

  pub fn agree(is_agreed: Bool) {
    @agreed = if is_agreed { @released } else { Pins() }
  }

  // Without this, a pin could leave the list and join it again, and still count as agreed.
  task forget_outdated_agreement {
    restart on @released

    agree(@has_agreed)
  }
}

pub view UpdatePreview(lines: [Line], after: Coverage, draft: update_draft) {
  live found = Differences(store.records, after.records)
  live left_without = left_without_computers(store.records, after.records)
  live new_people = after.records.people.size - store.records.people.size
  live new_computers = after.records.computers.count((id, _) => not store.records.computers.has(id))

  <ul class="notes">
    if draft.changes_nothing {
      <li>"Nothing would change."</li>
    } else {
      <li>"Adds {words.people(@new_people)} and {words.computers(@new_computers)}."</li>
    }
    <ReadingNotes lines={lines} then={after.records}/>
    if not draft.unreported.is_empty() {
      <li>"Left alone, because no line reports them: {draft.unreported.join(", ")}."</li>
    }
    if not @left_without.is_empty() {
      <li>
        "{words.people(@left_without.size)} would be left with no computer, and stay in People: {@left_without.join(", ")}."
      </li>
    }
  </ul>
  if not draft.changes_nothing {
    <div class="differences">
      <Listing kind={:added} rows={@found.added}/>
      <Listing kind={:removed} rows={@found.removed}/>
      <Listing kind={:editions} rows={@found.editions}/>
      <Listing kind={:users} rows={@found.users}/>
    </div>
  }
  if not draft.missing.records.is_empty() { <MissingComputers table={draft.missing}/> }
  if not draft.ended.is_empty() { <EndingPins draft={draft} after={after.records}/> }
  <ShortfallChange before={store.coverage.shortfall()} after={after.shortfall()}/>
}

type Kind = added | removed | editions | users

fn Kind.title(self, count: Int) -> Text {
  match self {
    :added => "{words.installations(count)} added"
    :removed => "{words.installations(count)} removed"
    :editions => "{words.installations(count)} changing edition"
    :users => "{words.computers(count)} changing user"
  }
}

fn Kind.columns(self) -> List<Column> {
  computer = wrapping("computer", "Computer")
  match self {
    :added => [computer, wrapping("now", "Program")]
    :removed => [computer, wrapping("was", "Program")]
    :editions | :users => [computer, wrapping("was", "From"), wrapping("now", "To")]
  }
}

fn wrapping(field: Str, label: Str) -> Column { column(field, label, cell_class: "wrap") }

// A count that unfolds into what it counts.
view Listing(kind: Kind, rows: List<Difference>) {
  live title = kind.title(rows.size)
  live table = data_table.table(
    rows,
    row => "{row.id}",
    kind.columns(),
    default_sort: "computer",
    is_paged: false,
  )

  if rows.is_empty() {
    <p class="count muted">{@title}</p>
  } else {
    <details class="listing-{kind.name}">
      <summary class="count">{@title}</summary>
      <data_table.Table table={@table} label={@title} cards={false} class="rows"/>
    </details>
  }
}

view MissingComputers(table: data_table.table<MissingRow>) {
  live ticked = table.selected_rows().size

  <section class="missing">
    <h3>"{words.computers(table.records.size)} missing from the inventory"</h3>
    <p class="muted">
      "Each is kept, since it may only have been switched off. Tick one to remove it, with its installations."
    </p>
    <data_table.Table table={table} label="Missing computers" cards={false} class="rows"/>
    <div class="row">
      <button type="button" class="small" on.click={table.select_all()}>"Tick all"</button>
      <button type="button" class="small" on.click={table.clear_selection()}>"Tick none"</button>
      <span class="end" role="status">"{words.computers(@ticked)} to remove"</span>
    </div>
  </section>
}

pub data PinRow { id: Int, installation: Text, purchase: Text, reason: Text }

pub PinRow is fields.Fields

fn pin_row(id: InstallationId, pin: EndedPin, after: Records) -> PinRow {
  bought = store.records.purchases[pin.purchase]
  reason: Text = match pin.reason {
    :installation_goes => "Its installation goes."
    :edition_not_covered =>
      "{bought.name} can't cover {after.edition_name(after.installations[id].software)}."
    :computer_shared => "{bought.name} is per person, and the computer becomes shared."
    :too_few_seats(needed) =>
      "The pins to {bought.name} would need {needed} seats, and it has {bought.seats}."
  }

  PinRow { id: Int(id), installation: store.records.describe(id), purchase: bought.name, reason }
}

view EndingPins(draft: update_draft, after: Records) {
  live rows = draft.ended.map((id, pin) => pin_row(id, pin, after))
  live table = data_table.table(
    @rows,
    row => "{row.id}",
    [
      wrapping("installation", "Installation"), wrapping("purchase", "Pinned to"),
      wrapping("reason", "Why"),
    ],
    default_sort: "installation",
    is_paged: false,
  )

  <section class="ending">
    <h3>"{words.pins(@rows.size)} would end"</h3>
    <data_table.Table table={@table} label="Pins that would end" cards={false} class="rows"/>
    <label>
      <input type="checkbox" checked={draft.has_agreed} on.change={draft.agree(checked)}/>
      if @rows.size == 1 { "I agree to lose this pin" } else { "I agree to lose these pins" }
    </label>
  </section>
}
