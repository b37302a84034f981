// What Update to match would do, and what the manager has to decide about it.
import extra/data_table { Column, Query, column }
import ../register/changes { Change }
import ../register/coverage { Coverage }
import ../register/differences { Difference, Differences, left_without_computers }
import ../register/impact { installations }
import ../register/inventory { Line }
import ../register/update { Scan, Update }
import ../store
import ./form_dialog { ShortfallChange }

// `lines` is none while there's no inventory to update from.
pub helper update_draft(lines: List<Line>?) {
  live scan: Scan? = Scan(try lines)
  live proposed: Change? = :update(Update { lines: try lines })

  pub live unreported = @scan?.unreported(store.records) else []
  pub live after = store.preview(try @proposed)
  pub live changes_nothing = @after?.records == store.records
  pub live change: Change? = if @changes_nothing { none } else { @proposed }
}

// `children` has more notes, as items of a list.
pub view UpdatePreview(draft: update_draft, after: Coverage, children: view()) {
  live found = Differences(store.records, after.records)
  live left_without = left_without_computers(store.records, after.records)
  live new_people = after.records.people.size - store.records.people.size
  live new_computers = after.records.computers.count((id, _) => not store.records.computers.has(id))

  <ul class="notes">
    if draft.changes_nothing {
      <li>"Nothing would change."</li>
    } else {
      <li>"Adds {@new_people.with_noun("person", "people")} and {computers(@new_computers)}."</li>
    }
    children()
    if not draft.unreported.is_empty() {
      <li>"Left alone, because no line reports them: {draft.unreported.join(", ")}."</li>
    }
    if not @left_without.is_empty() {
      <li>"Left with no computer, but kept in People: {@left_without.join(", ")}."</li>
    }
  </ul>
  if not draft.changes_nothing {
    <div class="differences">
      <Listing kind={:added} rows={@found.added}/>
      <Listing kind={:removed} rows={@found.removed}/>
      <Listing kind={:editions} rows={@found.editions}/>
      <Listing kind={:users} rows={@found.users}/>
    </div>
  }
  <ShortfallChange before={store.coverage.shortfall()} after={after.shortfall()}/>
}

fn computers(count: Int) -> Text { count.with_noun("computer", "computers") }

type Kind = added | removed | editions | users

fn Kind.title(self, count: Int) -> Text {
  match self {
    :added => "{installations(count)} added"
    :removed => "{installations(count)} removed"
    :editions => "{installations(count)} changing edition"
    :users => "{computers(count)} changing user"
  }
}

fn Kind.columns(self) -> List<Column> {
  computer = wrapping("computer", "Computer")
  match self {
    :added => [computer, wrapping("now", "Program")]
    :removed => [computer, wrapping("was", "Program")]
    :editions | :users => [computer, wrapping("was", "From"), wrapping("now", "To")]
  }
}

fn wrapping(field: Str, label: Str) -> Column { column(field, label, cell_class: "wrap") }

// A count that unfolds into what it counts.
view Listing(kind: Kind, rows: List<Difference>) {
  live title = kind.title(rows.size)
  live table = data_table.table(
    rows,
    row => "{row.id}",
    kind.columns(),
    default_sort: "computer",
    is_paged: false,
  )

  if rows.is_empty() {
    <p class="count muted">{@title}</p>
  } else {
    <details class="listing-{kind.name}">
      <summary class="count">{@title}</summary>
      <data_table.Table table={@table} label={@title} cards={false} class="rows"/>
    </details>
  }
}
