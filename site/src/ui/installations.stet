import browser
import csv
import fields
import icons { Icon }
import extra/data_table { FilterOption, Query, column }
import ../forms/import_form { ImportForm }
import ./saved_views { SavedViews }
import ../forms/install_form { InstallForm }
import ../register/records { InstallationId, uncovered_view }
import ../register/words
import ../store
import ./installation_pane { InstallationPane }
import ./layout { Layout }
import ./list_screen { AddButton, ListScreen, RowLink }
import ./parts { CoveredBy }

pub type Status = uncovered | covered | pinned

pub data InstallationRow {
  id: Int,
  software: Text,
  program: Text,
  computer: Text,
  user: Text,
  purchase: Text,
  status: Status,
}

pub InstallationRow is fields.Fields

const statuses: List<FilterOption> = [
  FilterOption { value: "uncovered", label: "Uncovered" },
  FilterOption { value: "covered", label: "Covered automatically" },
  FilterOption { value: "pinned", label: "Pinned by hand" },
]

live rows = store.records.installations.keys().map(id => row_of(id))

live programs = store.records.programs.map((id, program) => FilterOption {
  value: "{Int(id)}",
  label: program.name,
})

live columns = [
  column("software", "Program"),
  column("computer", "Computer"),
  column("user", "User"),
  column("purchase", "Covered by"),
  column("status", "Status", options: statuses, hidden: true, searchable: false),
  column("program", "Programs", options: @programs, hidden: true, searchable: false),
]

fn row_of(id: InstallationId) -> InstallationRow {
  records = store.records
  installation = records.installations[id]
  purchase = store.coverage.purchase_for(id)
  InstallationRow {
    id: Int(id),
    software: records.title(installation.software),
    program: "{Int(installation.software.program)}",
    computer: records.computers[installation.computer].name,
    user: records.person_name(records.user_of(installation)),
    purchase: purchase.map(it => records.purchases[it].name) else "",
    status: if purchase is none {
      :uncovered
    } else if records.pins.has(id) {
      :pinned
    } else {
      :covered
    },
  }
}

view Installations(
  open: Int? = none,
  edit search: Text = "",
  edit filter: Text = "",
  edit sort: Text = "",
  edit page: Int = 1,
  edit page_size: Int = 25,
) at "/installations" in Layout {
  var is_adding = false
  var is_importing = false
  live query = Query {
    search: @search,
    filter: @filter,
    sort: @sort,
    page: @page,
    page_size: @page_size,
  }

  live table = data_table.table(
    @rows,
    row => "{row.id}",
    @columns,
    @query,
    default_sort: "software,computer",
    on.query: (@search, @filter, @sort, @page, @page_size) = value.parts(),
  )
  live opened = store.records.installations.keys().first_where(id => Int(id) == open)

  <ListScreen title="Installations" is_open={@opened is not none}>
    view buttons() {
      <button on.click={@is_importing = true}><Icon name={icons.upload}/>"Import"</button>
      <AddButton on.click={@is_adding = true}>"Add installations"</AddButton>
    }
    view detail() {
      if @opened is some(id) { <InstallationPane id={id} key={id}/> }
    }
    <SavedViews query={@query} on.select={@table.show(value)}>
      <div class="row">
        <data_table.Search table={@table}/>
        <data_table.Filter table={@table} field="status"/>
        <data_table.Filter table={@table} field="program"/>
        <button class="ghost end" on.click={download(@table.matching_rows())}>
          <Icon name={icons.download}/>"Export CSV"
        </button>
      </div>
      if @filter == uncovered_view.filter and store.coverage.shortfall() == 0 {
        <div class="empty"><Icon name={icons.shield_check}/><p>"Nothing is uncovered."</p></div>
      } else {
        <InstallationTable table={@table} open={open}/>
      }
    </SavedViews>
  </ListScreen>
  if @is_importing { <ImportForm on.close={@is_importing = false}/> }
  if @is_adding { <InstallForm on.close={@is_adding = false}/> }
}

view InstallationTable(table: data_table.table<InstallationRow>, open: Int?) {
  <data_table.Table table={table} label="Installations" empty="Nothing is installed yet.">
    view cell(row, field) {
      match field {
        "software" => <RowLink
          screen="installations"
          id={row.id}
          open={open}
          aria-label="{row.software} on {row.computer}"
        >
          {row.software}
        </RowLink>
        "user" if row.user.is_empty() => <span class="muted">{words.shared}</span>
        "purchase" => <CoveredBy id={InstallationId(row.id)}/>
        else => "{table.cell_text(row, field)}"
      }
    }
  </data_table.Table>
  <data_table.Footer table={table}/>
}

fn download(listed: [InstallationRow]) {
  headings: List<Text> = ["Computer", "User", "Program", "Edition", "Covered by", "Status"]
  var sheet = csv.Writer.for_people(',', List.filled(headings.size, csv.ColumnFormat.words))
  sheet.write_row(headings)
  for row in listed {
    software = store.records.installations[InstallationId(row.id)].software
    program = store.records.programs[software.program].name
    edition = store.records.edition_name(software)
    sheet.write_row([row.computer, row.user, program, edition, row.purchase, row.status.name])
  }

  // Excel needs the byte order mark to read accents.
  Files.download(File(["\u{feff}{sheet.take_text()}"], "installations.csv"))
}
