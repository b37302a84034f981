import avatar { Avatar }
import fields
import icons { Icon }
import extra/data_table { column }
import ../forms/departure_form { DepartureForm }
import ../forms/computer_form { ComputerForm }
import ../forms/person_form { PersonForm }
import ../register/records { Computer, PersonId }
import ../store
import ./installed_list { InstalledList }
import ./layout { Layout }
import ./links { ComputerLink }
import ./list_screen { AddButton, DetailPane, ListScreen, RowLink }
import ./parts { UncoveredCount }

pub data PersonRow {
  id: Int,
  name: Text,
  team: Text,
  computers: Int = 0,
  installed: Int = 0,
  uncovered: Int = 0,
}

pub PersonRow is fields.Fields

live rows = person_rows()

live columns = [
  column("name", "Person"), column("team", "Team"), column("computers", "Computers"),
  column("installed", "Installed"), column("uncovered", "Uncovered"),
]

fn person_rows() -> List<PersonRow> {
  var by_id = Map<PersonId, PersonRow>()
  for id, person in store.records.people {
    by_id[id] = PersonRow { id: Int(id), name: person.name, team: person.team }
  }

  for _, computer in store.records.computers { by_id[computer.user else continue].computers += 1 }
  for id, installation in store.records.installations {
    edit row = by_id[store.records.user_of(installation) else continue]
    row.installed += 1
    if not store.coverage.is_covered(id) { row.uncovered += 1 }
  }

  by_id.values()
}

view People(open: Int? = none) at "/people" in Layout {
  var is_adding = false
  live table = data_table.table(@rows, row => "{row.id}", @columns, default_sort: "name")
  live opened = store.records.people.keys().first_where(id => Int(id) == open)

  <ListScreen title="People" is_open={@opened is not none}>
    view buttons() {
      <AddButton on.click={@is_adding = true}>"Add person"</AddButton>
    }
    view detail() {
      if @opened is some(id) { <PersonPane id={id} key={id}/> }
    }
    <div class="row"><data_table.Search table={@table}/></div>
    <data_table.Table table={@table} label="People" empty="Add everyone who uses a computer.">
      view cell(row, field) {
        match field {
          "name" => <RowLink screen="people" id={row.id} open={open} aria-label={row.name}>
            <Avatar name={row.name}/>{row.name}
          </RowLink>
          "uncovered" => <UncoveredCount count={row.uncovered}/>
          else => "{@table.cell_text(row, field)}"
        }
      }
    </data_table.Table>
    <data_table.Footer table={@table}/>
  </ListScreen>
  if @is_adding { <PersonForm on.close={@is_adding = false}/> }
}

view PersonPane(id: PersonId) {
  var is_editing = false
  var is_leaving = false
  var is_equipping = false
  live computers = store.records.computers_of(id)

  person = store.records.people.get(id) else return

  <DetailPane title={person.name} screen="people">
    view buttons() {
      <button on.click={@is_editing = true}><Icon name={icons.pencil}/>"Edit"</button>
      <button class="ghost danger" on.click={@is_leaving = true}>
        <Icon name={icons.user_minus}/>"Remove…"
      </button>
    }
    if @computers.is_empty() { <p class="muted">"{person.name} has no computer."</p> }
    for computer in @computers {
      <section>
        <h3 class="row"><Icon name={icons.monitor}/><ComputerLink id={computer}/></h3>
        <InstalledList computer={computer}/>
      </section>
    }
    <div>
      <button class="small" on.click={@is_equipping = true}>
        <Icon name={icons.plus}/>"Add computer"
      </button>
    </div>
  </DetailPane>
  if @is_editing {
    <PersonForm id={id} start={person} on.close={@is_editing = false}/>
  }
  if @is_leaving {
    <DepartureForm person={id} name={person.name} on.close={@is_leaving = false}/>
  }
  if @is_equipping {
    <ComputerForm start={Computer { name: "", user: id }} on.close={@is_equipping = false}/>
  }
}
