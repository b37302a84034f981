import fields
import icons { Icon }
import router
import extra/data_table { column }
import ../forms/computer_form { ComputerForm }
import ../forms/install_form { InstallForm }
import ../forms/replacement_form { ReplacementForm }
import ../register/records { ComputerId }
import ../register/words
import ../store
import ./installed_list { InstalledList }
import ./layout { Layout }
import ./links { UserLink }
import ./list_screen { AddButton, DetailPane, ListScreen, RowLink }
import ./parts { UncoveredCount }

pub data ComputerRow { id: Int, name: Text, user: Text, installed: Int = 0, uncovered: Int = 0 }

pub ComputerRow is fields.Fields

live rows = computer_rows()

live columns = [
  column("name", "Computer"), column("user", "User"), column("installed", "Installed"),
  column("uncovered", "Uncovered"),
]

fn computer_rows() -> List<ComputerRow> {
  var by_id = Map<ComputerId, ComputerRow>()
  for id, computer in store.records.computers {
    by_id[id] = ComputerRow {
      id: Int(id),
      name: computer.name,
      user: store.records.person_name(computer.user),
    }
  }

  for id, installation in store.records.installations {
    edit row = by_id[installation.computer]
    row.installed += 1
    if not store.coverage.is_covered(id) { row.uncovered += 1 }
  }

  by_id.values()
}

view Computers(open: Int? = none) at "/computers" in Layout {
  var is_adding = false
  live table = data_table.table(@rows, row => "{row.id}", @columns, default_sort: "name")
  live opened = store.records.computers.keys().first_where(id => Int(id) == open)

  <ListScreen title="Computers" is_open={@opened is not none}>
    view buttons() {
      <AddButton on.click={@is_adding = true}>"Add computer"</AddButton>
    }
    view detail() {
      if @opened is some(id) { <ComputerPane id={id} key={id}/> }
    }
    <div class="row"><data_table.Search table={@table}/></div>
    <data_table.Table
      table={@table}
      label="Computers"
      empty="Add each computer, and say who uses it."
    >
      view cell(row, field) {
        match field {
          "name" => <RowLink screen="computers" id={row.id} open={open}>{row.name}</RowLink>
          "user" if row.user.is_empty() => <span class="muted">{words.shared}</span>
          "uncovered" => <UncoveredCount count={row.uncovered}/>
          else => "{@table.cell_text(row, field)}"
        }
      }
    </data_table.Table>
    <data_table.Footer table={@table}/>
  </ListScreen>
  if @is_adding { <ComputerForm on.close={@is_adding = false}/> }
}

view ComputerPane(id: ComputerId) {
  var is_editing = false
  var is_installing = false
  var is_replacing = false

  fn remove() {
    count = store.records.installed(it => it.computer == id).size
    store.make(:remove_computer(id), "Computer removed, with {words.installations(count)}.")
  }

  computer = store.records.computers.get(id) else return

  <DetailPane title={computer.name} screen="computers">
    view buttons() {
      <button on.click={@is_editing = true}><Icon name={icons.pencil}/>"Edit"</button>
      <button on.click={@is_replacing = true}><Icon name={icons.replace}/>"Replace…"</button>
      <button class="ghost danger" on.click={remove()}><Icon name={icons.trash_2}/>"Remove"</button>
    }
    <dl class="facts">
      <dt>"User"</dt>
      <dd><UserLink user={computer.user}/></dd>
    </dl>
    <section>
      <h3>"Installed"</h3>
      <InstalledList computer={id}/>
    </section>
    <div>
      <button class="small" on.click={@is_installing = true}>
        <Icon name={icons.plus}/>"Install a program"
      </button>
    </div>
  </DetailPane>
  if @is_editing {
    <ComputerForm id={id} start={computer} on.close={@is_editing = false}/>
  }
  if @is_installing {
    <InstallForm on_computers={[id]} on.close={@is_installing = false}/>
  }
  if @is_replacing {
    <ReplacementForm
      id={id}
      computer={computer}
      on.replace={router.replace(router.with_current_query("/computers?open={Int(value)}"))}
      on.close={@is_replacing = false}
    />
  }
}
