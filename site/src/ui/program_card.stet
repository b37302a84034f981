// One program on the overview.
import icons { Icon }
import widgets/dialog
import widgets/menus { Menu, MenuItem }
import ../forms/program_form { ProgramForm }
import ../forms/purchase_form { PurchaseForm }
import ../register/flow { Flow }
import ../register/records { ProgramId, Purchase, Seats, Software }
import ../register/words
import ../store
import ./flow_diagram { FlowDiagram }
import ./links { InstallationLink }

const most_named = 6

pub view ProgramCard(id: ProgramId) {
  var is_editing = false

  program = store.records.programs.get(id) else return

  <section class="card stack" aria-label={program.name}>
    <header class="row">
      <h2>{program.name}</h2>
      <Menu class="ghost icon end" aria-label="Program options">
        view label() { <Icon name={icons.ellipsis}/> }
        <MenuItem on.click={@is_editing = true}>"Edit name and editions"</MenuItem>
        <MenuItem on.click={remove_program(id)}>"Remove program"</MenuItem>
      </Menu>
    </header>
    <FlowDiagram flow={Flow(store.coverage, id)}/>
    if store.doubts.get(id) is some(doubt) {
      <p class="alert warning">
        "There are too many ways to hand out these per-person seats to try them all. "
        "The best way might cover up to {doubt} more."
      </p>
    }
    for software in store.records.newest_first(id) key software { <Gap software={software}/> }
  </section>
  if @is_editing {
    <ProgramForm id={id} start={program} on.close={@is_editing = false}/>
  }
}

action remove_program(id: ProgramId) {
  skip if running

  asked_about = copy store.records
  question = "Remove {store.records.programs[id].name}?"
  purchases = words.purchases(store.records.purchases_of(id).size)
  installed = words.installations(store.records.installed(it => it.software.program == id).size)
  detail = "Its {purchases} and {installed} go with it."
  if not await dialog.confirm(question, detail, accept: "Remove", is_destructive: true) { return }
  if store.records == asked_about {
    store.make(:remove_program(id), "Program removed.")
  } else {
    store.refuse("Another tab has changed the register, so nothing was removed.")
  }
}

// An edition's uncovered installations, and a purchase that would cover them.
view Gap(software: Software) {
  var suggestion: Purchase? = none
  live uncovered = store.coverage.uncovered(store.records.installed(it => it.software == software))

  fn suggest() {
    seats = Seats.of(@uncovered.size) else return
    @suggestion = Purchase { name: "", software, basis: :per_machine, seats }
  }

  if not @uncovered.is_empty() {
    title = store.records.title(software)
    <div class="shortage">
      <div>
        <strong>"{title} is {@uncovered.size} short"</strong>
        <p>
          for id in @uncovered[..min(@uncovered.size, most_named)] {
            <InstallationLink id={id}>
              {store.records.computers[store.records.installations[id].computer].name}
            </InstallationLink>
          }
          if @uncovered.size > most_named { <span>"and {@uncovered.size - most_named} more"</span> }
        </p>
      </div>
      <button class="small" aria-label="Add purchase for {title}" on.click={suggest()}>
        "Add purchase"
      </button>
    </div>
  }
  if @suggestion is not none {
    <PurchaseForm start={@suggestion} on.close={@suggestion = none}/>
  }
}
