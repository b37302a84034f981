// Guides the manager through a new register, until it has an installation.
import ../forms/import_form { ImportForm }
import ../forms/computer_form { ComputerForm }
import ../forms/install_form { InstallForm }
import ../forms/person_form { PersonForm }
import ../forms/program_form { ProgramForm }
import ../forms/purchase_form { PurchaseForm }
import ../store

table Step     | title: Str      | hint: Str {
  program      | "Programs"      | "Name each program, and its editions from oldest to newest."
  purchase     | "Purchases"     | "Enter the licenses you've bought, per person or per machine."
  person       | "People"        | "List the staff who use a computer."
  computer     | "Computers"     | "Say who uses each one, or that it's shared."
  installation | "Installations" | "Say what's installed where, and coverage is worked out for you."
}

fn entered(step: Step) -> Int {
  match step {
    :program => store.records.programs.size
    :purchase => store.records.purchases.size
    :person => store.records.people.size
    :computer => store.records.computers.size
    :installation => store.records.installations.size
  }
}

pub view FirstSteps() {
  var open: Step? = none
  var is_importing = false
  live next = Step.all.first_where(step => entered(step) == 0)

  <ol class="card">
    for step in Step.all {
      <li class.done={entered(step) > 0}>
        <div>
          <strong>{step.title}</strong>
          if entered(step) > 0 {
            " " <span class="badge success">"{entered(step)} entered"</span>
          }
          <p class="muted">{step.hint}</p>
        </div>
        <button class.primary={step == @next} on.click={@open = step}>"New {step.name}"</button>
      </li>
    }
  </ol>
  <p class="muted">
    "If you have a spreadsheet of what's installed, "
    <button class="link" on.click={@is_importing = true}>"import it"</button>
    ". The register is kept only in this browser, and the Data menu makes a backup."
  </p>
  if @is_importing { <ImportForm on.close={@is_importing = false}/> }
  if @open is some(step) {
    match step {
      :program => <ProgramForm on.close={@open = none}/>
      :purchase => <PurchaseForm on.close={@open = none}/>
      :person => <PersonForm on.close={@open = none}/>
      :computer => <ComputerForm on.close={@open = none}/>
      :installation => <InstallForm on.close={@open = none}/>
    }
  }
}
