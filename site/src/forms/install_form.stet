import text_search
import widgets/combobox { MultiSelect, Option }
import ../register/changes { Change }
import ../register/records { ComputerId, Software }
import ../register/words
import ../store
import ./form_dialog { Forecast, FormDialog }
import ./software_field { SoftwareField }

const most_offered = 100

pub view InstallForm(on.close, on_computers: List<ComputerId> = []) {
  var software: Software? = none
  var picked = on_computers
  var search = ""

  // Another tab may have removed one since it was picked.
  live computers = @picked.filter(id => store.records.computers.has(id))
  live change: Change? = if @computers.is_empty() {
    none
  } else {
    :install(try @software, @computers)
  }

  <FormDialog
    title="New installations"
    change={@change}
    done="{words.installations(@computers.size)} added."
    on.close={on.close()}
  >
    <SoftwareField software={edit @software}/>
    <div class="stack" style.--gap="0.35rem">
      <label for="computers">"Installed on"</label>
      <MultiSelect
        id="computers"
        placeholder="A computer or its user"
        chosen={@computers.map(id => option_for(id))}
        options={offered(@software, @search)}
        on.search={@search = value}
        on.change={@picked = value.filter_map(option => ComputerId(try option.value.to_int()))}
      />
      if store.records.computers.is_empty() {
        <small class="muted">"First add a computer, under Computers."</small>
      }
    </div>
    <Forecast change={@change}/>
  </FormDialog>
}

fn option_for(id: ComputerId) -> Option {
  Option { value: "{Int(id)}", label: words.computer_and_user(store.records, id) }
}

// The computers that match the search, and don't have this edition already.
fn offered(software: Software?, search: Str) -> List<Option> {
  taken = Set.of(
    store.records.installations.values()
      .filter(it => it.software == software)
      .map(it => it.computer)
  )
  var options =
    store.records.computers.keys().filter(id => not taken.has(id)).map(id => option_for(id))
  options.retain(option => text_search.contains(option.label, search))
  options.truncate(min(options.size, most_offered))
  options
}
