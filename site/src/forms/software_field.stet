import locale
import ../register/records { Software }
import ../store

live choices = all_software()

fn all_software() -> List<Software> {
  var programs = store.records.programs.keys()
  locale.sort_by(edit programs, id => store.records.programs[id].name)
  programs.flat_map(id => store.records.newest_first(id))
}

fn code(software: Software) -> Text { "{Int(software.program)}-{Int(software.edition)}" }

pub view SoftwareField(edit software: Software?) {
  <label>
    "Program"
    <select
      required
      value={@software.map(it => code(it)) else ""}
      on.change={@software = @choices.first_where(it => code(it) == value)}
    >
      <option value="">
        if @choices.is_empty() {
          "First add a program, on the overview"
        } else {
          "Choose a program and edition"
        }
      </option>
      for choice in @choices key choice {
        <option value={code(choice)}>{store.records.title(choice)}</option>
      }
    </select>
  </label>
}
