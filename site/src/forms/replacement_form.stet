// Replaces a computer, after showing what that would do.
import locale
import ../register/changes { Change }
import ../register/records { Computer, ComputerId }
import ../register/replacement { Replacement }
import ../register/words
import ../store
import ./form_dialog { FormDialog, ShortfallChange }

// `on.replace` is given the successor, once the replacement is made.
pub view ReplacementForm(id: ComputerId, computer: Computer, on.replace: ComputerId, on.close) {
  var opened = computer
  var chosen = ""
  live others = others_by_name(id)
  live successor = @others.first_where(other => code(other) == @chosen)
  live replacement: Replacement? = Replacement { computer: id, successor: try @successor }
  live change: Change? = :replace_computer(try @replacement)
  live after = store.preview(try @change)
  live refusal = if @after is none { store.refusal_of(try @change) } else { none }

  <FormDialog
    title="Replace {computer.name}"
    change={if @after is none { none } else { @change }}
    done={
      @successor.map(it => "{computer.name} was replaced by {store.records.computers[it].name}.")
        else ""
    }
    submit={if @others.is_empty() { none } else { "Replace computer" }}
    is_stale={@opened != computer}
    on.save={on.replace(@successor else return)}
    on.close={on.close()}
  >
    if @others.is_empty() {
      <p>"There's no other computer to take its place. Add the new one first."</p>
    } else {
      <p>"This computer is removed, and its installations move to its successor, with any pins."</p>
      <label>
        "Successor"
        <select
          required
          autofocus
          value={@successor.map(it => code(it)) else ""}
          on.change={@chosen = value}
        >
          <option value="">"Choose a computer"</option>
          for other in @others {
            <option value={code(other)}>{words.computer_and_user(store.records, other)}</option>
          }
        </select>
      </label>
      if @successor is none and not @chosen.is_empty() {
        <p class="alert warning" role="alert">
          "The computer that you chose is no longer listed. Choose again."
        </p>
      }
    }
    if @replacement is some(replacement) and @after is some(after) {
      <Counts replacement={replacement}/>
      <ShortfallChange before={store.coverage.shortfall()} after={after.shortfall()}/>
    }
    if @refusal is some(refusal) {
      <p class="alert danger" role="alert">{refusal.message()}</p>
    }
  </FormDialog>
}

fn others_by_name(id: ComputerId) -> List<ComputerId> {
  var others = store.records.computers.keys().filter(other => other != id)
  locale.sort_by(edit others, other => store.records.computers[other].name)
  others
}

// With the name in it, a choice can't pass to a computer that another tab puts in its place.
fn code(id: ComputerId) -> Text { "{Int(id)} {store.records.computers[id].name}" }

view Counts(replacement: Replacement) {
  live all = store.records.installed(it => it.computer == replacement.computer).size
  live already = replacement.twins(store.records).size

  <ul class="counts">
    <li>"{words.installations(@all - @already)} would move."</li>
    <li>
      "{words.installations(@already)} {if @already == 1 { "is" } else { "are" }} already there."
    </li>
  </ul>
}
