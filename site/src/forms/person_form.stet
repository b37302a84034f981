import unicode
import ../register/records { Person, PersonId }
import ./form_dialog { FormDialog }

pub view PersonForm(on.close, id: PersonId? = none, start: Person? = none) {
  var opened = start
  var name: Text = start?.name else ""
  var team: Text = start?.team else ""

  <FormDialog
    title={if id is none { "New person" } else { "Edit person" }}
    change={:save_person(id, Person { name: unicode.trim(@name), team: unicode.trim(@team) })}
    done="Person saved."
    is_stale={@opened != start}
    on.close={on.close()}
  >
    <label>"Name" <input required autofocus value={edit @name}/></label>
    <label>"Team" <input value={edit @team}/></label>
  </FormDialog>
}
