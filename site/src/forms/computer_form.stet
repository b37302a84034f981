import unicode
import ../register/records { Computer, ComputerId, PersonId }
import ../store
import ./form_dialog { Forecast, FormDialog }

pub view ComputerForm(on.close, id: ComputerId? = none, start: Computer? = none) {
  var opened = start
  var name: Text = start?.name else ""
  var chosen: Int? = start?.user.map(user => Int(user))
  live user = @chosen.map(number => PersonId(number))

  <FormDialog
    title={if id is none { "New computer" } else { "Edit computer" }}
    change={:save_computer(id, Computer { name: unicode.trim(@name), user: @user })}
    done="Computer saved."
    is_stale={@opened != start}
    on.close={on.close()}
  >
    <label>
      "Name" <input required autofocus placeholder="Its asset tag or host name" value={edit @name}/>
    </label>
    <label>
      "Used by"
      <select value={edit @chosen}>
        <option value="">"Nobody (shared)"</option>
        for person in store.people_by_name {
          <option value={Int(person)}>{store.records.person_name(person)}</option>
        }
      </select>
    </label>
    <small class="muted">"Per-person licenses can't cover a shared computer."</small>
    if id is not none and start is some(saved) and saved.user != @user {
      <Forecast change={:save_computer(id, Computer { ..saved, user: @user })}/>
    }
  </FormDialog>
}
