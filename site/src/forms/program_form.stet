import icons { Icon }
import unicode
import extra/sortable { Sortable }
import ../register/records { Edition, EditionId, Program, ProgramId }
import ./form_dialog { FormDialog }

pub view ProgramForm(on.close, id: ProgramId? = none, start: Program? = none) {
  var opened = start
  var name: Text = start?.name else ""
  var editions: List<Edition> = start?.editions else [Edition { id: EditionId(1), name: "" }]

  // A new edition mustn't get the id of one that was just removed, or it would inherit its records.
  var last_id = @editions.map(edition => Int(edition.id)).max() else 0

  live program = Program {
    name: unicode.trim(@name),
    editions: @editions.map(edition => Edition { ..edition, name: unicode.trim(edition.name) }),
  }

  fn add_edition() {
    @last_id += 1
    @editions.push(Edition { id: EditionId(@last_id), name: "" })
    Window.focus("edition-{@last_id}")
  }

  fn rename(renamed: EditionId, text: Str) {
    if edit @editions.first_where(edition => edition.id == renamed) is some(edition) {
      edition.name = text
    }
  }

  <FormDialog
    title={if id is none { "New program" } else { "Edit program" }}
    change={:save_program(id, @program)}
    done="Program saved."
    is_stale={@opened != start}
    on.close={on.close()}
  >
    <label>"Name" <input required autofocus value={edit @name}/></label>
    <fieldset>
      <legend>"Editions, oldest first"</legend>
      <Sortable
        items={@editions}
        id={edition => edition.id}
        name={edition => edition.name}
        label="Editions"
        by_handle_only={true}
        on.move={value.apply(edit @editions, edition => edition.id)}
      >
        view row(edition) {
          number = (@editions.find(edition) else 0) + 1
          <div class="edition">
            <input
              required
              id="edition-{Int(edition.id)}"
              aria-label="Edition {number}"
              placeholder="Such as 2024, or Pro"
              value={edition.name}
              on.input={rename(edition.id, value)}
            />
            <button
              type="button"
              class="ghost icon"
              aria-label="Remove edition {number}"
              disabled={@editions.size == 1}
              on.click={@editions.retain(other => other.id != edition.id)}
            >
              <Icon name={icons.x}/>
            </button>
          </div>
        }
      </Sortable>
      <div>
        <button type="button" class="small" on.click={add_edition()}>
          <Icon name={icons.plus}/>"Add a newer edition"
        </button>
      </div>
      <small class="muted">
        "A purchase that also covers older editions covers those above its own."
      </small>
    </fieldset>
  </FormDialog>
}
