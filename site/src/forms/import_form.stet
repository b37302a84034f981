import uploads
import ../register/changes { Change }
import ../register/coverage { Coverage }
import ../register/inventory { Line, read_inventory }
import ../register/inventory_users { placeholders_in, with_other_users, with_several_users }
import ../register/records { Records }
import ../register/words
import ../store
import ./form_dialog { FormDialog, ShortfallChange }
import ./update_preview { UpdatePreview, update_draft }

table Mode | label: Str        | submit: Str       | done: Str {
  add      | "Add only"        | "Add to register" | "Inventory imported."
  update   | "Update to match" | "Update register" | "Register updated."
}

type Reading = blank | lines(List<Line>) | unreadable(Text)

fn reading_of(text: Str) -> Reading {
  if text.is_blank() { return :blank }
  Reading.lines(read_inventory(text)) catch problem { Reading.unreadable(problem.reason) }
}

pub view ImportForm(on.close) {
  var mode = Mode.add
  var text = ""
  var is_not_text = false
  live reading = reading_of(@text)
  live lines: List<Line>? = if @reading is :lines(read) { read } else { none }
  live addition: Change? = if @mode == :add { :add_inventory(try @lines) } else { none }
  live after = store.preview(try @addition)
  live draft = update_draft(if @mode == :update { @lines } else { none })

  action open(files: List<File>) {
    restart if running

    contents = await Files.read_text(files.first() else return)
    @is_not_text = contents is none
    @text = contents else ""
  }

  <FormDialog
    title="Import an inventory"
    change={if @mode == :add { @addition } else { @draft.change }}
    done={@mode.done}
    submit={@mode.submit}
    on.close={on.close()}
  >
    <uploads.DropZone class="stack" on.files={open(value)}>
      <label>
        "Paste from a spreadsheet, or drop a CSV file"
        <textarea
          autofocus
          wrap="off"
          placeholder="Computer, User, Program, Edition\nDESK-12, Ada Byron, Quill Office, 2024"
          value={edit @text}
        ></textarea>
      </label>
      <div>
        <uploads.FileButton
          class="small"
          accept=".csv,.tsv,.txt"
          multiple={false}
          on.files={open(value)}
        >
          "Choose a file"
        </uploads.FileButton>
      </div>
    </uploads.DropZone>
    <fieldset class="modes" aria-label="What to do with it">
      for choice in Mode.all {
        <label>
          <input type="radio" name="mode" checked={@mode == choice} on.change={@mode = choice}/>
          {choice.label}
        </label>
      }
    </fieldset>
    match @reading {
      :blank => if @is_not_text {
        <p class="alert danger">"Save that file as CSV in UTF-8 first."</p>
      }
      :unreadable(reason) => <p class="alert danger">{reason}</p>
      :lines(read) => if @after is some(after) {
        <Preview lines={read} after={after}/>
      } else if @draft.after is some(after) {
        <UpdatePreview draft={@draft} after={after}>
          <ReadingNotes lines={read} then={after.records}/>
        </UpdatePreview>
      }
    }
  </FormDialog>
}

view Preview(lines: [Line], after: Coverage) {
  (now, then) = (store.records, after.records)
  people = words.people(then.people.size - now.people.size)
  computers = words.computers(then.computers.size - now.computers.size)
  added = words.installations(then.installations.size - now.installations.size)
  disputed = with_other_users(now, lines)

  <ul class="additions">
    <li>"Adds {people}, {computers} and {added}. Nothing is removed."</li>
    <ReadingNotes lines={lines} then={then}/>
    if not disputed.is_empty() { <li>"The user of {disputed.join(", ")} isn't changed."</li> }
  </ul>
  <ShortfallChange before={store.coverage.shortfall()} after={after.shortfall()}/>
}

// How the lines were understood, which both kinds of preview say.
view ReadingNotes(lines: [Line], then: Records) {
  now = store.records
  placeholders = placeholders_in(now, lines).map(name => "“{name}”")
  shared = with_several_users(now, lines)

  if not placeholders.is_empty() {
    verb = if placeholders.size == 1 { "was" } else { "were" }
    <li>"{placeholders.join(", ")} {verb} read as no user."</li>
  }
  if not shared.is_empty() {
    pronoun = if shared.size == 1 { "it" } else { "each" }
    <li>"{shared.join(", ")} will be shared, because several people use {pronoun}."</li>
  }
  for id, program in then.programs if now.programs.get(id) != program {
    <li>
      "{program.name} will have these editions, oldest first: {program.editions.map(it => it.name).join(", ")}."
    </li>
  }
}
