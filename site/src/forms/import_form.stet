// Reads an inventory, and either adds what it lists or updates the register to match it. Each mode
// has a draft, which works out its change, and a preview of that.
import uploads
import ../register/inventory { Line, read_inventory }
import ./addition_preview { AdditionPreview, addition_draft }
import ./form_dialog { FormDialog }
import ./update_preview { UpdatePreview, update_draft }

table Mode | label: Str        | submit: Str       | done: Str {
  add      | "Add only"        | "Add to register" | "Inventory imported."
  update   | "Update to match" | "Update register" | "Register updated."
}

type Reading = blank | lines(List<Line>) | unreadable(Text)

fn reading_of(text: Str) -> Reading {
  if text.is_blank() { return :blank }
  Reading.lines(read_inventory(text)) catch problem { Reading.unreadable(problem.reason) }
}

pub view ImportForm(on.close) {
  var mode = Mode.add
  var text = ""
  var is_not_text = false
  live reading = reading_of(@text)
  live lines: List<Line>? = if @reading is :lines(read) { read } else { none }

  // Only the chosen mode's draft is given the lines, so the other does no work.
  live addition = addition_draft(if @mode == :add { @lines } else { none })
  live update = update_draft(if @mode == :update { @lines } else { none })
  live change = match @mode {
    :add => @addition.change
    :update => @update.change
  }

  action open(files: List<File>) {
    restart if running

    contents = await Files.read_text(files.first() else return)
    @is_not_text = contents is none
    @text = contents else ""
  }

  <FormDialog
    title="Import an inventory"
    change={@change}
    done={@mode.done}
    submit={@mode.submit}
    on.close={on.close()}
  >
    <uploads.DropZone class="stack" on.files={open(value)}>
      <label>
        "Paste from a spreadsheet, or drop a CSV file"
        <textarea
          autofocus
          wrap="off"
          placeholder="Computer, User, Program, Edition\nDESK-12, Ada Byron, Quill Office, 2024"
          value={edit @text}
        ></textarea>
      </label>
      <div>
        <uploads.FileButton
          class="small"
          accept=".csv,.tsv,.txt"
          multiple={false}
          on.files={open(value)}
        >
          "Choose a file"
        </uploads.FileButton>
      </div>
    </uploads.DropZone>
    <fieldset class="modes" aria-label="What to do with it">
      for choice in Mode.all {
        <label>
          <input type="radio" name="mode" checked={@mode == choice} on.change={@mode = choice}/>
          {choice.label}
        </label>
      }
    </fieldset>
    match @reading {
      :blank => if @is_not_text {
        <p class="alert danger">"Save that file as CSV in UTF-8 first."</p>
      }
      :unreadable(reason) => <p class="alert danger">{reason}</p>
      :lines(read) => match @mode {
        :add => if @addition.after is some(after) {
          <AdditionPreview lines={read} after={after}/>
        }
        :update => if @update.after is some(after) {
          <UpdatePreview lines={read} after={after} draft={@update}/>
        }
      }
    }
  </FormDialog>
}
