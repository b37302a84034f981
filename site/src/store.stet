// The register that this browser keeps. Every change goes through here, and can be undone.
import json
import locale
import storage
import extra/undo { History }
import widgets/toasts
import ./register/records { PersonId }
import ./register/changes { Change }
import ./register/coverage { Coverage }
import ./register/impact { Impact }
import ./register/refusals { Refusal }
import ./register/register { Register, read_register }
import ./register/sample { sample_register }

const storage_key = "register"
pub const most_undos = 100

// An undo after another tab's change would erase that change. The slot's own notice is left out,
// since once it's dismissed it doesn't come back when the next save fails too.
live saved = storage.slot(
  storage_key,
  sample_register(),
  from_text: read_register,
  area: :unsent,
  shows_notice: false,
  on.outside_change: @history.clear(),
)

var history = History<Register>.new(max_steps: most_undos)
var is_notice_dismissed = false

pub live current = @saved.value
pub live coverage = @current.coverage()
pub live doubts = @coverage.doubts()
pub live records = @current.records
pub live people_by_name = sorted_people()
pub live is_unreadable = @saved.is_unreadable
pub live can_undo = @history.can_undo()
pub live can_redo = @history.can_redo()
pub live shows_unsaved_notice = @saved.has_failed and not @is_notice_dismissed

// Makes a change, and says that it's `done` and what it did to coverage.
pub fn try_change(change: Change, done: Str) fails Refusal {
  if @is_unreadable { panic("no screen is drawn while the register can't be read") }
  before = @saved.change(it => {
    after = it.after(change)
    replace(edit it, after)
  })

  impact = Impact(before.coverage(), @coverage, twins: change.twins(before.records))
  if before != @current { @history.record(before) }
  is_worse = impact.short_after > impact.short_before
  announce(
    "{done} {impact.news().join(" ")}".trim(),
    kind: if is_worse { :warning } else { :success },
  )
}

// The same, for a button that has no form in which to show a refusal.
pub fn make(change: Change, done: Str) {
  try_change(change, done) catch refusal { refuse(refusal.message()) }
}

// Follows every save. If that failed, the notice says so, which a toast would contradict.
pub fn announce(done: Str, kind: toasts.Kind = :info, duration: Duration = 5s) {
  @is_notice_dismissed = false
  if not @saved.has_failed { toasts.show(done, kind: kind, duration: duration) }
}

pub fn dismiss_unsaved_notice() { @is_notice_dismissed = true }

pub fn refuse(reason: Str) { toasts.show(reason, kind: :error, duration: 10s) }

pub fn replace_all(replacement: Register, done: Str) {
  // Undo would otherwise bring back the sample, which stands in for what can't be read.
  if not @is_unreadable { @history.record(@current) }
  @saved.set(replacement)
  announce(done, kind: :success)
}

pub fn undo_change() {
  var restored = copy @current
  if not @history.undo(edit restored) { return }
  @saved.set(restored)
  announce("Undone.", duration: 2s)
}

pub fn redo_change() {
  var restored = copy @current
  if not @history.redo(edit restored) { return }
  @saved.set(restored)
  announce("Redone.", duration: 2s)
}

// A register that can't be read is given just as it was saved, since someone may be able to mend
// it.
pub fn backup() -> Text {
  if @is_unreadable and Storage.get(:unsent, storage_key) is some(text) { return text }
  json.encode(@current)
}

// The coverage that a change would lead to.
pub fn preview(change: Change) -> Coverage? {
  @current.after(change).coverage() catch _ { none }
}

// Why a change would be refused.
pub fn refusal_of(change: Change) -> Refusal? {
  _ = @current.after(change) catch refusal { return refusal }
  none
}

fn sorted_people() -> List<PersonId> {
  var people = @records.people.keys()
  locale.sort_by(edit people, id => @records.people[id].name)
  people
}
