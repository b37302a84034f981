// What Add only would do.
import ../register/changes { Change }
import ../register/coverage { Coverage }
import ../register/inventory { Line }
import ../register/inventory_users { with_other_users }
import ../register/words
import ../store
import ./form_dialog { ShortfallChange }
import ./reading_notes { ReadingNotes }

// `lines` is none while there's no inventory to add from.
pub helper addition_draft(lines: List<Line>?) {
  pub live change: Change? = :add_inventory(try lines)
  pub live after = store.preview(try @change)
}

pub view AdditionPreview(lines: [Line], after: Coverage) {
  (now, then) = (store.records, after.records)
  people = words.people(then.people.size - now.people.size)
  computers = words.computers(then.computers.size - now.computers.size)
  added = words.installations(then.installations.size - now.installations.size)
  disputed = with_other_users(now, lines)

  <ul class="additions">
    <li>"Adds {people}, {computers} and {added}. Nothing is removed."</li>
    <ReadingNotes lines={lines} then={then}/>
    if not disputed.is_empty() { <li>"The user of {disputed.join(", ")} isn't changed."</li> }
  </ul>
  <ShortfallChange before={store.coverage.shortfall()} after={after.shortfall()}/>
}
