import ../register/inventory { Line }
import ../register/inventory_users { placeholders_in, with_several_users }
import ../register/records { Records }
import ../store

// How the lines were understood, as items for either preview's list.
pub view ReadingNotes(lines: [Line], then: Records) {
  now = store.records
  placeholders = placeholders_in(now, lines).map(name => "“{name}”")
  shared = with_several_users(now, lines)

  if not placeholders.is_empty() {
    verb = if placeholders.size == 1 { "was" } else { "were" }
    <li>"{placeholders.join(", ")} {verb} read as no user."</li>
  }
  if not shared.is_empty() {
    pronoun = if shared.size == 1 { "it" } else { "each" }
    <li>"{shared.join(", ")} will be shared, because several people use {pronoun}."</li>
  }
  for id, program in then.programs if now.programs.get(id) != program {
    <li>
      "{program.name} will have these editions, oldest first: {program.editions.map(it => it.name).join(", ")}."
    </li>
  }
}
