// Short ways for tests to write inventories and changes.
import ./changes { Change }
import ./inventory { Line, read_inventory }
import ./records { ComputerId }
import ./register { Register }
import ./replacement { Replacement }
import ./update { Update }
import ./update_pins { pins_ended_by }

// An inventory with these rows under the usual heading.
pub fn sheet(rows: [Text]) -> Text { "Computer,User,Program,Edition\n{rows.join("\n")}" }

pub fn lines_of(rows: [Text]) -> List<Line> { read_inventory(sheet(rows)) }

pub fn importing(rows: [Text]) -> Change { :add_inventory(lines_of(rows)) }

pub fn replacing(computer: ComputerId, successor: ComputerId) -> Change {
  :replace_computer(Replacement { computer, successor })
}

// The update, with the manager's agreement to lose each pin that it would end.
pub fn agreed(take update: Update, register: Register) -> Change {
  for id, pin in pins_ended_by(update, register) { update.released[id] = pin.purchase }
  :update(update)
}
