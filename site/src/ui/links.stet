// Each link opens a record's detail pane.
import ../register/records { ComputerId, InstallationId, PersonId, PurchaseId }
import ../register/words
import ../store

pub view PurchaseLink(id: PurchaseId) {
  <a href="/purchases?open={Int(id)}">{store.records.purchases[id].name}</a>
}

// A shared computer has no user to link to.
pub view UserLink(user: PersonId?) {
  if user is some(id) {
    <a href="/people?open={Int(id)}">{store.records.people[id].name}</a>
  } else {
    {words.shared}
  }
}

pub view ComputerLink(id: ComputerId) {
  <a href="/computers?open={Int(id)}">{store.records.computers[id].name}</a>
}

pub view InstallationLink(id: InstallationId, children: view()) {
  <a href="/installations?open={Int(id)}">children()</a>
}
