import ../register/records { ComputerId }
import ../store
import ./links { InstallationLink }
import ./parts { CoveredBy }

// What's installed on a computer, and what covers each.
pub view InstalledList(computer: ComputerId) {
  live installed = store.records.installed(it => it.computer == computer)

  if @installed.is_empty() { <p class="muted">"Nothing is installed."</p> }
  <ul class="list">
    for id in @installed {
      <li>
        <div>
          <InstallationLink id={id}>
            {store.records.title(store.records.installations[id].software)}
          </InstallationLink>
        </div>
        <small><CoveredBy id={id}/></small>
      </li>
    }
  </ul>
}
