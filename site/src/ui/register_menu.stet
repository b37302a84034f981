// What can be done with the register as a whole.
import browser
import icons { Icon }
import router
import uploads
import widgets/dialog
import widgets/menus { Menu, MenuItem }
import ../register/records { Records }
import ../register/register { Register, read_backup }
import ../register/sample { sample_register }
import ../store

pub view RegisterMenu() {
  var is_restoring = false

  <Menu class="ghost end" aria-label="Data">
    view label() {
      <Icon name={icons.database}/><span class="wide-only">"Data"</span>
    }
    <MenuItem on.click={download_backup()}>"Download a backup"</MenuItem>
    <MenuItem on.click={@is_restoring = true}>"Restore a backup…"</MenuItem>
    <MenuItem on.click={offer(sample_register(), "The sample office is loaded.")}>
      "Load the sample office"
    </MenuItem>
    <MenuItem on.click={start_empty()}>"Start an empty register"</MenuItem>
  </Menu>
  if @is_restoring { <RestoreDialog on.close={@is_restoring = false}/> }
}

fn download_backup() {
  Files.download(File([store.backup()], "license-register.json"))
}

fn start_empty() { offer(Register(Records {}), "The register is empty.") }

// Replaces the register, and asks first if that holds any of the manager's own work.
action offer(replacement: Register, done: Text) {
  skip if running

  if what_would_be_lost() is some(detail) {
    if not await dialog.confirm(
      "Replace this register?",
      detail,
      accept: "Replace",
      is_destructive: true,
    ) {
      return
    }
  }

  store.replace_all(replacement, done)
}

fn what_would_be_lost() -> Text? {
  if store.is_unreadable {
    "The register that couldn't be read is removed, and you can't undo that."
  } else if store.records != Records {} and store.records != sample_register().records {
    "Everything in it now is removed. You can undo that until you close or reload this tab, make a change in another tab, or make {store.most_undos} more changes. To be safe, cancel and download a backup first, from the Data menu."
  } else {
    none
  }
}

view RestoreDialog(on.close) {
  var has_failed = false

  action restore(files: List<File>) {
    restart if running

    text = await Files.read_text(files.first() else return)
    if read_backup(text else "") is some(backup) {
      offer(backup, "The backup is restored.")
      await on.close()
    } else {
      @has_failed = true
    }
  }

  <dialog.Dialog aria-label="Restore a backup" on.close={on.close()}>
    <h2>"Restore a backup"</h2>
    <div class="stack">
      <uploads.DropZone class="empty" on.files={restore(value)}>
        <p>"Drop a backup here, to take the place of this register."</p>
        <uploads.FileButton accept=".json" multiple={false} on.files={restore(value)}>
          "Choose a file"
        </uploads.FileButton>
      </uploads.DropZone>
      if @has_failed {
        <p class="alert danger" role="alert">
          "That isn't a backup of a register, or it's damaged."
        </p>
      }
    </div>
    <footer><button on.click={on.close()}>"Cancel"</button></footer>
  </dialog.Dialog>
}

// This takes the place of every screen, so that no edit can overwrite what was saved.
pub view UnreadableRegister() {
  <title>"License Register"</title>
  <main class="flow">
    <h1>"The saved register couldn't be read"</h1>
    <p role="alert">
      "It may be damaged, or from another version of this page. Download it, in case it can be mended. "
      "Then you can restore a backup or start again, from the Data menu."
    </p>
    <button class="primary" on.click={download_backup()}>"Download it as it is"</button>
  </main>
}

// Says so if what's on the screen isn't the manager's own register.
pub view RegisterNotice() {
  if store.records.is_sample {
    <p class="sample">
      "This is a sample office, so try anything. "
      <button
        class="link"
        on.click={
          start_empty()
          router.push("/")
        }
      >
        "Start your own register"
      </button>
    </p>
  }
}
