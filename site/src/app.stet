// Each screen declares its own address, and is imported here so that it's part of the page.
import calls { CallError }
import widgets/toasts
import ./ui/people
import ./ui/computers
import ./ui/installations
import ./ui/layout { Layout }
import ./ui/overview
import ./ui/purchases
import ./store
import ./ui/register_menu

// The claims about pins are on `Register.after`, so no screen may save an edit by going around it.
claim never uses store.replace_all except [register_menu.offer]

// Only `announce` may say that something is done, since it knows whether that was saved.
claim never uses toasts.show except [store.announce, store.refuse]

view NotFound(error: CallError) at else in Layout {
  <title>"Not found"</title>
  <main class="flow">
    <h1>{error.message}</h1>
    <a href="/">"Go to the overview"</a>
  </main>
}
