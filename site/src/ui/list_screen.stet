// A screen with a table, and beside it a pane for the row that's open.
import icons { Icon }
import router
import extra/panes { Pane, Panes }
import ./register_menu { RegisterNotice }

const list_pane = Pane { label: "List", least: 320 }
const detail_pane = Pane { label: "Details", size: 380, least: 300, most: 640 }

pub view ListScreen(title: Str, is_open: Bool, buttons: view(), detail: view(), children: view()) {
  live layout: List<Pane> = if is_open { [list_pane, detail_pane] } else { [list_pane] }

  <title>"{title} · License Register"</title>
  <main>
    <Panes panes={@layout}>
      view pane(index) {
        if index == 0 {
          <div class="listing">
            <RegisterNotice/>
            <header class="row"><h1>{title}</h1><div class="row end">buttons()</div></header>
            children()
          </div>
        } else {
          detail()
        }
      }
    </Panes>
  </main>
}

// `screen` is the address that closing goes back to.
pub view DetailPane(title: Str, screen: Str, buttons: view(), children: view()) {
  <aside aria-label="Details">
    <header>
      <h2 tabindex="-1" autofocus>{title}</h2>
      <a
        class="button ghost icon"
        aria-label="Close details"
        href={router.with_current_query("/{screen}?open=")}
      >
        <Icon name={icons.x}/>
      </a>
    </header>
    children()
    <footer class="row">buttons()</footer>
  </aside>
}

// It covers its row, and keeps the table's search and filters.
pub view RowLink(screen: Str, id: Int, open: Int?, children: view(), ...a) {
  <a
    class="row-link"
    href={router.with_current_query("/{screen}?open={id}")}
    aria-current={if open == id { "true" }}
    ...
  >
    children()
  </a>
}

pub view AddButton(children: view(), ...button) {
  <button class="primary" ...><Icon name={icons.plus}/>children()</button>
}
