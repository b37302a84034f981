// The frame around every screen.
import icons { Icon }
import router
import widgets/dialog
import widgets/shortcuts { Command }
import widgets/toasts
import widgets/tooltips
import ./register_menu { RegisterMenu, UnreadableRegister }
import ../register/records { uncovered_view }
import ../store

type Shortcut = undo | redo

const commands: List<Command<Shortcut>> = [
  Command { id: :undo, label: "Undo", keys: "mod+z" },
  Command { id: :redo, label: "Redo", keys: "mod+shift+z" },
]

pub view Layout(children: view()) {
  var listener = shortcuts.Listener()

  fn hear(key: KeyEvent) {
    match @listener.press(key, commands) else return {
      :undo => store.undo_change()
      :redo => store.redo_change()
    }
  }

  <div class="shell side" on.keydown={hear(event)}>
    <header>
      <a class="brand" href="/"><Icon name={icons.key_round}/>"License Register"</a>
      <nav aria-label="Screens">
        <ScreenLink to="/"><Icon name={icons.gauge}/>"Overview"</ScreenLink>
        <ScreenLink to="/installations">
          <Icon name={icons.app_window}/>"Installations"
        </ScreenLink>
        <ScreenLink to="/purchases"><Icon name={icons.receipt_text}/>"Purchases"</ScreenLink>
        <ScreenLink to="/people"><Icon name={icons.users}/>"People"</ScreenLink>
        <ScreenLink to="/computers"><Icon name={icons.monitor}/>"Computers"</ScreenLink>
        <UncoveredLink/>
      </nav>
      <Tools/>
    </header>
    if store.is_unreadable { <UnreadableRegister/> } else { children() }
    if store.shows_unsaved_notice { <UnsavedNotice/> }
    <dialog.ConfirmDialog/>
    <toasts.ToastList/>
    <tooltips.Tooltips/>
  </div>
}

// As a popover, it's above even a pane that fills a phone.
view UnsavedNotice() {
  <div class="unsaved" popover="manual" open role="alert">
    <span>"Your changes couldn't be saved on this device."</span>
    <button class="link" on.click={store.dismiss_unsaved_notice()}>"Dismiss"</button>
  </div>
}

live path = "/" + router.segments().join("/")

live shows_uncovered = @path == "/installations" and router.query("filter") == uncovered_view.filter

view ScreenLink(to: Href, children: view()) {
  <a href={to} aria-current={if @path == "{to}" and not @shows_uncovered { "page" }}>
    children()
  </a>
}

view UncoveredLink() {
  live short = store.coverage.shortfall()

  <a
    class="wide-only"
    href="/installations?filter={uncovered_view.filter}"
    aria-current={if @shows_uncovered { "page" }}
  >
    <Icon name={icons.shield_alert}/>"Uncovered"
    if @short > 0 and not store.is_unreadable { <span class="badge danger end">"{@short}"</span> }
  </a>
}

view Tools() {
  <div class="row">
    <button
      class="ghost icon"
      aria-label="Undo"
      data-tip="Undo"
      disabled={not store.can_undo}
      on.click={store.undo_change()}
    >
      <Icon name={icons.undo_2}/>
    </button>
    <button
      class="ghost icon"
      aria-label="Redo"
      data-tip="Redo"
      disabled={not store.can_redo}
      on.click={store.redo_change()}
    >
      <Icon name={icons.redo_2}/>
    </button>
    <RegisterMenu/>
  </div>
}
