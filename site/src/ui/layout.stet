// The frame around every screen.
import icons { Icon }
import router

pub view Layout(children: view()) {
  <div class="shell side">
    <header>
      <a class="brand" href="/"><Icon name={icons.key_round}/>"License Register"</a>
      <nav aria-label="Screens">
        <ScreenLink screen=""><Icon name={icons.gauge}/>"Overview"</ScreenLink>
        <ScreenLink screen="installations">
          <Icon name={icons.app_window}/>"Installations"
        </ScreenLink>
      </nav>
      <small class="muted wide-only">"Kept in this browser only."</small>
    </header>
    children()
  </div>
}

view ScreenLink(screen: Str, children: view()) {
  <a href="/{screen}" aria-current={if router.segments().join("/") == screen { "page" }}>
    children()
  </a>
}
