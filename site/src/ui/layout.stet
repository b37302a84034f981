// The frame around every screen.
import icons { Icon }
import router

pub view Layout(children: view()) {
  <div class="shell side">
    <header>
      <a class="brand" href="/"><Icon name={icons.key_round}/>"License Register"</a>
      <nav aria-label="Screens">
        <a href="/" aria-current={if router.segments().is_empty() { "page" }}>
          <Icon name={icons.gauge}/>"Overview"
        </a>
      </nav>
    </header>
    children()
  </div>
}
