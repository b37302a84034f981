// Draws a program's purchases on the left and its editions on the right, joined by what covers
// what.
import ./links { PurchaseLink }
import ../register/flow { Flow, Node, Ribbon }
import ../register/records { PurchaseId, Software }
import ../register/words
import ../store

pub view FlowDiagram(flow: Flow) {
  // The purchase that the pointer is on, whose ribbons stand out.
  var pointed: PurchaseId? = none

  <div class="headings"><span>"Bought"</span><span>"Installed"</span></div>
  <div class="diagram" style.height="{flow.height}px">
    <ul class="sources" aria-label="Bought">
      for source in flow.sources key source.subject {
        <li
          class={tone(source.subject)}
          style.top="{source.top}px"
          style.height="{source.height}px"
          on.pointerenter={@pointed = source.subject}
          on.pointerleave={@pointed = none}
        >
          <SourceLabel source={source}/>
        </li>
      }
    </ul>
    <svg
      viewBox="0 0 100 {flow.height}"
      preserveAspectRatio="none"
      role="group"
      aria-label="What covers what"
    >
      for ribbon in flow.ribbons key (ribbon.purchase, ribbon.software) {
        <RibbonShape
          ribbon={ribbon}
          is_faded={@pointed is not none and @pointed != ribbon.purchase}
        />
      }
    </svg>
    <ul class="targets" aria-label="Installed">
      for target in flow.targets key target.subject {
        <li style.top="{target.top}px" style.height="{target.height}px">
          <TargetLabel target={target}/>
        </li>
      }
    </ul>
  </div>
  <ul class="legend" aria-label="Colors">
    <li class="per-machine">"Per machine"</li>
    <li class="per-person">"Per person"</li>
    <li class="uncovered">"No license"</li>
  </ul>
}

fn tone(purchase: PurchaseId?) -> Literal {
  id = purchase else return "uncovered"
  if store.records.purchases[id].basis == :per_person { "per-person" } else { "per-machine" }
}

view SourceLabel(source: Node<PurchaseId?>) {
  <div>
    if source.subject is some(id) {
      purchase = store.records.purchases[id]
      <strong><PurchaseLink id={id}/></strong>
      <small>
        "{store.coverage.seats_used(id)} of {purchase.basis.count(purchase.seats)} · "
        {store.records.scope(purchase)}
      </small>
    } else {
      <strong>"No license"</strong>
      <small>{words.installations(source.installations.size)}</small>
    }
  </div>
}

view TargetLabel(target: Node<Software>) {
  <div>
    <strong>{store.records.edition_name(target.subject)}</strong>
    <small>"{target.installations.size} installed"</small>
  </div>
}

view RibbonShape(ribbon: Ribbon, is_faded: Bool) {
  (from, to) = (ribbon.from, ribbon.to)
  (from_end, to_end) = (from + ribbon.thickness, to + ribbon.thickness)
  source = if ribbon.purchase is some(id) { store.records.purchases[id].name } else { "Nothing" }

  <path
    class={tone(ribbon.purchase)}
    class.faded={is_faded}
    d="M0 {from} C50 {from} 50 {to} 100 {to} V{to_end} C50 {to_end} 50 {from_end} 0 {from_end} Z"
  >
    <title>"{source} covers {ribbon.count} of {store.records.title(ribbon.software)}"</title>
  </path>
}
