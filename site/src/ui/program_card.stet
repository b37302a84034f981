// One program on the overview.
import ../register/flow { Flow }
import ../register/records { ProgramId }
import ../store
import ./flow_diagram { FlowDiagram }

pub view ProgramCard(id: ProgramId) {
  program = store.records.programs.get(id) else return

  <section class="card stack" aria-label={program.name}>
    <header class="row">
      <h2>{program.name}</h2>
    </header>
    <FlowDiagram flow={Flow(store.coverage, id)}/>
    if store.current.doubts.get(id) is some(doubt) {
      <p class="alert warning">
        "There are too many ways to hand out these per-person seats to try them all. "
        "The best way might cover up to {doubt} more."
      </p>
    }
  </section>
}
