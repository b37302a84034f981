import icons { Icon }
import ./register_menu { RegisterNotice }
import ./first_steps { FirstSteps }
import ../forms/program_form { ProgramForm }
import ../register/records { ProgramId }
import ../register/standing { Standing, standings }
import ../register/words
import ../store
import ./layout { Layout }
import ./parts { Meter }
import ./program_card { ProgramCard }

view Overview(edit program: Int? = none) at "/" in Layout {
  live programs = standings(store.coverage)

  // The program that was shortest on arrival stays open, even once its gap has been closed.
  var shortest = @programs.first()?.program
  live shown = @programs.first_where(it => Int(it.program) == @program)
    else @programs.first_where(it => it.program == @shortest)
    else @programs.first()

  <title>"License Register"</title>
  <main class="overview">
    <RegisterNotice/>
    <Headline programs={@programs}/>
    if store.records.installations.is_empty() { <FirstSteps/> }
    if @shown is some(shown) {
      <div class="programs">
        <nav aria-label="Programs">
          for standing in @programs {
            <ProgramLink standing={standing} is_current={standing.program == shown.program}/>
          }
          <AddProgram on.add={@program = Int(value)}/>
        </nav>
        <ProgramCard id={shown.program} key={shown.program}/>
      </div>
    }
  </main>
}

view Headline(programs: [Standing]) {
  live installed = store.records.installations.size
  live short = store.coverage.shortfall()
  live doubt = store.doubts.values().sum()

  <header>
    <hgroup>
      <h1>
        if @installed == 0 {
          "Nothing is installed yet"
        } else if @short == 0 {
          "Every installation is covered"
        } else {
          <em>{words.installations(@short)}</em>
          if @short == 1 { " has no license" } else { " have no license" }
        }
      </h1>
      if @doubt > 0 {
        <p>"Handing out per-person seats in some other way might cover up to {@doubt} more."</p>
      } else if @short > 0 {
        <p>"That's after moving flexible licenses around to make room."</p>
      }
    </hgroup>
    <dl class="figures">
      <div><dt>"Installed"</dt><dd>{@installed.with_commas()}</dd></div>
      <div><dt>"Covered"</dt><dd>{(@installed - @short).with_commas()}</dd></div>
      <div><dt>"Spare seats"</dt><dd>{programs.sum(it => it.spare).with_commas()}</dd></div>
      <div><dt>"Pinned"</dt><dd>{store.records.pins.size.with_commas()}</dd></div>
    </dl>
  </header>
}

view ProgramLink(standing: Standing, is_current: Bool) {
  live covered = standing.installed - standing.uncovered

  <a
    class="program"
    href="/?program={Int(standing.program)}"
    aria-current={if is_current { "true" }}
  >
    <strong>{standing.name}</strong>
    if standing.uncovered > 0 {
      <span class="badge danger">"{standing.uncovered} short"</span>
    }
    <Meter filled={@covered} total={standing.installed} is_gap={true}/>
    <small>
      "{@covered} of {standing.installed} covered"
      if standing.spare > 0 { " · {standing.spare} spare" }
    </small>
  </a>
}

view AddProgram(on.add: ProgramId) {
  // The programs that there were when the form opened.
  var known: List<ProgramId>? = none

  fn finish() {
    earlier = @known.take() else return
    if store.records.programs.keys().last_where(id => not earlier.has(id)) is some(id) {
      on.add(id)
    }
  }

  <button class="ghost" on.click={@known = store.records.programs.keys()}>
    <Icon name={icons.plus}/>"Add program"
  </button>
  if @known is not none { <ProgramForm on.close={finish()}/> }
}
