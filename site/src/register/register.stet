// The register is what's saved: the records, and the assignments that were last worked out.
import json { Json }
import ../engine/planner
import ../engine/terms { Problem }
import ./changes { Change }
import ./coverage { Assignments, Coverage }
import ./problem { position_of, problem_of }
import ./records { ProgramId, Records }
import ./refusals { Refusal, pins_can_be_kept, refusal }

// The assignments are kept so that an installation stays with its purchase until there's a reason
// to move it. `doubts` has, for a program whose search was cut short, how many more of its
// installations the best plan might cover.
pub type Register {
  pub readonly records: Records,
  assignments: Assignments = Map(),
  pub readonly doubts: Map<ProgramId, Int> = Map(),
}
  claim pins_can_be_kept(@records) and @records.has_fresh_ids()

pub data Saved is Json { records: Records, assignments: Assignments, doubts: Map<ProgramId, Int> }

// What's read from storage or from a backup is tested as a change is.
pub Register is StandIn {
  fn stand_in(self) -> Saved {
    Saved { records: @records, assignments: @assignments, doubts: @doubts }
  }

  fn from_stand_in(take saved: Saved) -> Register? {
    Saved { records, assignments, doubts } = take saved
    if refusal(records) is none { Register { records, assignments, doubts } } else { none }
  }
}

pub fn Register.new(records: Records) -> Register fails Refusal {
  if refusal(records) is some(found) { fail found }
  var register = Register { records }
  register.replan(Records {})
  register
}

pub fn Register.after(self, change: Change) -> Register fails Refusal {
  claim if succeeds { change.spares_pins(@records, result.records) }
  claim if succeeds { change.spares_installations(@records, result.records) }

  var records = copy @records
  change.apply(edit records)
  if refusal(records) is some(found) { fail found }
  var register = Register { ..self, records }
  register.replan(@records)
  register
}

pub fn Register.coverage(self) -> Coverage {
  claim identical(result.records, @records)

  Coverage(@records, @assignments)
}

// Plans again for each program that isn't as it was in the earlier records.
fn Register.replan(edit self, earlier: Records) {
  claim identical(@records, old @records)

  (before, problem) = (problem_of(earlier), problem_of(@records))
  ids = @records.installations.keys()
  var wishes = ids.map(id => position_of(@records, @assignments.get(id)))
  for program in @records.programs.keys() {
    if part_for(problem, program) != part_for(before, program) {
      @doubts[program] = planner.replan(problem, Int(program), edit wishes)
    }
  }

  @doubts = @doubts.filter((program, doubt) => doubt > 0 and @records.programs.has(program))
  @assignments.clear()
  for at, id in ids {
    @assignments[id] = @records.purchases.key_at(wishes[at] else continue)
  }
}

fn part_for(problem: Problem, program: ProgramId) -> Problem {
  Problem {
    licenses: problem.licenses.filter(license => license.program == Int(program)),
    needs: problem.needs.filter(need => need.program == Int(program)),
  }
}
