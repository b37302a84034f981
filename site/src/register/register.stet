// The register is what's saved: the records, and the assignments that were last worked out.
import json { Json }
import ../engine/holds { Touch }
import ../engine/planner
import ../engine/terms { License, Need }
import ./changes { Change }
import ./coverage { Assignments, Coverage, Searched }
import ./previous { Previous, Touches }
import ./problem { license_of, need_of, position_of, problem_of }
import ./records { InstallationId, ProgramId, PurchaseId, Records }
import ./refusals { Refusal, pins_can_be_kept, refusal }

// The assignments are kept so that an installation stays with its purchase until there's a reason
// to move it. `doubts` has what each search that was cut short left in doubt. That only saves
// repeating those searches at each visit, and the page shows `Coverage.doubts`.
pub type Register {
  pub readonly records: Records,
  assignments: Assignments = Map(),
  doubts: Map<ProgramId, Int> = Map(),
  searched: Searched = Map(),
}
  claim pins_can_be_kept(@records) and @records.has_fresh_ids()
  claim @records.repeats_no_installation()

pub data Saved is Json { records: Records, assignments: Assignments, doubts: Map<ProgramId, Int> }

// What's read from storage or from a backup is tested as a change is.
pub Register is StandIn {
  fn stand_in(self) -> Saved {
    Saved { records: @records, assignments: @assignments, doubts: @doubts }
  }

  fn from_stand_in(take saved: Saved) -> Register? {
    Saved { records, assignments, doubts } = take saved
    if refusal(records) is none { Register { records, assignments, doubts } } else { none }
  }
}

// Reads what was saved. Its assignments may be incomplete or poor, so a program that's in doubt is
// planned again, unless that's just the doubt that its last search left.
pub fn read_register(text: Str) -> Register? {
  var register = try json.try_decode<Register>(text)
  register.plan_where_in_doubt()
  register
}

// A backup may have been edited by hand, so it's also refused for ids that the page never gives.
pub fn read_backup(text: Str) -> Register? {
  register = try read_register(text)
  if has_usable_ids(register.records) { register } else { none }
}

// Counting never gets this far from 1, nor from here to an overflow.
const largest_id = Int.max_value() / 2

fn has_usable_ids(records: Records) -> Bool {
  records.last_id <= largest_id and records.programs.all((_, program) => {
    ids = program.editions.map(edition => Int(edition.id))
    Set.of(ids).size == ids.size and ids.all(id => id <= largest_id)
  })
}

fn Register.plan_where_in_doubt(edit self) {
  claim identical(@records, old @records)

  coverage = @coverage()
  @assignments = coverage.assignments()
  unexplained = coverage.doubts().filter((program, doubt) => @doubts.get(program) != doubt)
  @replan(unexplained.keys())
}

pub fn Register.new(records: Records) -> Register fails Refusal {
  if refusal(records) is some(found) { fail found }
  var register = Register { records }
  register.replan(records.programs.keys())
  register
}

pub fn Register.after(self, change: Change) -> Register fails Refusal {
  claim if succeeds { change.does_just_as_asked(@records, result.records) }
  claim if succeeds { change.spares_purchases(@records, result.records) }
  claim if succeeds { change.invents_no_purchase(@records, result.records) }

  var records = copy @records
  change.apply(edit records)
  if refusal(records) is some(found) { fail found }
  previous = Previous(@assignments, change.twins(@records))
  touches = previous.touches(@records, records)
  var register = Register { ..self, records, assignments: take previous.purchases }
  register.replan(changed_programs(@records, register.records), touches: touches)
  register
}

pub fn Register.coverage(self) -> Coverage {
  claim identical(result.records, @records)

  Coverage(@records, @assignments, @searched)
}

fn Register.replan(edit self, programs: [ProgramId], touches: Touches = Map()) {
  claim identical(@records, old @records)

  problem = problem_of(@records)
  ids = @records.installations.keys()
  var assignment = ids.map(id => position_of(@records, @assignments.get(id)))
  in_order = ids.map(id => touches.get(id) else Touch.untouched)
  for program in programs {
    @searched.swap_remove(program)
    @doubts.swap_remove(program)
    match planner.replan(problem, Int(program), edit assignment, in_order) {
      :tried_all(least) => @searched[program] = least
      :within(doubt) => @doubts[program] = doubt
    }
  }

  @doubts = @doubts.filter((program, doubt) => doubt > 0 and @records.programs.has(program))
  @searched = @searched.filter((program, _) => @records.programs.has(program))
  @assignments.clear()
  for at, id in ids {
    @assignments[id] = @records.purchases.key_at(assignment[at] else continue)
  }
}

// All that one program's plan depends on. The ids count, since a plan says nothing of new records,
// however like the old ones they are.
data Part { licenses: List<(PurchaseId, License)> = [], needs: List<(InstallationId, Need)> = [] }

fn changed_programs(before: Records, after: Records) -> List<ProgramId> {
  (was, now) = (parts_of(before), parts_of(after))
  after.programs.keys().filter(program => was.get(program) != now.get(program))
}

fn parts_of(records: Records) -> Map<ProgramId, Part> {
  var parts = Map<ProgramId, Part>()
  for id, purchase in records.purchases {
    edit part = parts.get_or_insert(purchase.software.program, Part {})
    part.licenses.push((id, license_of(records, purchase)))
  }

  for id, installation in records.installations {
    edit part = parts.get_or_insert(installation.software.program, Part {})
    part.needs.push((id, need_of(records, id)))
  }

  parts
}
