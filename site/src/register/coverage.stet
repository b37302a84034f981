// Which purchase covers each installation. Every screen reads this.
import ../engine/floor { shortfall_floor }
import ../engine/matching
import ../engine/prices { prices_for }
import ../engine/rules
import ../engine/settle { Settlement, settle }
import ../engine/terms { Problem }
import ./problem { describes, position_of, problem_of }
import ./records { InstallationId, PersonId, ProgramId, PurchaseId, Records }
import ./refusals { pins_are_linked, pins_can_be_kept }

part coverage_lemmas

pub type Assignments = Map<InstallationId, PurchaseId>

// For each program whose search tried every way of covering it, the least shortfall that it met.
pub type Searched = Map<ProgramId, Int>

pub type Coverage {
  pub readonly records: Records,
  problem: Problem,
  settlement: Settlement,
  searched: Searched,
}
  claim describes(@problem, @records) and pins_are_linked(@records)
  claim rules.keeps_every_rule(@problem, @settlement.assignment, @settlement.holders)

// What a purchase's terms allow, in the records' own words.
pub spec fn may_cover(records: Records, purchase: PurchaseId, id: InstallationId) -> Bool {
  bought = records.purchases.get(purchase) else return false
  installation = records.installations.get(id) else return false
  newest = records.edition_number(bought.software) else return false
  edition = records.edition_number(installation.software) else return false
  installation.software.program == bought.software.program
    and (edition == newest or (bought.covers_older and edition < newest))
    and (bought.basis == :per_machine or records.user_of(installation) is not none)
}

// Follows `wished` as far as the rules allow.
pub fn Coverage.new(records: Records, wished: Assignments, searched: Searched = Map()) -> Coverage {
  proved require pins_can_be_kept(records)
  claim identical(result.records, records)

  wishes = records.installations.keys().map(id => position_of(records, wished.get(id)))
  problem = problem_of(records)
  Coverage { records, settlement: settle(problem, wishes), problem, searched }
}

pub fn Coverage.purchase_for(self, id: InstallationId) -> PurchaseId? {
  claim if @records.pins.get(id) is some(pinned) { result == pinned }
  claim if result is some(purchase) { may_cover(@records, purchase, id) }
  claim if @records.installations.position(id) is some(at) {
    position_of(@records, result) == @settlement.assignment[at]
  }

  at = try @records.installations.position(id)
  @records.purchases.key_at(try @settlement.assignment[at])
}

pub fn Coverage.assignments(self) -> Assignments {
  var assignments = Assignments()
  for id, _ in @records.installations { assignments[id] = @purchase_for(id) else continue }
  assignments
}

pub fn Coverage.is_covered(self, id: InstallationId) -> Bool { @purchase_for(id) is not none }

pub fn Coverage.uncovered(self, ids: [InstallationId]) -> List<InstallationId> {
  claim result == ids.filter(id => @purchase_for(id) is none)

  ids.filter(id => not @is_covered(id))
}

pub fn Coverage.shortfall(self) -> Int {
  claim result == @records.installations.keys().count(id => @purchase_for(id) is none)

  @settlement.assignment.count(license => license is none)
}

pub fn Coverage.covered_by(self, purchase: PurchaseId) -> List<InstallationId> {
  claim result == @records.installations.keys().filter(id => @purchase_for(id) == purchase)

  wanted = position_of(@records, purchase) else return []
  var covered = List<InstallationId>()
  for at, license in @settlement.assignment {
    invariant covered
      == @records.installations.keys()[..at].filter(id => @purchase_for(id) == purchase)

    if license == wanted { covered.push(@records.installations.key_at(at)) }
  }

  covered
}

// Whether these are just the users of the computers that a purchase covers.
spec fn Coverage.are_users_of(self, purchase: PurchaseId, users: Set<PersonId?>) -> Bool {
  every user: PersonId? {
    users.has(user) == any id, installation in @records.installations {
      @purchase_for(id) == purchase and @records.user_of(installation) == user
    }
  }
}

fn Coverage.users_of(self, purchase: PurchaseId) -> Set<PersonId?> {
  claim @are_users_of(purchase, result)

  Set.of(@covered_by(purchase).map(id => @records.user_of(@records.installations[id])))
}

pub fn Coverage.seats_used(self, purchase: PurchaseId) -> Int {
  require @records.purchases.has(purchase)
  claim result == match @records.purchases[purchase].basis {
    :per_machine => @covered_by(purchase).size
    :per_person => @users_of(purchase).size
  }

  claim 0 <= result <= @records.purchases[purchase].seats
  claim result == @records.purchases[purchase].seats or @covers_all_that_suits(purchase)

  used = match @records.purchases[purchase].basis {
    :per_machine => @covered_by(purchase).size
    :per_person => @users_of(purchase).size
  }

  spec license = @records.purchases.position(purchase) else 0
  prove used == seats_taken(self, license) by {
    machines_are_the_load(self, purchase, license)
    if @records.purchases[purchase].basis == :per_person {
      users_are_the_holders(self, purchase, license, @users_of(purchase))
    }
  }

  proof spare_seats_are_of_no_use(self, purchase, license)
  used
}

pub fn Coverage.seats_spare(self, purchase: PurchaseId) -> Int {
  require @records.purchases.has(purchase)
  claim result >= 0 and result + @seats_used(purchase) == @records.purchases[purchase].seats
  claim result == 0 or @covers_all_that_suits(purchase)

  @records.purchases[purchase].seats - @seats_used(purchase)
}

// No installation that this purchase could cover is left without a license.
pub spec fn Coverage.covers_all_that_suits(self, purchase: PurchaseId) -> Bool {
  every id, _ in @records.installations {
    if may_cover(@records, purchase, id) { @purchase_for(id) is not none }
  }
}

// For each program that might be covered better, how many more of its installations that might
// cover.
pub fn Coverage.doubts(self) -> Map<ProgramId, Int> {
  claim every program, doubt in result { doubt > 0 and @is_near_the_best(program, doubt) }
  claim every program, _ in @records.programs {
    result.has(program)
      or @is_near_the_best(program, 0)
      or @searched.get(program) == @shortfall_of(program)
  }

  var doubts = Map<ProgramId, Int>()
  for program, _ in @records.programs {
    short = @shortfall_of(program)
    if short == 0 or @searched.get(program) == short { continue }
    prices = prices_for(@problem, Int(program), short)
    floor = shortfall_floor(@problem, Int(program), prices)
    if floor < short { doubts[program] = short - floor }
  }

  doubts
}

// No lawful assignment covers more than `margin` more of the program's installations.
pub spec fn Coverage.is_near_the_best(self, program: ProgramId, margin: Int) -> Bool {
  rules.none_leaves_fewer(
    @problem,
    Int(program),
    rules.shortfall_of(@problem, @settlement.assignment, Int(program)) - margin,
  )
}

fn Coverage.shortfall_of(self, program: ProgramId) -> Int {
  claim result == rules.shortfall_of(@problem, @settlement.assignment, Int(program))

  var short = 0
  for at, need in @problem.needs {
    if need.program == Int(program) and @settlement.assignment[at] is none { short += 1 }
  }

  short
}
