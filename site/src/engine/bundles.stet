// A per-person seat can cover several of its holder's needs, which are then a bundle. Once the
// bundles are chosen, the rest is a plain matching. This searches for the best choice.
import ./prices { Market, fine, prohibitive_price }
import ./tally { Tally }
import ./terms { License, Problem }

// The positions of needs that share one seat.
pub type Bundle = List<Size>

// No choice of bundles leaves fewer than `floor` needs uncovered. That's known from prices, or
// else, if `is_exhaustive`, from trying every choice.
pub data Choice { bundles: List<Bundle>, floor: Int, is_exhaustive: Bool = false }

// How many branches a search may follow in all, so that an edit never keeps the page busy for long.
pub const usual_effort = 20_000

// The problem has only one program, and no pins.
pub fn choose(problem: Problem, effort: Int) -> Choice {
  start = Tally.of(problem)
  stacks = stacks_of(problem)

  // The greedy choice usually reaches the floor, and then there's nothing better to look for.
  (greedy, _) = search(start, stacks, 1)
  market = Market.of(problem, greedy.shortfall)
  var choice = Choice { bundles: greedy.bundles(stacks), floor: market.floor }
  var shortfall = greedy.shortfall
  if shortfall == market.floor { return choice }

  priced = by_saving(problem, market.prices, stacks)
  for width in [1, max(1, effort / max(1, stacks.size))] {
    (found, is_complete) = search(start, priced, width)
    if found.shortfall < shortfall {
      (choice.bundles, shortfall) = (found.bundles(priced), found.shortfall)
    }

    if is_complete {
      return Choice { ..choice, floor: shortfall, is_exhaustive: true }
    }

    if shortfall == market.floor { break }
  }

  choice
}

// One user's needs of one edition. `with_older` has their needs of older editions too, and
// `editions` has the edition of each of those. The savings are what `needs` and `with_older` would
// save by sharing a seat, once there are prices.
data Stack {
  user: Int,
  edition: Size,
  needs: Bundle,
  with_older: Bundle,
  editions: List<Size>,
  exact_saving: Int = 0,
  flexible_saving: Int = 0,
}

// The users with the most needs come first, and each user's stacks go from newest to oldest. A
// need that has no other to share a seat with gets no stack.
fn stacks_of(problem: Problem) -> List<Stack> {
  var by_user = Map<Int, Bundle>()
  for at, need in problem.needs { by_user.get_or_insert(need.user else continue, []).push(at) }

  var stacks = List<Stack>()
  for (user, own) in by_user.into_list().sorted_by(((_, needs)) => -needs.size) {
    for edition in Set.of(own.map(at => problem.needs[at].edition).sorted().reversed()) {
      needs = own.filter(at => problem.needs[at].edition == edition)
      with_older = own.filter(at => problem.needs[at].edition <= edition)
      if with_older.size < 2 { break }
      editions = with_older.map(at => problem.needs[at].edition)
      stacks.push(Stack { user, edition, needs, with_older, editions })
    }
  }

  stacks
}

// Puts first the users for whom a seat saves most, so that the close calls are made last.
fn by_saving(problem: Problem, prices: [Size], take stacks: List<Stack>) -> List<Stack> {
  var most = Map<Int, Int>()
  for edit stack in stacks {
    stack.exact_saving = saving(problem, prices, stack.needs, false)
    stack.flexible_saving = saving(problem, prices, stack.with_older, true)
    edit best = most.get_or_insert(stack.user, stack.flexible_saving)
    best = max(best, stack.flexible_saving)
    if stack.needs.size > 1 { best = max(best, stack.exact_saving) }
  }

  stacks.sorted_by(stack => -most[stack.user])
}

// How much less the needs pay for one per-person seat than for a seat or a fine each.
fn saving(problem: Problem, prices: [Size], bundle: [Size], is_flexible: Bool) -> Int {
  needs = bundle.map(at => problem.needs[at])
  alone = needs.sum(
    need => min(fine, cheapest(problem, prices, license => license.can_cover(need)) else fine)
  )
  together = cheapest(problem, prices, license => {
    license.basis == :per_person
      and license.covers_older == is_flexible
      and needs.all(need => license.can_cover(need))
  })

  alone - (together else prohibitive_price(problem))
}

fn cheapest(problem: Problem, prices: [Size], will_do: fn(License) -> Bool) -> Size? {
  var least: Size? = none
  for at, license in problem.licenses {
    if will_do(license) { least = min(prices[at], least else prices[at]) }
  }

  least
}

// The seat that a stack is given, if any. The earlier case wins a tie, since sharing leaves more
// seats spare.
type Grant = exact | flexible | nothing

// What's left after a grant for each stack so far. `is_user_covered` says that the next stack's
// user already has a flexible seat.
data Branch {
  tally: Tally,
  shortfall: Int,
  grants: List<Grant> = [],
  is_user_covered: Bool = false,
  saved: Int = 0,
}

// By its shortfall alone, a branch would look best for spending a seat that a later user needs
// more. The weight was found by trial.
const weight_of_savings = 10

fn Branch.rank(self) -> Int { @shortfall * fine - @saved * weight_of_savings }

// Decides one stack at a time, and keeps the `width` best branches that differ. Also returns
// whether that was all of them, in which case the answer is the best there is.
fn search(start: Tally, stacks: [Stack], width: Int) -> (Branch, Bool) {
  var branches: List<Branch> = [Branch { tally: start, shortfall: start.shortfall() }]
  var is_complete = true
  for stack in stacks {
    var next = List<Branch>(), seen = Set<(Tally, Bool)>()
    for branch in branches {
      for grant in Grant.all {
        child = branch.after(stack, grant) else continue
        if seen.add((child.tally, child.is_user_covered)) { next.push(child) }
      }
    }

    next.sort_by(branch => branch.rank())
    if next.size > width {
      next.truncate(width)
      is_complete = false
    }

    branches = next
  }

  (
    branches.min_by(branch => branch.shortfall) else panic("granting nothing is always possible"),
    is_complete,
  )
}

// Returns none if the grant is of no use, or there's no seat for it.
fn Branch.after(self, stack: Stack, grant: Grant) -> Branch? {
  if @is_user_covered and grant != :nothing { return none }
  var tally = copy @tally, saved = @saved
  match grant {
    :nothing => {}
    :exact => {
      edit edition = tally.editions[stack.edition]
      if stack.needs.size < 2 or edition.per_person.exact == 0 { return none }
      edition.per_person.exact -= 1
      edition.personal_needs -= stack.needs.size
      saved += stack.exact_saving
    }
    :flexible => {
      // The oldest seat that will do leaves the newer ones for those who need them.
      above =
        try tally.editions[stack.edition..].find_where(edition => edition.per_person.flexible > 0)
      tally.editions[stack.edition + above].per_person.flexible -= 1
      for edition in stack.editions { tally.editions[edition].personal_needs -= 1 }
      saved += stack.flexible_saving
    }
  }

  has_next_stack = stack.with_older.size - stack.needs.size >= 2
  is_user_covered = has_next_stack and (@is_user_covered or grant == :flexible)
  Branch { shortfall: tally.shortfall(), tally, grants: @grants + [grant], is_user_covered, saved }
}

fn Branch.bundles(self, stacks: [Stack]) -> List<Bundle> {
  var bundles = List<Bundle>()
  for at, grant in @grants {
    match grant {
      :nothing => {}
      :exact => bundles.push(stacks[at].needs)
      :flexible => bundles.push(stacks[at].with_older)
    }
  }

  bundles
}
