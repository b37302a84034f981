// A per-person seat can cover several of its holder's needs, which are then a bundle. Once the
// bundles are chosen, the rest is a plain matching. This searches for the best choice.
import ./prices { Market }
import ./tally { Tally }
import ./terms { Problem }

// The positions of needs that share one seat.
pub type Bundle = List<Size>

// If the search tried every choice, `least_shortfall` is what the best one leaves uncovered.
pub data Choice { bundles: List<Bundle>, least_shortfall: Int? = none }

// How many branches a search may follow in all, so that an edit never keeps the page busy for long.
pub const usual_effort = 20_000

// The problem has only one program, and no pins.
pub fn choose(problem: Problem, effort: Int) -> Choice {
  start = Tally.of(problem)
  stacks = stacks_of(problem)

  // The greedy choice usually reaches the floor, and then there's nothing better to look for.
  (greedy, _) = search(start, stacks, 1)
  floor = Market.of(problem, greedy.shortfall).floor
  if greedy.shortfall == floor { return Choice { bundles: greedy.bundles(stacks) } }

  (wide, is_complete) = search(start, stacks, max(1, effort / max(1, stacks.size)))
  best = if wide.shortfall < greedy.shortfall { wide } else { greedy }
  Choice {
    bundles: best.bundles(stacks),
    least_shortfall: if is_complete { best.shortfall } else { none },
  }
}

// One user's needs of one edition. `with_older` has their needs of older editions too, and
// `editions` has the edition of each of those.
data Stack { user: Int, edition: Size, needs: Bundle, with_older: Bundle, editions: List<Size> }

// The users with the most needs come first, and each user's stacks go from newest to oldest. A
// need that has no other to share a seat with gets no stack.
fn stacks_of(problem: Problem) -> List<Stack> {
  var by_user = Map<Int, Bundle>()
  for at, need in problem.needs { by_user.get_or_insert(need.user else continue, []).push(at) }

  var stacks = List<Stack>()
  for (user, own) in by_user.into_list().sorted_by(((_, needs)) => -needs.size) {
    for edition in Set.of(own.map(at => problem.needs[at].edition).sorted().reversed()) {
      needs = own.filter(at => problem.needs[at].edition == edition)
      with_older = own.filter(at => problem.needs[at].edition <= edition)
      if with_older.size < 2 { break }
      editions = with_older.map(at => problem.needs[at].edition)
      stacks.push(Stack { user, edition, needs, with_older, editions })
    }
  }

  stacks
}

// The seat that a stack is given, if any. The earlier case wins a tie, since sharing leaves more
// seats spare.
type Grant = exact | flexible | nothing

// What's left after a grant for each stack so far. `is_user_covered` says that the next stack's
// user already has a flexible seat.
data Branch {
  tally: Tally,
  shortfall: Int,
  grants: List<Grant> = [],
  is_user_covered: Bool = false,
}

// Decides one stack at a time, and keeps the `width` best branches that differ. Also returns
// whether that was all of them, in which case the answer is the best there is.
fn search(start: Tally, stacks: [Stack], width: Int) -> (Branch, Bool) {
  var branches: List<Branch> = [Branch { tally: start, shortfall: start.shortfall() }]
  var is_complete = true
  for stack in stacks {
    var next = List<Branch>(), seen = Set<(Tally, Bool)>()
    for branch in branches {
      for grant in Grant.all {
        child = branch.after(stack, grant) else continue
        if seen.add((child.tally, child.is_user_covered)) { next.push(child) }
      }
    }

    next.sort_by(branch => branch.shortfall)
    if next.size > width {
      next.truncate(width)
      is_complete = false
    }

    branches = next
  }

  (branches[0], is_complete)
}

// Returns none if the grant is of no use, or there's no seat for it.
fn Branch.after(self, stack: Stack, grant: Grant) -> Branch? {
  if @is_user_covered and grant != :nothing { return none }
  var tally = copy @tally
  match grant {
    :nothing => {}
    :exact => {
      edit edition = tally.editions[stack.edition]
      if stack.needs.size < 2 or edition.per_person.exact == 0 { return none }
      edition.per_person.exact -= 1
      edition.personal_needs -= stack.needs.size
    }
    :flexible => {
      // The oldest seat that will do leaves the newer ones for those who need them.
      above =
        try tally.editions[stack.edition..].find_where(edition => edition.per_person.flexible > 0)
      tally.editions[stack.edition + above].per_person.flexible -= 1
      for edition in stack.editions { tally.editions[edition].personal_needs -= 1 }
    }
  }

  has_next_stack = stack.with_older.size - stack.needs.size >= 2
  is_user_covered = has_next_stack and (@is_user_covered or grant == :flexible)
  Branch { shortfall: tally.shortfall(), tally, grants: @grants + [grant], is_user_covered }
}

fn Branch.bundles(self, stacks: [Stack]) -> List<Bundle> {
  var bundles = List<Bundle>()
  for at, grant in @grants {
    match grant {
      :nothing => {}
      :exact => bundles.push(stacks[at].needs)
      :flexible => bundles.push(stacks[at].with_older)
    }
  }

  bundles
}
