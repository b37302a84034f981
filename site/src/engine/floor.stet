// Works out a shortfall that no lawful assignment can beat. Other code only suggests prices, and
// bad ones just make it lower.
//
// Each need is given a worth, such that those who could share a seat are worth no more than its
// price, and one that could go uncovered is worth no more than a fine. In any assignment, the
// covered needs are then worth at most the price of all the seats, and the rest has to be made up
// by fines.
import ./matching
import ./prices { fine }
import ./rules
import ./terms { Assignment, Need, Problem }

part floor_lemmas

pub fn shortfall_floor(problem: Problem, program: Int, prices: [Size]) -> Int {
  require prices.size == problem.licenses.size
  claim result >= 0 and rules.none_leaves_fewer(problem, program, result)

  worths = worths_at(problem, program, prices)
  var cost = 0
  for at, license in problem.licenses {
    invariant cost == price_of_seats(problem, prices, at)

    cost += prices[at] * license.seats
  }

  var total = 0
  for worth in worths { total += worth }
  prove every other: Assignment {
    every holders: List<List<Int>> {
      if rules.is_lawful(problem, other, holders) {
        total - cost <= fine * rules.shortfall_of(problem, other, program)
      }
    }
  } by {
    fines_make_up_the_rest(problem, program, prices, worths, other, holders)
  }

  max(0, total - cost).ceil_div(fine)
}

spec fn price_of_seats(problem: Problem, prices: [Size], licenses: Int) -> Int {
  range_list(0, licenses)
    .sum(at => (prices.get(at) else 0) * (problem.licenses.get(at)?.seats else 0))
}

fn may_take(problem: Problem, need: Need, license: Int) -> Bool {
  problem.licenses.get(license) is some(found)
    and found.can_cover(need)
    and (need.pin is none or need.pin == license)
}

// What the user's needs that may take this license are worth together.
spec fn share(problem: Problem, worths: [Size], license: Int, user: Int) -> Int {
  range_list(0, problem.needs.size).sum(at => stake(problem, worths, license, user, at))
}

spec fn stake(problem: Problem, worths: [Size], license: Int, user: Int, at: Int) -> Int {
  need = problem.needs.get(at) else return 0
  if need.user == user and may_take(problem, need, license) { worths.get(at) else 0 } else { 0 }
}

spec fn is_modest(problem: Problem, program: Int, prices: [Size], need: Need, worth: Int) -> Bool {
  (need.program == program or worth == 0)
    and (need.pin is not none or worth <= fine)
    and every license, price in prices {
      if may_take(problem, need, license) { worth <= price }
    }
}

spec fn are_modest(problem: Problem, program: Int, prices: [Size], worths: [Size]) -> Bool {
  prices.size == problem.licenses.size
    and worths.size == problem.needs.size
    and (every at, need in problem.needs { is_modest(problem, program, prices, need, worths[at]) })
    and every license, price in prices {
      every user: Int {
        if rules.is_personal(problem, license) { share(problem, worths, license, user) <= price }
      }
    }
}

// For each license and user, their share so far.
type Shares = Map<(Int, Int), Int>

fn worths_at(problem: Problem, program: Int, prices: [Size]) -> List<Size> {
  proved require prices.size == problem.licenses.size
  claim are_modest(problem, program, prices, result)

  var worths = List<Size>.filled(problem.needs.size, 0), shares = Shares()

  // A pinned need goes first, so that it bears the whole price of its seat.
  for at in pinned_first(problem, program) {
    invariant are_modest(problem, program, prices, worths)
    invariant every license in 0..prices.size {
      every user: Int {
        share(problem, worths, license, user) <= (shares.get((license, user)) else 0)
      }
    }

    need = problem.needs[at]
    worth = greatest_worth(problem, prices, shares, need)
    prove every license in 0..prices.size {
      every user: Int {
        share(problem, worths.with_item_at(at, worth), license, user)
          <= share(problem, worths, license, user)
            + if need.user == user and may_take(problem, need, license) { worth } else { 0 }
      }
    } by {
      sum_differs_at(
        range_list(0, worths.size),
        at,
        i => stake(problem, worths, license, user, i),
        i => stake(problem, worths.with_item_at(at, worth), license, user, i),
      )
    }

    worths[at] = worth
    charge(problem, edit shares, need, worth)
  }

  worths
}

fn pinned_first(problem: Problem, program: Int) -> List<Size> {
  claim every at in result {
    at < problem.needs.size and problem.needs[at].program == program
  }

  var pinned = List<Size>(), free = List<Size>()
  for at, need in problem.needs {
    if need.program != program { continue }
    if need.pin is none { free.push(at) } else { pinned.push(at) }
  }

  pinned + free
}

fn greatest_worth(problem: Problem, prices: [Size], shares: Shares, need: Need) -> Size {
  claim need.pin is not none or result <= fine
  claim every license, price in prices {
    if may_take(problem, need, license) { result <= unpaid(problem, shares, need, license, price) }
  }

  var worth: Size = if need.pin is some(pin) { prices[pin] } else { fine }
  for license, price in prices {
    if may_take(problem, need, license) {
      worth = min(worth, unpaid(problem, shares, need, license, price))
    }
  }

  worth
}

// What's left of a seat's price, after the shares of the user's other needs.
fn unpaid(problem: Problem, shares: Shares, need: Need, license: Int, price: Size) -> Size {
  claim result <= price

  user = need.user else return price
  if problem.licenses.get(license)?.basis != :per_person { return price }
  price - (shares.get((license, user)) else 0).clamp(0, price)
}

fn charge(problem: Problem, edit shares: Shares, need: Need, worth: Size) {
  claim every license in 0..problem.licenses.size {
    every user: Int {
      (shares.get((license, user)) else 0)
        == ((old shares).get((license, user)) else 0)
          + if need.user == user and may_take(problem, need, license) { worth } else { 0 }
    }
  }

  payer = need.user else return
  for at in 0..problem.licenses.size {
    invariant every license in 0..problem.licenses.size {
      every user: Int {
        (shares.get((license, user)) else 0)
          == ((old shares).get((license, user)) else 0)
            + if license < at and user == payer and may_take(problem, need, license) {
              worth
            } else {
              0
            }
      }
    }

    if may_take(problem, need, at) { shares.get_or_insert((at, payer), 0) += worth }
  }
}
