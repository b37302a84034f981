// Finds a shortfall that no assignment can beat, so that a search knows when it has the best.
//
// Put a price on each license's seats and a fine of 1 on each uncovered need, and let everyone buy
// what's cheapest for them, as if seats never ran out. In a real assignment they'd pay at least as
// much, and at most the price of all the seats would go on seats. The rest has to be fines. That's
// so at any prices, and they're adjusted to make it as large as possible (Lagrangian relaxation).
import ./terms { License, Need, Problem }

const rounds = 400
const rounding_error = 0.000001

// Stops early if it reaches `best_known`. The problem has only one program, and no pins.
pub fn shortfall_floor(problem: Problem, best_known: Int) -> Int {
  licenses = problem.licenses.filter(license => license.seats > 0)
  buyers = buyers_of(problem.needs)
  var prices = List.filled(licenses.size, 0.0), floor = 0, pace = 2.0
  for _ in 0..rounds {
    (fines, excess) = trade(licenses, prices, buyers)

    // The best prices are nearly always whole numbers, which the steps alone would only circle.
    (rounded_fines, _) = trade(licenses, prices.map(price => price.round()), buyers)
    forced = (max(fines, rounded_fines) - rounding_error).ceil()
    floor = max(floor, forced.to_int_clamped(0, problem.needs.size))
    imbalance = excess.sum(seats => seats * seats)
    if floor >= best_known or imbalance == 0.0 { break }

    step = pace * (F64(best_known) - fines) / imbalance
    for at, edit price in prices { price = max(0.0, price + step * excess[at]) }
    pace *= 0.985
  }

  floor
}

// Each user's needs from newest to oldest, and how many users have just those. A need with no user
// is a buyer by itself.
fn buyers_of(needs: [Need]) -> Map<List<Need>, Int> {
  var buyers = Map<List<Need>, Int>(), by_user = Map<Int, List<Need>>()
  for need in needs.sorted_by(need => -Int(need.edition)) {
    match need.user {
      some(user) => by_user.get_or_insert(user, []).push(Need { ..need, user: 0 })
      none => buyers.get_or_insert([need], 0) += 1
    }
  }

  for _, own in by_user { buyers.get_or_insert(own, 0) += 1 }
  buyers
}

// Returns the fines that these prices force, and how far the demand for each license is above its
// seats. Spare seats that are already free count as 0, since their price can't fall.
fn trade(licenses: [License], prices: [F64], buyers: Map<List<Need>, Int>) -> (F64, List<F64>) {
  var fines = 0.0, excess = licenses.map(license => -F64(license.seats))
  for needs, count in buyers {
    bill = cheapest_bill(licenses, prices, needs)
    fines += bill.total * F64(count)
    for at in bill.seats { excess[at] += F64(count) }
  }

  for at, price in prices {
    fines -= price * F64(licenses[at].seats)
    if price == 0.0 { excess[at] = max(0.0, excess[at]) }
  }

  (fines, excess)
}

data Bill { total: F64 = 0.0, seats: List<Size> = [] }

fn cheapest_bill(licenses: [License], prices: [F64], needs: [Need]) -> Bill {
  // Each bill is for the needs from its position on.
  var bills = List.filled(needs.size + 1, Bill {})
  for from, need in reverse needs {
    bills[from] = Bill { ..bills[from + 1], total: bills[from + 1].total + 1.0 }
    for at, license in licenses {
      if not license.can_cover(need) { continue }
      covered = if license.basis == :per_person {
        needs[from..].count(other => license.can_cover(other))
      } else {
        1
      }

      total = prices[at] + bills[from + covered].total
      if total < bills[from].total {
        bills[from] = Bill { total, seats: bills[from + covered].seats + [at] }
      }
    }
  }

  bills[0]
}
