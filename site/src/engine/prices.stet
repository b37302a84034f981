// Prices the seats by how scarce they are, which shows how much has to stay uncovered.
//
// Put a price on each license's seats and a fine on each uncovered need, and let everyone buy
// what's cheapest for them, as if seats never ran out. In a real assignment they'd pay at least as
// much, and at most the price of all the seats would go on seats. The rest has to be fines. That's
// so at any prices, and they're adjusted to make it as large as possible (Lagrangian relaxation).
import ./pins { Unpinned }
import ./terms { License, Need, Problem }

// It's large so that a price can be a whole number, and no sum is ever rounded.
pub const fine = 1_000_000

const rounds = 400

// A price for each license, and how many fines those force.
pub data Market { prices: List<Size>, floor: Int }

// The prices from which floor.stet is likeliest to show that a program's shortfall can't be less.
pub fn prices_for(problem: Problem, program: Int, shortfall: Int) -> List<Size> {
  var prices = Market.of(Unpinned(problem, program).rest, shortfall).prices
  for at, license in problem.licenses {
    if license.program != program { prices[at] = 0 }
  }

  prices
}

// Stops early if the floor reaches `best_known`. The problem has only one program, and no pins.
pub fn Market.of(problem: Problem, best_known: Int) -> Market {
  // Licenses with the same terms share a price, or demand would only jump from one to another.
  var pools = Map<License, License>()
  for license in problem.licenses {
    if license.seats == 0 { continue }
    pools.get_or_insert(terms_of(license), terms_of(license)).seats += license.seats
  }

  found = haggle(pools.values(), buyers_of(problem.needs), best_known)
  var prices = List.filled(problem.licenses.size, prohibitive_price(problem))
  for at, license in problem.licenses {
    if license.seats > 0 and pools.position(terms_of(license)) is some(pool) {
      prices[at] = found.prices[pool]
    }
  }

  Market { ..found, prices }
}

fn terms_of(license: License) -> License { License { ..license, seats: 0 } }

// Nobody would pay this much for a seat, so it's the price of those that can't be had.
pub fn prohibitive_price(problem: Problem) -> Size { fine * problem.needs.size }

fn haggle(licenses: [License], buyers: Map<List<Need>, Int>, best_known: Int) -> Market {
  var prices = List<Size>.filled(licenses.size, 0), step = F64(fine)
  var best = Market { prices, floor: 0 }, most_fines = 0
  for _ in 0..rounds {
    (fines, excess) = trade(licenses, prices, buyers)

    // The best prices are nearly always whole fines, which the steps alone would only circle.
    rounded = prices.map(price => Size((price + fine / 2) / fine * fine))
    (rounded_fines, _) = trade(licenses, rounded, buyers)
    if max(fines, rounded_fines) > most_fines {
      most_fines = max(fines, rounded_fines)
      best = Market {
        prices: if fines > rounded_fines { prices } else { rounded },
        floor: most_fines.ceil_div(fine),
      }
    }

    imbalance = excess.sum(seats => F64(seats) * F64(seats)).sqrt()
    if best.floor >= best_known or imbalance == 0.0 { break }
    for at, edit price in prices {
      change = (step * F64(excess[at]) / imbalance).to_int_clamped(-fine, fine)
      price = max(0, price + change)
    }

    step *= 0.985
  }

  best
}

// Each user's needs from newest to oldest, and how many users have just those. A need with no user
// is a buyer by itself.
fn buyers_of(needs: [Need]) -> Map<List<Need>, Int> {
  var buyers = Map<List<Need>, Int>(), by_user = Map<Int, List<Need>>()
  for need in needs.sorted_by(need => -Int(need.edition)) {
    match need.user {
      some(user) => by_user.get_or_insert(user, []).push(Need { ..need, user: 0 })
      none => buyers.get_or_insert([need], 0) += 1
    }
  }

  for _, own in by_user { buyers.get_or_insert(own, 0) += 1 }
  buyers
}

// Returns the fines that these prices force, and how far the demand for each license is above its
// seats. Spare seats that are already free count as 0, since their price can't fall.
fn trade(licenses: [License], prices: [Size], buyers: Map<List<Need>, Int>) -> (Int, List<Int>) {
  var fines = 0, excess = licenses.map(license => -Int(license.seats))
  for needs, count in buyers {
    bill = cheapest_bill(licenses, prices, needs)
    fines += bill.total * count
    for at in bill.seats { excess[at] += count }
  }

  for at, price in prices {
    fines -= price * licenses[at].seats
    if price == 0 { excess[at] = max(0, excess[at]) }
  }

  (fines, excess)
}

data Bill { total: Int = 0, seats: List<Size> = [] }

fn cheapest_bill(licenses: [License], prices: [Size], needs: [Need]) -> Bill {
  // Each bill is for the needs from its position on.
  var bills = List.filled(needs.size + 1, Bill {})
  for from, need in reverse needs {
    bills[from] = Bill { ..bills[from + 1], total: bills[from + 1].total + fine }
    for at, license in licenses {
      if not license.can_cover(need) { continue }
      covered = if license.basis == :per_person {
        needs[from..].count(other => license.can_cover(other))
      } else {
        1
      }

      total = prices[at] + bills[from + covered].total
      if total < bills[from].total {
        bills[from] = Bill { total, seats: bills[from + covered].seats + [at] }
      }
    }
  }

  bills[0]
}
