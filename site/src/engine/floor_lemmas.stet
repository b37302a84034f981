// Why the covered needs are worth no more than the price of all the seats. It adds up their worths
// by license, and a per-person license's by holder.
part of floor

proof fn fines_make_up_the_rest(
  problem: Problem,
  program: Int,
  prices: [Size],
  worths: [Size],
  other: [Size?],
  holders: [List<Int>],
) {
  require are_modest(problem, program, prices, worths) and rules.is_lawful(problem, other, holders)
  claim worths.sum()
    <= price_of_seats(problem, prices, prices.size)
      + fine * rules.shortfall_of(problem, other, program)

  licenses_are_worth_their_price(problem, program, prices, worths, other, holders, prices.size)

  // An uncovered need has no pin, so it's worth at most a fine.
  uncovered_are_worth_a_fine(problem, program, prices, worths, other, worths.size)
}

// What those of the first `needs` needs that the first `licenses` licenses cover are worth.
spec fn worth_below(worths: [Size], other: [Size?], licenses: Int, needs: Int) -> Int {
  range_list(0, needs).sum(at => if other.get(at) is some(some(license)) and license < licenses {
    worths.get(at) else 0
  } else {
    0
  })
}

spec fn worth_on(worths: [Size], other: [Size?], license: Int, needs: Int) -> Int {
  range_list(0, needs).sum(at => if other.get(at) is some(some(used)) and used == license {
    worths.get(at) else 0
  } else {
    0
  })
}

proof fn uncovered_are_worth_a_fine(
  problem: Problem,
  program: Int,
  prices: [Size],
  worths: [Size],
  other: [Size?],
  needs: Int,
) {
  require are_modest(problem, program, prices, worths) and 0 <= needs <= worths.size
  require rules.covers_only_what_it_may(problem, other) and rules.keeps_pins(problem, other)
  claim worths[..needs].sum()
    <= worth_below(worths, other, prices.size, needs)
      + fine * range_list(0, needs)
        .count(at => problem.needs[at].program == program and other.get(at) is some(none))

  if needs > 0 {
    uncovered_are_worth_a_fine(problem, program, prices, worths, other, needs - 1)
  }
}

proof fn licenses_are_worth_their_price(
  problem: Problem,
  program: Int,
  prices: [Size],
  worths: [Size],
  other: [Size?],
  holders: [List<Int>],
  licenses: Int,
) {
  require are_modest(problem, program, prices, worths) and rules.is_lawful(problem, other, holders)
  require 0 <= licenses <= prices.size
  claim worth_below(worths, other, licenses, worths.size)
    <= price_of_seats(problem, prices, licenses)

  if licenses > 0 {
    last = licenses - 1
    licenses_are_worth_their_price(problem, program, prices, worths, other, holders, last)
    one_more_license(worths, other, last, worths.size)
    license_is_worth_its_price(problem, program, prices, worths, other, holders, last)
  }
}

proof fn one_more_license(worths: [Size], other: [Size?], license: Int, needs: Int) {
  claim worth_below(worths, other, license + 1, needs)
    == worth_below(worths, other, license, needs) + worth_on(worths, other, license, needs)

  if needs > 0 { one_more_license(worths, other, license, needs - 1) }
}

proof fn license_is_worth_its_price(
  problem: Problem,
  program: Int,
  prices: [Size],
  worths: [Size],
  other: [Size?],
  holders: [List<Int>],
  license: Int,
) {
  require are_modest(problem, program, prices, worths) and rules.is_lawful(problem, other, holders)
  require 0 <= license < prices.size
  claim worth_on(worths, other, license, worths.size)
    <= prices[license] * problem.licenses[license].seats

  if rules.is_personal(problem, license) {
    users = holders[license]
    shares_add_up(problem, worths, other, license, users)
    sum_bounds(users, user => share(problem, worths, license, user), 0, prices[license])
  } else {
    machines_add_up(worths, other, license, prices[license], worths.size)
  }
}

proof fn machines_add_up(worths: [Size], other: [Size?], license: Int, price: Int, needs: Int) {
  require 0 <= needs <= worths.size and worths.size == other.size
  require every at, worth in worths {
    if other[at] == license { worth <= price }
  }

  claim worth_on(worths, other, license, needs) <= price * matching.load(other[..needs], license)

  if needs > 0 { machines_add_up(worths, other, license, price, needs - 1) }
}

proof fn shares_add_up(
  problem: Problem,
  worths: [Size],
  other: [Size?],
  license: Int,
  users: [Int],
) {
  require worths.size == problem.needs.size
    and worths.size == other.size
    and 0 <= license < problem.licenses.size
  require every at, need in problem.needs {
    if other[at] == license {
      may_take(problem, need, license) and need.user is some(user) and users.has(user)
    }
  }

  claim worth_on(worths, other, license, worths.size)
    <= users.sum(user => share(problem, worths, license, user))

  needs = range_list(0, worths.size)
  sum_by_rows_or_columns(
    users,
    needs,
    (user, at) => stake(problem, worths, license, user, at),
    user => share(problem, worths, license, user),
    at => users.sum(user => stake(problem, worths, license, user, at)),
  )
  sum_le(
    needs,
    at => if other.get(at) is some(some(used)) and used == license {
      worths.get(at) else 0
    } else {
      0
    },
    at => users.sum(user => stake(problem, worths, license, user, at)),
  )
}
