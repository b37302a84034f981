// The least shortfall, by trying every way for each person in turn. It's written from SPEC.md and
// README.md, shares nothing with the engine, and is quick enough for some dozens of people.
import ./examples { machines, need, people }
import ./terms { License, Need, Problem }

// The seats that are taken of each license.
type Taken = List<Int>

pub fn least_shortfall(office: Problem) -> Int { least_shortfall_and_seats(office).0 }

// The seats are the fewest that reach that shortfall.
pub fn least_shortfall_and_seats(office: Problem) -> (Int, Int) {
  var by_user = Map<Int, List<Need>>(), groups = List<List<Need>>()
  for wanted in office.needs {
    match wanted.user {
      some(user) => by_user.get_or_insert(user, []).push(wanted)
      none => groups.push([wanted])
    }
  }

  var least = Map<Taken, Int>()
  least[List.filled(office.licenses.size, 0)] = 0
  for own in groups + by_user.values() {
    var ways = Map<Taken, Int>(), next = Map<Taken, Int>()
    try_each_way(office.licenses, own, [], edit ways)
    for taken, short in least {
      for more, own_short in ways {
        total = List.filled_by(taken.size, at => taken[at] + more[at])
        if were_bought(office.licenses, total) { keep_least(edit next, total, short + own_short) }
      }
    }

    least = next
  }

  least.map((taken, short) => (short, taken.sum())).min() else panic("the test's pins have to fit")
}

fn try_each_way(licenses: [License], own: [Need], chosen: [Size?], edit ways: Map<Taken, Int>) {
  if own.get(chosen.size) is some(wanted) {
    if wanted.pin is none { try_each_way(licenses, own, chosen + [none], edit ways) }
    for at, license in licenses {
      if allows(license, wanted) and (wanted.pin else at) == at {
        try_each_way(licenses, own, chosen + [some(Size(at))], edit ways)
      }
    }
  } else {
    taken: Taken = List.filled_by(licenses.size, at => {
      covered = chosen.count(choice => choice == at)
      if licenses[at].basis == :per_person { min(covered, 1) } else { covered }
    })

    keep_least(edit ways, taken, chosen.count(choice => choice is none))
  }
}

fn allows(license: License, wanted: Need) -> Bool {
  oldest = if license.covers_older { 0 } else { license.edition }
  license.program == wanted.program
    and oldest <= wanted.edition <= license.edition
    and not (license.basis == :per_person and wanted.user is none)
}

fn were_bought(licenses: [License], taken: [Int]) -> Bool {
  for at, license in licenses {
    if taken[at] > license.seats { return false }
  }

  true
}

fn keep_least(edit least: Map<Taken, Int>, taken: Taken, short: Int) {
  least[taken] = min(short, least.get(taken) else short)
}

test "the model agrees with answers worked out by hand" {
  licenses: List<License> = [people(1), machines(1)]
  var office = Problem { licenses, needs: [need(user: 1), need(user: 2), need(user: 2), need()] }
  expect least_shortfall_and_seats(office) == (1, 2)
  office.needs[0].pin = 0
  expect least_shortfall(office) == 2
}
