// Long runs of every kind of change, to the sample office and to generated ones.
import json
import ../engine/examples { crowded_office, tangled_office }
import ../engine/model { least_shortfall }
import ../engine/terms { Problem }
import ./answers { covering }
import ./drawn_offices { register_of }
import ./drawn_runs { check_a_run, swapping }
import ./edits { agreed }
import ./problem { problem_of }
import ./records { ProgramId, Records }
import ./register { Register, read_register }
import ./sample { sample_register }
import ./standing { standings }

fn least_for(records: Records, program: ProgramId) -> Int {
  all = problem_of(records)
  least_shortfall(Problem { ..all, needs: all.needs.filter(need => need.program == Int(program)) })
}

fn expect_the_least(register: Register) {
  coverage = register.coverage()
  expect coverage.doubts().is_empty()
  for standing in standings(coverage) {
    expect standing.uncovered == least_for(register.records, standing.program)
  }
}

fn expect_the_same_after_a_reload(register: Register) {
  expect read_register(json.encode(register)).map(it => covering(it)) == covering(register)
}

test "after any changes, each program's shortfall is the least, and a reload moves nothing" (
  seed: u64,
) {
  set_time_limit(120s)
  var accepted = 0
  check_a_run(seed, sample_register(), 30, (_, _, after) => {
    accepted += 1
    expect_the_least(after)
    expect_the_same_after_a_reload(after)
  })

  expect accepted > 0
}

test "under overlapping purchases, the shortfall stays the least, and a reload moves nothing" (
  seed: u64,
) {
  set_time_limit(120s)
  check_a_run(seed +% 1, register_of(tangled_office(seed)), 12, (_, _, after) => {
    expect_the_least(after)
    expect_the_same_after_a_reload(after)
  })
}

// The second swap leaves even the order of the installations as it was.
test "after anyone's computers are swapped twice, the shortfall is the least and survives a reload" (
  seed: u64,
) {
  set_time_limit(120s)
  var register = register_of(tangled_office(seed))
  for person in register.records.people.keys() {
    for name in ["second", "third"] {
      swap = swapping(register.records, register.records.computers_of(person), name)
      register = register.after(agreed(swap, register))
      expect_the_least(register)
      expect_the_same_after_a_reload(register)
    }
  }
}

// These are the offices in which planner.tests has the search fall short.
test "a reload moves nothing even where a search was cut short" {
  set_time_limit(5m)
  seed = each(36, 43, 53)
  start = register_of(crowded_office(u64(seed), 200))
  check_a_run(u64(seed), start, 8, (_, _, after) => expect_the_same_after_a_reload(after))
}
