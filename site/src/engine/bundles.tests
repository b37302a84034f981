import ./examples { crowded_office }
import ./model { least_shortfall }

// The page takes a full search's word with no proof. A choice seldom needs one, so this runs it
// alone.
test "a search only says that it tried every way if it has found the best" (seed: u64) {
  set_time_limit(120s)
  office = crowded_office(seed, 20)
  least = least_shortfall(office)
  stacks = stacks_of(office)
  for order in [stacks, by_saving(office, Market.of(office, least).prices, stacks)] {
    for width in [1, 2, 10, 1_000_000] {
      (found, is_complete) = search(Tally.of(office), order, width)
      expect if is_complete {
        found.shortfall == least
      } else {
        width < 1_000_000 and found.shortfall >= least
      }
    }
  }
}
