// Where an imported edition goes among those that its program lists.
import ./records { Edition, EditionId, Program, ProgramId, year_of }

// It goes just before the first that's known to be newer, or else last.
pub fn add_edition(edit program: Program, name: Str) -> EditionId {
  claim program.keeps_order_of(old program)
  claim if (old program).has_rising_years() { program.has_rising_years() }

  id = EditionId((program.editions.map(it => Int(it.id)).max() else 0) + 1)
  rank = rank_of(name)
  newer = program.editions.find_where(it => is_newer(rank_of(it.name), rank))
  program.editions.insert(newer else program.editions.size, Edition { id, name })
  id
}

type Rank = year(Int) | version(List<Group>) | unknown

// A group's digits, without leading zeros, after their count. These compare as their numbers do,
// and can't overflow.
type Group = (Int, Text)

fn rank_of(name: Str) -> Rank {
  claim every year: Int { (result == :year(year)) == (year_of(name) == year) }

  if name.size == 4 and name.parse_digits(10) is some(year) { return :year(year) }
  var groups = List<Group>()
  for digits in name.split('.') {
    if digits.is_empty() or not digits.bytes.all(byte => byte.is_digit()) { return :unknown }
    start = digits.bytes.find_where(byte => byte != '0') else digits.size
    groups.push((digits.size - start, digits[start..]))
  }

  :version(groups)
}

fn is_newer(rank: Rank, than: Rank) -> Bool {
  match (rank, than) {
    (:year(year), :year(other)) => year > other
    (:version(groups), :version(other)) => groups > other
    else => false
  }
}

pub type Programs = Map<ProgramId, Program>

pub spec fn keeps_edition_order(before: Programs, after: Programs) -> Bool {
  every id, was in before { after.get(id) is some(now) and now.keeps_order_of(was) }
}

pub spec fn keeps_years_rising(before: Programs, after: Programs) -> Bool {
  every id, now in after {
    now.has_rising_years() or (before.get(id) is some(was) and not was.has_rising_years())
  }
}

pub proof fn order_is_kept_twice(first: Programs, second: Programs, third: Programs) {
  require keeps_edition_order(first, second) and keeps_edition_order(second, third)
  claim keeps_edition_order(first, third)

  prove every id, was in first { third[id].keeps_order_of(was) } by {
    narrower_filter_decides(third[id].editions, second[id].editions, was.editions)
  }
}

proof fn narrower_filter_decides(editions: [Edition], wide: [Edition], narrow: [Edition]) {
  require every edition in narrow { wide.has(edition) }
  claim editions.filter(it => wide.has(it)).filter(it => narrow.has(it))
    == editions.filter(it => narrow.has(it))

  if editions.size > 0 {
    narrower_filter_decides(editions[..editions.size - 1], wide, narrow)
  }
}
