// Why no other matching seats more. The marked pools are full, so another matching can't put more
// in them, and whoever it seats outside them already has a seat outside them here.
part of matching

proof fn none_seats_more(matching: Matching, marked: [Bool], other: [Size?]) {
  require marked.size == matching.seats.size and fits(matching.seats, matching.options, other)
  require every pool in 0..marked.size {
    if marked[pool] { matching.is_stuck(pool, marked) }
  }

  require every taker, place in matching.places {
    place is not none or is_hemmed_in(matching.options[taker], marked)
  }

  claim seated(other) <= seated(matching.places)

  marked_pools_hold_no_more(matching.places, other, marked, marked.size)
  gains_are_in_marked_pools(matching.places, other, marked)
}

spec fn is_marked(place: Size?, marked: [Bool], limit: Int) -> Bool {
  place is some(pool) and pool < limit and marked.get(pool) == true
}

spec fn marked_load(places: [Size?], marked: [Bool], limit: Int) -> Int {
  places.count(place => is_marked(place, marked, limit))
}

proof fn marked_pools_hold_no_more(places: [Size?], other: [Size?], marked: [Bool], limit: Int) {
  require 0 <= limit <= marked.size
  require every pool in 0..marked.size {
    if marked[pool] { load(other, pool) <= load(places, pool) }
  }

  claim marked_load(other, marked, limit) <= marked_load(places, marked, limit)

  if limit > 0 {
    marked_pools_hold_no_more(places, other, marked, limit - 1)
    one_more_pool(places, marked, limit - 1)
  }
}

proof fn one_more_pool(places: [Size?], marked: [Bool], pool: Int) {
  require 0 <= pool < marked.size
  claim marked_load(places, marked, pool + 1)
    == marked_load(places, marked, pool) + if marked[pool] { load(places, pool) } else { 0 }

  if places.size > 0 { one_more_pool(places[..places.size - 1], marked, pool) }
}

proof fn gains_are_in_marked_pools(places: [Size?], other: [Size?], marked: [Bool]) {
  require places.size == other.size
  require every taker, place in places {
    if place is none or is_marked(place, marked, marked.size) {
      other[taker] is none or is_marked(other[taker], marked, marked.size)
    }
  }

  claim seated(other) - marked_load(other, marked, marked.size)
    <= seated(places) - marked_load(places, marked, marked.size)

  if places.size > 0 {
    gains_are_in_marked_pools(places[..places.size - 1], other[..other.size - 1], marked)
  }
}
