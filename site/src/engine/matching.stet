// Seats as many takers as possible in pools of limited size, moving some to make room for others.
// Takers and pools are known by their positions.
part matching_lemmas

// For each taker, the pool that it sits in.
pub type Places = List<Size?>

// Each taker sits in one of its options, and no pool has more takers than seats.
pub spec fn fits(seats: [Size], options: [List<Size>], places: [Size?]) -> Bool {
  places.size == options.size
    and (every taker, place in places {
      if place is some(pool) { options[taker].has(pool) }
    })
    and (every pool in 0..seats.size { load(places, pool) <= seats[pool] })
}

// A taker is only left out if all of its options are full.
pub spec fn leaves_no_room(seats: [Size], options: [List<Size>], places: [Size?]) -> Bool {
  every taker, pools in options {
    if places.get(taker) is some(none) {
      every pool in pools { pool < seats.size and load(places, pool) == seats[pool] }
    }
  }
}

pub spec fn load(places: [Size?], pool: Int) -> Int { places.count(place => place == pool) }

pub spec fn seated(places: [Size?]) -> Int { places.count(place => place is not none) }

// Seats the takers that `start` leaves out. Each gets its wish if there's room, and keeps it unless
// a move lets one more in. If seats run short, the earlier takers get them.
pub fn fill(seats: [Size], options: [List<Size>], start: [Size?], wishes: [Size?]) -> Places {
  proved require every list in options {
    every pool in list { pool < seats.size }
  }

  proved require fits(seats, options, start)
  claim fits(seats, options, result) and leaves_no_room(seats, options, result)
  claim every taker, place in start { place is none or result[taker] is not none }
  claim every other: Places {
    if fits(seats, options, other) { seated(other) <= seated(result) }
  }

  loads = List.filled_by(seats.size, pool => start.count(place => place == pool))
  var matching = Matching { seats, options, places: start, loads }
  matching.grant(wishes)
  matching.seat_the_rest()
  matching.places
}

type Matching { seats: List<Size>, options: List<List<Size>>, places: Places, loads: List<Int> }
  claim every list in @options {
    every pool in list { pool < @seats.size }
  }
  claim fits(@seats, @options, @places)
  claim @loads.size == @seats.size
  claim every pool in 0..@seats.size { @loads[pool] == load(@places, pool) }

// Whoever had a seat earlier still has one.
spec fn Matching.follows(self, earlier: Matching) -> Bool {
  @seats == earlier.seats
    and @options == earlier.options
    and every taker, place in earlier.places { place is none or @places[taker] is not none }
}

// All of this taker's options are marked.
spec fn is_hemmed_in(options: [Size], marked: [Bool]) -> Bool {
  every pool in options { marked.get(pool) == true }
}

// The pool is full, and those in it could only move to marked pools.
spec fn Matching.is_stuck(self, pool: Int, marked: [Bool]) -> Bool {
  @loads.get(pool) == @seats.get(pool) and every taker, place in @places {
    if place == pool { is_hemmed_in(@options[taker], marked) }
  }
}

fn Matching.has_room(self, pool: Size) -> Bool { @loads[pool] < @seats[pool] }

fn Matching.move(edit self, taker: Size, pool: Size) {
  proved require taker < @places.size and @options[taker].has(pool) and @has_room(pool)
  claim @seats == old @seats and @options == old @options
  claim @places == (old @places).with_item_at(taker, pool)

  if @places[taker] is some(left) { @loads[left] -= 1 }
  @places[taker] = pool
  @loads[pool] += 1
}

fn Matching.grant(edit self, wishes: [Size?]) {
  claim @follows(old self)

  for taker in 0..@places.size {
    some(some(pool)) = wishes.get(taker) else continue
    if @places[taker] is none and @options[taker].has(pool) and @has_room(pool) {
      @move(taker, pool)
    }
  }
}

fn Matching.seat_the_rest(edit self) {
  claim @follows(old self) and leaves_no_room(@seats, @options, @places)
  claim every other: Places {
    if fits(@seats, @options, other) { seated(other) <= seated(@places) }
  }

  // No room can ever be made in these pools, so they aren't searched again.
  var hopeless = List.filled(@seats.size, false)
  for taker in 0..@places.size {
    // Whoever is left out can only use hopeless pools, which are full of takers that can't leave.
    invariant every pool in 0..@seats.size {
      if hopeless[pool] { @is_stuck(pool, hopeless) }
    }

    invariant every done in 0..taker {
      @places[done] is not none or is_hemmed_in(@options[done], hopeless)
    }

    if @places[taker] is not none { continue }
    var tried = copy hopeless
    if not @find_seat(taker, edit tried) { hopeless = tried }
  }

  prove every other: Places {
    if fits(@seats, @options, other) { seated(other) <= seated(@places) }
  } by {
    none_seats_more(self, hopeless, other)
  }
}

// Moves the taker to a pool that hasn't been tried, by a chain of other moves if it takes one.
fn Matching.find_seat(edit self, taker: Size, edit tried: List<Bool>) -> Bool {
  proved require taker < @places.size and tried.size == @seats.size
  proved require if @places[taker] is some(pool) { tried[pool] }
  claim @searched_from(old self, old tried, tried, result)
  claim every other, place in old @places {
    if other != taker and place is some(pool) and (old tried)[pool] { @places[other] == place }
  }

  claim if result {
    @places[taker] is some(pool) and not (old tried)[pool]
  } else {
    is_hemmed_in(@options[taker], tried)
  }

  choices = copy @options[taker]
  if choices.first_where(pool => not tried[pool] and @has_room(pool)) is some(pool) {
    @move(taker, pool)
    return true
  }

  for pool in choices {
    invariant @searched_from(old self, old tried, tried, false)

    if not tried[pool] and @make_room(pool, edit tried) {
      @move(taker, pool)
      return true
    }
  }

  false
}

// Frees a seat in the pool, by moving one of its takers elsewhere.
fn Matching.make_room(edit self, pool: Size, edit tried: List<Bool>) -> Bool {
  proved require pool < @seats.size and tried.size == @seats.size and not tried[pool]
  claim @searched_from(old self, old tried, tried, result) and tried[pool]
  claim every other, place in old @places {
    if place is some(taken) and (old tried)[taken] { @places[other] == place }
  }

  claim if result { @has_room(pool) }

  tried[pool] = true
  if @has_room(pool) { return true }
  spec marked = tried
  for taker in 0..@places.size {
    invariant @searched_from(old self, marked, tried, false)
    invariant every done in 0..taker {
      if @places[done] == pool { is_hemmed_in(@options[done], tried) }
    }

    if @places[taker] == pool and @find_seat(taker, edit tried) { return true }
  }

  false
}

// A search moves nobody into a pool that was tried before it. One that fails moves nobody at all,
// and each pool that it tried is stuck.
spec fn Matching.searched_from(
  self,
  earlier: Matching,
  before: [Bool],
  after: [Bool],
  has_succeeded: Bool,
) -> Bool {
  @follows(earlier)
    and before.size == @seats.size
    and after.size == @seats.size
    and (every pool in 0..before.size {
      if before[pool] { after[pool] }
    })
    and (every taker, place in @places {
      if place is some(pool) and before[pool] { earlier.places[taker] == place }
    })
    and (has_succeeded
      or (identical(self, earlier) and every pool in 0..after.size {
        if after[pool] and not before[pool] { @is_stuck(pool, after) }
      }))
}
