// Holds needs where they were before an edit, as if they were pinned there.
import ./seats { seats_taken }
import ./terms { Assignment, Need, Problem }

// What an edit did to a need, from least to most. One that's `merged` has taken over another's
// license.
pub type Touch = untouched | merged | touched

// The problem's own pins, and one more for each need that's held.
pub type Hold { pins: Assignment }

// The first hold is the tightest, and has every need that can stay. Each one after lets go of those
// that the edit had most to do with. There are none if no need can be held.
pub fn holds_for(problem: Problem, previous: [Size?], touches: [Touch]) -> List<Hold> {
  var pins: Assignment = problem.needs.map(need => need.pin), holds = List<Hold>()
  for touch in Touch.all {
    var tighter = copy pins
    for at, need in problem.needs {
      (none, some(license)) = (pins[at], previous[at]) else continue
      if touches[at] == touch and problem.licenses[license].can_cover(need) {
        tighter[at] = license
      }
    }

    // A license that hasn't room for them all holds none of them, and leaves that to the search.
    taken = seats_taken(problem, tighter)
    for at, edit pin in tighter {
      if pin is some(license) and taken[license] > problem.licenses[license].seats {
        pin = pins[at]
      }
    }

    if tighter != pins { holds.insert(0, Hold { pins: tighter }) }
    pins = tighter
  }

  holds
}

pub fn Hold.is_kept_by(self, plan: [Size?]) -> Bool {
  for at, pin in @pins {
    if pin is not none and plan[at] != pin { return false }
  }

  true
}

pub fn Hold.applied_to(self, problem: Problem) -> Problem {
  needs = List.filled_by(@pins.size, at => Need { ..problem.needs[at], pin: @pins[at] })
  Problem { licenses: problem.licenses, needs }
}
