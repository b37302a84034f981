// Holds needs where they were before an edit, as if they were pinned there.
import ./seats { seats_taken }
import ./terms { Assignment, Problem }

// What an edit did to a need, from least to most. One that's `merged` has taken over another's
// license.
pub type Contact = untouched | merged | touched

// The pins of each way to hold more needs than the problem's own pins do. The first holds all that
// it can, and each one after lets go of those that the edit had most to do with.
pub fn holds(problem: Problem, earlier: [Size?], contacts: [Contact]) -> List<Assignment> {
  var held: Assignment = problem.needs.map(need => need.pin), found = List<Assignment>()
  for contact in Contact.all {
    var asked = copy held
    for at, need in problem.needs {
      (none, some(license)) = (held[at], earlier[at]) else continue
      if contacts[at] == contact and problem.licenses[license].can_cover(need) {
        asked[at] = license
      }
    }

    // A license that hasn't room for them all holds none of them, and leaves that to the search.
    taken = seats_taken(problem, asked)
    for at, edit wish in asked {
      if wish is some(license) and taken[license] > problem.licenses[license].seats {
        wish = held[at]
      }
    }

    if asked != held { found.insert(0, asked) }
    held = asked
  }

  found
}
