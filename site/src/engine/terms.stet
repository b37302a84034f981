// What licenses allow, with the names left out. Licenses and needs are known by their positions.
import json { Json }

pub table Basis | label: Str    | one: Str  | many: Str {
  per_machine   | "Per machine" | "machine" | "machines"
  per_person    | "Per person"  | "person"  | "people"
}

pub Basis is Json

pub fn Basis.count(self, seats: Int) -> Text { seats.with_noun(@one, @many) }

// A purchase. A program's editions are numbered from the oldest.
pub data License { program: Int, edition: Size, covers_older: Bool, basis: Basis, seats: Size }

// An installation. One on a shared computer has no user.
pub data Need { program: Int, edition: Size, user: Int?, pin: Size? = none }

pub data Problem { licenses: List<License>, needs: List<Need> }

// For each need, the license that covers it.
pub type Assignment = List<Size?>

// Why a license can't cover a need, however many seats it has.
pub type Mismatch = other_program | too_new | too_old | no_user

pub fn License.mismatch(self, need: Need) -> Mismatch? {
  if need.program != @program { return :other_program }
  if need.edition > @edition { return :too_new }
  if need.edition < @edition and not @covers_older { return :too_old }
  if @basis == :per_person and need.user is none { return :no_user }
  none
}

pub fn License.can_cover(self, need: Need) -> Bool {
  claim result
    == (need.program == @program
      and (need.edition == @edition or (@covers_older and need.edition < @edition))
      and (@basis == :per_machine or need.user is not none))

  @mismatch(need) is none
}

// The users whose needs are pinned to a license, each once.
pub fn Problem.pinned_users(self, license: Size) -> List<Int> {
  claim every need in @needs {
    if need.pin == license and need.user is some(user) { result.has(user) }
  }

  var users = List<Int>()
  for need in @needs {
    if need.pin == license and need.user is some(user) and not users.has(user) { users.push(user) }
  }

  users
}

pub fn Problem.pinned_seats(self, license: Size) -> Int {
  match @licenses[license].basis {
    :per_machine => @needs.count(need => need.pin == license)
    :per_person => @pinned_users(license).size
  }
}

// Why the pins can't all be kept.
pub type BadPin = mismatched(need: Size) | overbooked(license: Size)

pub spec fn Problem.pins_fit(self) -> Bool {
  (every need in @needs {
    if need.pin is some(pin) { pin < @licenses.size and @licenses[pin].can_cover(need) }
  }) and every at, license in @licenses { @pinned_seats(at) <= license.seats }
}

pub fn Problem.bad_pin(self) -> BadPin? {
  claim (result is none) == @pins_fit()

  for at, need in @needs {
    pin = need.pin else continue
    if pin >= @licenses.size or not @licenses[pin].can_cover(need) { return :mismatched(at) }
  }

  for at, license in @licenses {
    if @pinned_seats(at) > license.seats { return :overbooked(at) }
  }

  none
}
