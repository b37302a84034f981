// Everything that the manager has entered.
import json { Json }
import time
import ../engine/terms { Basis }

pub type ProgramId = distinct Int
pub type EditionId = distinct Int
pub type PersonId = distinct Int
pub type ComputerId = distinct Int
pub type PurchaseId = distinct Int
pub type InstallationId = distinct Int

pub type Seats = Int where 1 <= it <= 1_000_000, "Enter a number from 1 to 1,000,000."

// Its id only tells it from its program's other editions.
pub data Edition is Json { key id: EditionId, name: Text }

// The editions go from oldest to newest.
pub data Program is Json { name: Text, editions: List<Edition> }

// One edition of one program.
pub data Software is Json { program: ProgramId, edition: EditionId }

pub data Person is Json { name: Text, team: Text = "" }

// A computer with no user is shared.
pub data Computer is Json { name: Text, user: PersonId? = none }

pub data Purchase is Json {
  name: Text,
  software: Software,
  basis: Basis,
  seats: Seats,
  covers_older: Bool = false,
  bought_on: time.Date? = none,
  notes: Text = "",
}

pub data Installation is Json { computer: ComputerId, software: Software }

// A search, filter and order for the table of installations.
pub data SavedView is Json { key name: Text, search: Text = "", filter: Text = "", sort: Text = "" }

pub const uncovered_view = SavedView { name: "Uncovered", filter: "status:uncovered" }

pub const built_in_views: List<SavedView> = [
  SavedView { name: "All" },
  uncovered_view,
  SavedView { name: "Pinned", filter: "status:pinned" },
]

pub data Records is Json {
  programs: Map<ProgramId, Program> = Map(),
  people: Map<PersonId, Person> = Map(),
  computers: Map<ComputerId, Computer> = Map(),
  purchases: Map<PurchaseId, Purchase> = Map(),
  installations: Map<InstallationId, Installation> = Map(),
  pins: Map<InstallationId, PurchaseId> = Map(),
  views: List<SavedView> = [],
  last_id: Int = 0,
  is_sample: Bool = false,
}

pub fn Records.new_id(edit self) -> Int {
  @last_id += 1
  @last_id
}

// Removes the installations, and their pins.
pub fn Records.uninstall(edit self, ids: [InstallationId]) {
  claim every id: InstallationId {
    @pins.get(id) == if ids.has(id) { none } else { (old self).pins.get(id) }
  }

  claim every id: InstallationId {
    @installations.get(id) == if ids.has(id) { none } else { (old self).installations.get(id) }
  }

  @installations.retain((id, _) => not ids.has(id))
  @pins.retain((id, _) => not ids.has(id))
}

// A new installation or purchase can't take an old one's id, and with it that one's place and pins.
pub spec fn Records.has_fresh_ids(self) -> Bool {
  (every id, _ in @installations { Int(id) <= @last_id })
    and every id, _ in @purchases { Int(id) <= @last_id }
}

pub spec fn Records.has_fresh_computer_ids(self) -> Bool {
  every id, _ in @computers { Int(id) <= @last_id }
}

pub spec fn Records.is_installed(self, computer: ComputerId, software: Software) -> Bool {
  any _, it in @installations { it.computer == computer and it.software == software }
}

// No computer has the same edition of a program twice.
pub spec fn Records.repeats_no_installation(self) -> Bool {
  every id, one in @installations {
    every other_id, other in @installations { id == other_id or one != other }
  }
}

// The earlier installations, purchases and pins are just as they were.
pub spec fn Records.adds_to(self, earlier: Records) -> Bool {
  identical(@pins, earlier.pins)
    and identical(@purchases, earlier.purchases)
    and @last_id >= earlier.last_id
    and every id, installation in earlier.installations { @installations.get(id) == installation }
}

// The editions that were listed earlier all still are, and in the same order.
pub spec fn Program.keeps_order_of(self, earlier: Program) -> Bool {
  @editions.filter(edition => earlier.editions.has(edition)) == earlier.editions
}

// If a year were listed after a greater one, its seats for "this or older" would cover that one.
pub spec fn Program.has_rising_years(self) -> Bool {
  every at, newer in @editions {
    every before, older in @editions {
      if before < at
          and year_of(older.name) is some(lesser)
          and year_of(newer.name) is some(greater) {
        lesser <= greater
      }
    }
  }
}

pub spec fn year_of(name: Str) -> Int? {
  if name.size == 4 { name.parse_digits(10) } else { none }
}

pub fn Records.edition_number(self, software: Software) -> Size? {
  claim if result is some(number) {
    @programs.get(software.program) is some(program)
      and program.editions.get(number)?.id == software.edition
  }

  (try @programs.get(software.program)).editions.find_where(
    edition => edition.id == software.edition
  )
}

pub fn Records.edition_name(self, software: Software) -> Str {
  @programs[software.program].editions[@known_edition(software)].name
}

pub fn Records.known_edition(self, software: Software) -> Size {
  @edition_number(software) else panic("a register names only editions that it has")
}

pub fn Records.newest_first(self, program: ProgramId) -> List<Software> {
  @programs[program].editions.reversed().map(edition => Software { program, edition: edition.id })
}

pub fn Records.title(self, software: Software) -> Text {
  "{@programs[software.program].name} {@edition_name(software)}"
}

pub fn Records.describe(self, id: InstallationId) -> Text {
  installation = @installations[id]
  "{@title(installation.software)} on {@computers[installation.computer].name}"
}

pub fn Records.user_of(self, installation: Installation) -> PersonId? {
  @computers.get(installation.computer)?.user
}

pub fn Records.person_name(self, id: PersonId?) -> Str { @people[id else return ""].name }

pub fn Records.computers_of(self, person: PersonId) -> List<ComputerId> {
  claim every id: ComputerId { result.has(id) == (@computers.get(id)?.user == person) }

  @computers.filter((_, computer) => computer.user == person).keys()
}

pub fn Records.installed(self, is_wanted: fn(Installation) -> Bool) -> List<InstallationId> {
  @installations.filter_map((id, installation) => if is_wanted(installation) {
    some(id)
  } else {
    none
  })
}

pub fn Records.purchases_of(self, program: ProgramId) -> List<PurchaseId> {
  @purchases.filter((_, purchase) => purchase.software.program == program).keys()
}

// The editions that a purchase covers, in words.
pub fn Records.scope(self, purchase: Purchase) -> Text {
  edition = @edition_name(purchase.software)
  if purchase.covers_older { "{edition} or older" } else { edition }
}
