import ./office { bo, draw, flex, lobby, on_lobby }
import ./records { ComputerId, InstallationId, PersonId, ProgramId, PurchaseId }

type Kind = program | person | computer | purchase | installation

test "a record of any kind whose id is still to be handed out is refused" {
  var edited = office.small_office()
  next = edited.last_id + 1
  match each(Kind.all) {
    :program => edited.programs[ProgramId(next)] = edited.programs[draw]
    :person => edited.people[PersonId(next)] = edited.people[bo]
    :computer => edited.computers[ComputerId(next)] = edited.computers[lobby]
    :purchase => edited.purchases[PurchaseId(next)] = edited.purchases[flex]
    :installation => edited.installations[InstallationId(next)] = edited.installations[on_lobby]
  }

  expect refusal(edited) == :damaged
}

test "records are refused if they lack one of any kind that another refers to" {
  var edited = office.small_office()
  edited.pins[on_lobby] = flex
  kind = each(Kind.all)
  match kind {
    :program => edited.programs.swap_remove(draw)
    :person => edited.people.swap_remove(bo)
    :computer => edited.computers.swap_remove(lobby)
    :purchase => edited.purchases.swap_remove(flex)
    :installation => edited.installations.swap_remove(on_lobby)
  }

  expected: Refusal = match kind {
    :program => :edition_in_use
    :purchase => :pin_would_break("Draw 2020 on Lobby")
    else => :gone
  }

  expect refusal(edited) == expected
}
