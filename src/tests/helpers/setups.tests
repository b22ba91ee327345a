// Steps that bring Acme's book to where tests of several subjects start.
import server/scenarios { wait }
import ./client { ask, connection_of, with_server }
import ./requests { accept, amend, dispute, list }
import ./samples { swap }
import ./views { open_dispute, open_disputes }
import ../../records { RecordId }
import ../../sides { Side }

// Runs `scenario` with B1 and P1 in pair 1, which nobody has answered.
pub fn with_pair(scenario: fn(), as_of: Str = "2026-12-31") {
  with_server(() => {
    _ = ask("bank", list([swap(:bank, "B1")], as_of))
    _ = ask("acme", list([swap(:partner, "P1")], as_of))
    scenario()
  })
}

// The same, once both sides have accepted it.
pub fn with_agreed_pair(scenario: fn(), as_of: Str = "2026-12-31") {
  with_pair(as_of: as_of, () => {
    for connection in ["bank", "acme"] { _ = ask(connection, accept([(1, 1, 1)])) }
    scenario()
  })
}

// Runs `scenario` with B1 and P1 in pair 1, with the same terms, and B2 and P2 in pair 2, with
// different ones.
pub fn with_two_pairs(scenario: fn()) {
  with_server(() => {
    _ = ask("bank", list([swap(:bank, "B1"), swap(:bank, "B2", "1%")]))
    _ = ask("acme", list([swap(:partner, "P1"), swap(:partner, "P2", "2%")]))
    scenario()
  })
}

pub fn withdraw_and_list_again(side: Side, id: RecordId) {
  _ = ask(connection_of(side), list([]))
  _ = ask(connection_of(side), list([swap(side, id)]))
}

// Leaves B1 and P1 agreed as pair 1, after nine events.
pub fn settle_a_dispute() {
  _ = ask("bank", list([swap(:bank, "B1")]))
  _ = ask("acme", list([swap(:partner, "P1", "3.52%")]))
  _ = ask("bank", dispute(1, 1, 1, "rate is 3.25%"))
  wait(2s)
  for (connection, request) in [
    ("acme", amend(1, swap(:partner, "P1"))),
    ("acme", accept([(1, 1, 2)])),
    ("bank", accept([(1, 1, 2)])),
  ] {
    expect open_disputes() == [open_dispute("B1", "rate is 3.25%", 6, 1)]
    _ = ask(connection, request)
  }

  expect open_disputes().is_empty()
}
