// How the server starts and stops, and what it does when its disk or its power fails. The tests of
// each kind of request are in tests/.
import server/scenarios { checkpoint, send_sigterm, set_disk_fault, start }
import ./tests/helpers/client { ask, connect, outcome, reconnect, restart, send, with_server }
import ./tests/helpers/requests { accept, amend, dispute, find, list }
import ./tests/helpers/samples { swap }
import ./tests/helpers/setups { with_two_pairs }
import ./tests/helpers/views { pairs, unpaired }

with scenarios

// ## Starting and stopping

test "the server doesn't start if one token would speak for two callers" {
  with_server(() => {
    send_sigterm()
    since = checkpoint()
    start([
      each(
        "PARTNER_TOKENS=acme:the-token-of-the-bank",
        "PARTNER_TOKENS=acme:the-token-of-acme,zenith:the-token-of-acme",
      ),
    ])
    expect since.exit_codes() == [2]
  })
}

test "a shutdown doesn't wait for an idle client" {
  with_server(() => {
    since = checkpoint()
    send_sigterm()
    expect since.exit_codes() == [0]
    expect checkpoint().at - since.at < 1000
  })
}

// ## Failures

test "a request that can't be saved is refused, and works once there's room" {
  with_two_pairs(() => {
    set_disk_fault(:full)
    expect outcome(send("acme", dispute(2, 1, 1, "we booked 2%"))) == "try_later"
    expect pairs()[1] == "2 B2 P2 differing"

    set_disk_fault(:ok)
    _ = ask("acme", dispute(2, 1, 1, "we booked 2%"))
  })
}

// This runs many times, with a crash, a power loss, a full disk or a failed sync at each step.
test "whatever fails, a list takes effect whole or not at all, and a confirmed one is kept" {
  with_two_pairs(() => {
    for connection in ["bank", "acme"] { _ = ask(connection, accept([(1, 1, 1)])) }
    request = list([swap(:partner, "P1", "4%"), swap(:partner, "P3", "1%")])
    reply = simulate(() => send("acme", request))

    reconnect()
    found = pairs("bank")
    was_saved = found == ["1 B1 P1 differing", "3 B2 P3 matching"]
    was_dropped = found == ["1 B1 P1 agreed", "2 B2 P2 differing"]
    expect was_saved or was_dropped
    expect unpaired("bank").is_empty()
    if reply.starts_with(`{"ok"`) { expect was_saved }
    if reply.contains("try_later") or reply.contains("server_fault") { expect was_dropped }
  })
}

test "a write whose outcome is unknown can be sent again, and is then saved once" {
  with_two_pairs(() => {
    request = amend(1, swap(:partner, "P2", "1%"))
    _ = simulate(() => send("acme", request))

    // If the first was saved, this changes nothing, but its reply still has to mean that it's safe.
    reconnect()
    confirmed = ask("acme", request)
    expect confirmed.at("paired").at("revisions").json() == `{"bank":1,"partner":2}`

    restart(loses_power: true)
    expect ask("bank", find(:partner, "P2")).root().json() == confirmed.root().json()
  })
}

// Runs the server on a store whose history can't be read.
fn run_with_failing_reads() {
  options = cli.read<Options>("reconciler")
  credentials = access.read_credentials()
  var opened = saved_state_disk.open_in(database, "data", store_options)
  opened.fail_reads("acme")
  with saved_state.Store = edit opened, rate.Rates = rate.Meter.new() {
    database.upkeep().run(() => run_listener(options.listen, credentials))
  }
}

fn main_with_failing_reads() -> u8 {
  run_with_failing_reads() catch _ { return 1 }
  0
}

test "a history that can't be read isn't taken for an empty one" {
  scenarios.run(main_with_failing_reads, settings: client.settings, () => {
    connect()
    expect outcome(send("acme", `{"op":"history"}`)) == "try_later"

    // A write is tried once more, since a read may only have failed because of a merge.
    since = checkpoint()
    expect outcome(send("acme", list([swap(:partner, "P1")]))) == "try_later"
    expect since.log_lines().count(line => line.contains("trying a change again")) == 1
    expect unpaired("acme").is_empty()
  })
}
