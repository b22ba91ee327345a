// Handles one connection. A write gets its reply only once it's on disk, and a read sees only
// what's on disk.
import error
import net
import tls { Tls }
import server/listener
import server/slots
import server/store
import ./access { Caller, Credentials }
import ./commands
import ./commands/lists
import ./protocol { Greeting, HistoryQuery, ok_line, refusal_line, Request }
import ./refusal { Refusal }
import ./reports
import ./state { database }

const max_greeting_size = 4_096
const max_request_size = 32 << 20
const max_wait_for_turn = 30s

pub const options: listener.Options = listener.Options {
  idle_timeout: 5m,
  request_read_timeout: 5m,
  shutdown_timeout: 10s,
}

pub fn handle_connection(edit connection: listener.Connection, credentials: Credentials) {
  if credentials.identity is some(identity) {
    connection.start_tls(socket => Tls.accept(socket, identity, [], none) is :secured)
  }

  // A first line that's refused closes the connection, since it may be another protocol's.
  caller = greet(edit connection, credentials) catch Refusal(refusal) {
    return connection.send(refusal_line(refusal))
  }

  connection.send(ok_line(reports.summary(database.state(), caller)))
  loop {
    connection.mark_idle()  // A shutdown doesn't wait for a connection that is between requests.
    line = connection.read_line(max_request_size)
    reply = respond_in_turn(caller, line) catch refusal {
      // If this may be a hello, the lines behind it are meant for another book, and mustn't be run.
      protocol.check_op(line) catch last { return connection.send(refusal_line(last)) }
      refusal_line(refusal)
    }

    connection.send(reply)
  }
}

fn greet(edit connection: listener.Connection, credentials: Credentials) -> Caller {
  connection.mark_idle()
  :hello(hello) = protocol.parse<Greeting>(connection.read_line(max_greeting_size))
  access.sign_in(connection.socket, hello, credentials)
}

// A request on a full book can keep the store busy for a second. So each caller gets one at a time,
// however many connections it opens, and can't build up a queue in front of everyone else.
fn respond_in_turn(caller: Caller, line: [u8]) -> Text {
  reply = slots.run_when_free(
    "{caller.side.name} {caller.book_name}",
    () => 1,
    max_wait_for_turn,
    () => respond(caller, protocol.parse<Request>(line)),
  )

  reply else fail Refusal(:try_later, "your other requests are still running")
}

fn respond(caller: Caller, request: Request) -> Text {
  match request {
    :list(list) => commands.save(
      caller,
      :list(list.as_of, list.corrects, lists.normalize_list(list.records, caller.side)),
    )
    :amend(amendment) => commands.save(caller, :amend(amendment))
    :accept(acceptance) => commands.save(caller, :accept(acceptance))
    :dispute(objection) => commands.save(caller, :dispute(objection))
    :pair(asked) => commands.save(caller, :pair(asked))
    :pair_many(batch) => commands.save(caller, :pair_many(batch))
    :unpair(objection) => commands.save(caller, :unpair(objection))
    :summary => ok_line(reports.summary(database.state(), caller))
    :pairs(query) => ok_line(reports.pairs_page(database.state(), caller, query))
    :unpaired(query) => ok_line(reports.unpaired_page(database.state(), caller, query))
    :find(query) => ok_line(reports.find(database.state(), caller, query.side, query.id))
    :history(query) => read_history(caller, query)
    :disputes(query) => ok_line(reports.disputes_page(database.state(), caller, query))
  }
}

fn read_history(caller: Caller, query: HistoryQuery) -> Text {
  store.read_state(
    database.state(),
    state => ok_line(reports.history_page(state, caller, query)),
  ) catch error.Error(failure) {
    Log.line("can't read a history: {failure}")
    code: refusal.Code = if failure.status == 503 { :try_later } else { :server_fault }
    fail Refusal(code, "the server couldn't read the history")
  }
}

// The listener calls this whenever a connection ends, unless handle_connection returned normally.
pub fn send_goodbye(socket: net.Conn, reason: listener.EndReason) {
  refusal = match reason {
    :full => Refusal(:try_later, "the server is full")
    :too_long => Refusal(:bad_request, "the line is too long")
    :draining | :idle | :stopped(_) | :closed | :aborted => return
  }

  _ = Net.write(socket, refusal_line(refusal))
}
