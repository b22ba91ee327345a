// reconciler --listen HOST:PORT [--data DIR]
//
// Reconciles a bank's contract records with those of its trading partners. README.md describes the
// protocol.
import cli
import net
import system
import tasks
import server/listener
import server/rate
import server/saved_state
import server/saved_state_disk
import server/store
import ./access { Credentials }
import ./commands
import ./paging
import ./specs/privacy_spec
import ./state { database }
import ./talk
import ./upgrade

// Every request's change goes through commands.save, which has it proved that the caller may make
// it. The only other change lists old disputes at startup.
claim never uses saved_state.Database.change except [commands.save, upgrade.run]

// Every report is paged by PageStart.read, so none can skip the check of its cursor.
claim never uses store.Iter.page except [paging.PageStart.read]

data Options is cli.Cli {
  listen: net.Address,  // where the bank and its partners connect
  data: cli.File?,      // the folder that holds the records (data by default)
}

// One list can rewrite a whole book, which takes about 100 MB if every text is as long as it can
// be.
const store_options: saved_state.Options = saved_state.Options { max_change_bytes: 256 << 20 }

fn run_listener(address: net.Address, credentials: Credentials) {
  has_listened = listener.serve(
    address.host,
    address.port,
    talk.options,
    port => Console.line("listening on {address.line_with_port(port)}"),
    connection => talk.handle_connection(edit connection, credentials),
    talk.send_goodbye,
  )
  if not has_listened { tasks.quit(1) }
}

fn main() {
  system.private_file_modes()  // so that this machine's other users can't read the records
  options = cli.read<Options>("reconciler")
  credentials = access.read_credentials()
  data: Path = options.data?.path() else "data"
  with saved_state.Store = saved_state_disk.open_in(database, data, store_options),
      rate.Rates = rate.Meter.new() {
    database.upkeep().run(() => {
      upgrade.run()
      run_listener(options.listen, credentials)
    })
  }
}
