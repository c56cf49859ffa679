// crossed-bearings --listen HOST:PORT [--data DIR] [--declination DEGREES]
//
// Collects lookouts' bearings on smoke, and locates the fires. README.md has the protocol.
import cli
import net
import system
import tasks
import server/listener
import server/saved_state
import ./access
import ./earth { Declination }
import ./state { database }
import ./talk

// The lists are reached only by the two functions that talk.handle_connection has claims about.
claim never uses saved_state.Database.change except [talk.save]
claim never uses saved_state.Database.state except [talk.answer]
claim never uses talk.save except [talk.handle_connection]
claim never uses talk.answer except [talk.handle_connection]

data Options is cli.Cli {
  listen: net.Address,        // where lookouts and the duty officer connect
  data: cli.File?,            // the folder that holds what's saved (data by default)
  declination: Declination?,  // how many degrees magnetic north is east of true north
}

fn run_listener(address: net.Address, setup: talk.Setup) {
  has_listened = listener.serve(
    address.host,
    address.port,
    talk.options,
    port => Console.line("listening on {address.line_with_port(port)}"),
    connection => talk.handle_connection(edit connection, setup),
    talk.send_goodbye,
  )
  if not has_listened { tasks.quit(1) }
}

// The exit code is 2 for a bad setting, 3 if the data is in use, 4 if it's damaged, and 1 for any
// other failure.
fn main() {
  system.private_file_modes()  // so that this machine's other users can't read what it saves
  options = cli.read<Options>("crossed-bearings")
  setup = talk.Setup { tokens: access.tokens_from_env(), declination: options.declination }
  folder: Path = options.data?.path() else "data"
  with saved_state.Store = database.open_in(folder) {
    database.upkeep().run(() => run_listener(options.listen, setup))
  }
}
