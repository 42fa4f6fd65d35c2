// lemmas --listen HOST:PORT [--data DIR]
//
// A server that finds lemmas by the shape of their conclusions. README.md lists its commands.
import cli
import net
import system
import tasks
import server/listener
import server/saved_state
import ./commands
import ./library { database, Library }
import ./talk

// No lemma is stored behind the back of the claims on commands.run.
claim never uses saved_state.Database.change except [commands.run]
claim never uses Library.store_new_lemma except [Library.assume, Library.commit]
claim never uses Library.store_first_proof except [Library.commit]
claim never uses Library.store_repair except [Library.commit]

data Options is cli.Cli {
  listen: net.Address,  // where clients connect
  data: cli.File?,      // the folder that holds the lemmas (data by default)
}

fn serve(address: net.Address) {
  has_listened = listener.serve(
    address.host,
    address.port,
    talk.options,
    port => Console.line("listening on {address.line_with_port(port)}"),
    connection => talk.handle_connection(edit connection),
    talk.send_goodbye,
  )
  if not has_listened { tasks.quit(1) }
}

fn main() {
  system.private_file_modes()  // so that this machine's other users can't read what it saves
  options = cli.read<Options>("lemmas")
  folder: Path = options.data?.path() else "data"

  // A withdrawal is one change, however many lemmas it suspends.
  store_options = saved_state.Options { max_change_bytes: system.no_limit }
  with saved_state.Store = database.open_in(folder, store_options) {
    database.upkeep().run(() => serve(options.listen))
  }
}
