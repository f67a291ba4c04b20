// TOKENS=NAME:TOKEN tutor --listen HOST:PORT [--data DIR]
//
// Teaches linear equations by text message. README.md describes the protocol.
import cli
import net
import system
import tasks
import server/config
import server/listener
import server/saved_state
import ./state { database }
import ./talk

// The claims in talk cover every way that a pupil's row can change.
claim never uses saved_state.Database.change except [talk.answer]
claim never uses talk.answer except [talk.handle_connection]

data Options is cli.Cli {
  listen: net.Address,  // where the SMS gateway connects
  data: cli.File?,      // the folder that holds the pupils' work (data by default)
}

fn serve(address: net.Address, tokens: config.Tokens) {
  has_listened = listener.serve(
    address.host,
    address.port,
    talk.options,
    port => Console.line("listening on {address.line_with_port(port)}"),
    connection => talk.handle_connection(edit connection, tokens),
    talk.send_goodbye,
  )
  if not has_listened { tasks.quit(1) }
}

fn main() {
  system.private_file_modes()  // The saved data has pupils' phone numbers in it.
  options = cli.read<Options>("tutor")
  tokens = config.tokens_from_env("TOKENS")
  folder: Path = options.data?.path() else "data"
  with saved_state.Store = database.open_in(folder, saved_state.Options {}) {
    database.upkeep().run(() => serve(options.listen, tokens))
  }
}
