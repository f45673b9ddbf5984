// TOKENS=ann:TOKEN,bob:TOKEN shopping --listen HOST:PORT [--data DIR]
//
// Serves one household's shopping list. README.md describes the protocol.
import cli
import net
import system
import tasks
import server/config
import server/listener
import server/saved_state
import ./commands
import ./names { Name }
import ./state { database }
import ./talk
import ./unpacking

// Items, the book and who is out are only edited by a command, so what's proved of `commands.run`
// covers every edit.
claim never uses saved_state.Database.change except [talk.save]
claim never uses state.State.edit_item except [commands.run]
claim never uses state.State.come_back except [commands.run]
claim never uses state.State.save_recipe except [commands.run]
claim never uses state.State.forget_recipe except [commands.run]
claim never uses state.State.rename except [commands.run]

// Shares are only used up by ending a trip, which needs one to be under way.
claim never uses unpacking.unpack except [state.State.end_trip]

// It's only read or changed for a connection, which has to sign in first.
claim never uses saved_state.Database.state except [talk.handle_connection]
claim never uses talk.serve except [talk.handle_connection]

data Options is cli.Cli {
  listen: net.Address,  // where phones connect
  data: cli.File?,      // the folder that holds the list (data by default)
}

// People's names are sent on the list, so they have to fit in a line. They're kept as written.
fn read_tokens() -> config.Tokens {
  tokens = config.tokens_from_env("TOKENS")
  if tokens.names().any(name => Name.of(name) is none) {
    fail config.exit_error(2, "each name in TOKENS must have 1 to 64 bytes, and no comma or colon")
  }

  tokens
}

fn run_listener(address: net.Address, tokens: config.Tokens) {
  has_listened = listener.serve(
    address.host,
    address.port,
    talk.options,
    port => Console.line("listening on {address.line_with_port(port)}"),
    connection => talk.handle_connection(edit connection, tokens),
    talk.send_goodbye,
  )
  if not has_listened { tasks.quit(1) }
}

// The exit code is 2 for a bad setting, 3 if the data is in use, 4 if it's damaged, and 1 for any
// other failure.
fn main() {
  system.private_file_modes()  // so that this machine's other users can't read what it saves
  options = cli.read<Options>("shopping")
  tokens = read_tokens()
  data: Path = options.data?.path() else "data"
  with saved_state.Store = database.open_in(data, saved_state.Options {}) {
    database.upkeep().run(() => run_listener(options.listen, tokens))
  }
}
