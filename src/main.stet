// survey --listen HOST:PORT [--data DIR]
//
// Joins mining crews' tunnel measurements into one map. README.md describes the protocol.
import cli
import net
import system
import tasks
import server/config
import server/listener
import server/saved_state
import ./measurement { Name }
import ./state { database }
import ./talk

data Options is cli.Cli {
  listen: net.Address,  // where handhelds connect
  data: cli.File?,      // the folder that holds the measurements (data by default)
}

fn read_tokens() -> config.Tokens {
  tokens = config.tokens_from_env("CREWS")
  for crew in tokens.names() {
    if Name.of(crew) is none {
      fail config.exit_error(2, "CREWS: {crew} must be 1 to 24 of a-z, 0-9, - and .")
    }
  }

  tokens
}

fn serve(address: net.Address, tokens: config.Tokens) {
  has_listened = listener.serve(
    address.host,
    address.port,
    talk.options,
    port => Console.line("listening on {address.line_with_port(port)}"),
    connection => talk.handle_connection(edit connection, tokens),
    talk.send_goodbye,
  )
  if not has_listened { tasks.quit(1) }
}

// The exit code is 2 for a bad setting, 3 if the data is in use, 4 if it's damaged, and 1 for any
// other failure.
fn main() {
  system.private_file_modes()
  options = cli.read<Options>("survey")
  tokens = read_tokens()
  data: Path = options.data?.path() else "data"
  with saved_state.Store = database.open_in(data, saved_state.Options {}) {
    database.upkeep().run(() => serve(options.listen, tokens))
  }
}
