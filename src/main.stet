// survey --listen HOST:PORT --site FILE [--data DIR]
//
// Joins mining crews' tunnel measurements into one map. README.md describes the protocol.
import cli
import net
import settings
import system
import tasks
import server/auth_throttle
import server/config
import server/listener
import server/rules
import server/saved_state
import ./live
import ./measurement { Name }
import ./site { Site }
import ./state { database, EntranceMoved }
import ./talk { Cooperative }

// **Uploads.** Each one is made as the crew whose token was checked on its connection.
claim before state.State.upload(_, crew, _) inside talk.handle_connection {
  any auth_throttle.verify_token_text(_, _, _) returned outcome {
    outcome is :valid(name) and name == crew
  }
}

// Nothing else writes to the store.
claim never uses saved_state.Database.change except [fix_entrances, talk.save]

// Every map that handhelds see meets the claims of `redraw`.
claim never uses live.Latest.publish except [live.redraw]

data Options is cli.Cli {
  listen: net.Address,  // where handhelds connect
  site: cli.File,       // the JSON file of entrances and distances
  data: cli.File?,      // the folder that holds the measurements (data by default)
}

fn read_tokens() -> config.Tokens {
  tokens = config.tokens_from_env("CREWS")
  for crew in tokens.names() {
    if Name.of(crew) is none {
      fail config.exit_error(2, "CREWS: {crew} must be 1 to 24 of a-z, 0-9, - and .")
    }
  }

  tokens
}

fn read_site() -> Site {
  // allow(mass-assignment): the operator writes this file, and sets every field of an entrance.
  settings.load(() => settings.read_json<Site>(cli.given<Options>().site.path()))
}

fn fix_entrances(site: Site) {
  database.change(
    rules.no_caller(),
    (state, _) => state.fix_entrances(site.entrances),
  ) catch EntranceMoved(moved) {
    fail config.exit_error(2, "the site file moves or leaves out the entrance {moved.name}")
  }
}

fn serve(address: net.Address, cooperative: Cooperative) {
  has_listened = listener.serve(
    address.host,
    address.port,
    talk.options,
    port => Console.line("listening on {address.line_with_port(port)}"),
    connection => talk.handle_connection(edit connection, cooperative),
    talk.send_goodbye,
    background: () => live.keep_drawing(cooperative.site),
  )
  if not has_listened { tasks.quit(1) }
}

// The exit code is 2 for a bad setting, 3 if the data is in use, 4 if it's damaged, and 1 for any
// other failure.
fn main() {
  system.private_file_modes()
  options = cli.read<Options>("survey")
  cooperative = Cooperative { tokens: read_tokens(), site: read_site() }
  data: Path = options.data?.path() else "data"
  with saved_state.Store = database.open_in(data, saved_state.Options {}),
      live.Latest = live.Board() {
    fix_entrances(cooperative.site)
    database.upkeep().run(() => serve(options.listen, cooperative))
  }
}
