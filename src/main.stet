// nightly --listen HOST:PORT [--data DIR] [--cycle-days N] [--max-quiet-days N]
//
// Collects batch jobs' file activity over a line-based protocol. README.md lists the commands.
// REPORTER_TOKENS and OFFICE_TOKENS say who may sign in.
import cli
import net
import system
import tasks
import server/listener
import server/saved_state
import server/saved_state_disk
import ./access
import ./state { database }
import ./talk
import ./watch { Policy }

type Days = Int where 1 <= it <= 36_600

data Options is cli.Cli {
  listen: net.Address,       // where clients connect
  data: cli.File?,           // the folder that holds the reports (data by default)
  cycle_days: Days = 366,    // how long a job is watched before it can be called unused
  max_quiet_days: Days = 4,  // the longest time with no new run that still counts as watching
}

fn run_listener(address: net.Address, tokens: access.Tokens, policy: Policy) {
  has_listened = listener.serve(
    address.host,
    address.port,
    talk.options,
    port => Console.line("listening on {address.line_with_port(port)}"),
    connection => talk.handle_connection(edit connection, tokens, policy),
    talk.send_goodbye,
  )
  if not has_listened { tasks.quit(1) }
}

// The exit code is 2 for a bad setting, 3 if the data is in use, 4 if it's damaged, and 1 for any
// other failure.
fn main() {
  system.private_file_modes()  // so that this machine's other users can't read what it saves
  options = cli.read<Options>("nightly")
  tokens = access.tokens_from_env()
  policy = Policy { cycle: 24h * options.cycle_days, max_quiet: 24h * options.max_quiet_days }
  data: Path = options.data?.path() else "data"
  with saved_state.Store = saved_state_disk.open_in(database, data) {
    database.upkeep().run(() => run_listener(options.listen, tokens, policy))
  }
}
