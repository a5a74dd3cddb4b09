// PUBLISHER_TOKENS=NAME:TOKEN,… surge-odds --publishers HOST:PORT [--data DIR]
//
// A broker for storm surge forecasts. README.md describes its protocol.
import cli
import net
import system
import tasks
import server/config
import server/listener
import server/saved_state
import ./publishers
import ./state { database }

data Options is cli.Cli {
  publishers: net.Address,  // where the forecasting unit connects
  data: cli.File?,          // the folder that holds the forecasts (data by default)
}

fn serve_publishers(address: net.Address, tokens: config.Tokens) {
  has_listened = listener.serve(
    address.host,
    address.port,
    publishers.options,
    port => Console.line("publishers on {address.line_with_port(port)}"),
    connection => publishers.handle_connection(edit connection, tokens),
    publishers.send_goodbye,
  )
  if not has_listened { tasks.quit(1) }
}

fn main() {
  system.private_file_modes()
  options = cli.read<Options>("surge-odds")
  tokens = config.tokens_from_env("PUBLISHER_TOKENS")
  data: Path = options.data?.path() else "data"
  with saved_state.Store = database.open_in(data) {
    database.upkeep().run(() => serve_publishers(options.publishers, tokens))
  }
}
