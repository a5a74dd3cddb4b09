// PUBLISHER_TOKENS=NAME:TOKEN,… surge-odds --publishers HOST:PORT --subscribers HOST:PORT [--data
// DIR]
//
// A broker for storm surge forecasts. README.md describes its protocol.
import cli
import net
import system
import tasks
import server/config
import server/listener
import server/saved_state
import ./data_folder
import ./publishers
import ./replies
import ./seats
import ./state { database }
import ./subscribers

// The only way to save anything is through a publisher's connection, which has to sign in.
claim never uses saved_state.Database.change except [publishers.publish]
claim never uses publishers.publish except [publishers.handle_connection]

data Options is cli.Cli {
  publishers: net.Address,   // where the forecasting unit connects
  subscribers: net.Address,  // where harbor and dike managers connect
  data: cli.File?,           // the folder that holds the forecasts (data by default)
}

fn serve_publishers(address: net.Address, tokens: config.Tokens) {
  has_listened = listener.serve(
    address.host,
    address.port,
    publishers.options,
    port => Console.line("publishers on {address.line_with_port(port)}"),
    connection => publishers.handle_connection(edit connection, tokens),
    replies.send_goodbye,
  )
  if not has_listened { tasks.quit(1) }
}

fn serve_subscribers(address: net.Address) {
  has_listened = listener.serve(
    address.host,
    address.port,
    seats.with_limits(subscribers.options),
    port => Console.line("subscribers on {address.line_with_port(port)}"),
    connection => subscribers.handle_connection(edit connection),
    replies.send_goodbye,
  )
  if not has_listened { tasks.quit(1) }
}

fn main() {
  system.private_file_modes()
  options = cli.read<Options>("surge-odds")
  tokens = config.tokens_from_env("PUBLISHER_TOKENS")
  data: Path = options.data?.path() else "data"
  with saved_state.Store = data_folder.open(data) {
    database.upkeep().run(() => {
      _ = tasks.all(
        () => serve_publishers(options.publishers, tokens),
        () => serve_subscribers(options.subscribers),
      )
    })
  }
}
