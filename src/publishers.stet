// Handles a publisher's connection. A line gets its OK only once it's safely on disk.
import error
import server/auth_throttle
import server/config
import server/listener
import server/rules
import server/saved_state
import ./protocol
import ./refusal { Refusal }
import ./replies
import ./state { database, Receipt }

const max_auth_size = 1 << 10
const max_line_size = 64 << 10

pub const options: listener.Options = listener.Options {
  files_per_connection: 0,
  memory_per_connection: 1 << 20,
  read_timeout: 30s,
  shutdown_timeout: 4s,
}

pub fn handle_connection(edit connection: listener.Connection, tokens: config.Tokens) {
  // Nothing is saved on a connection that hasn't signed in.
  claim before publish(_) { sign_in returned true }

  if not sign_in(edit connection, tokens) { return connection.send(replies.refusal(:unauthorized)) }
  connection.send("OK\n")
  connection.idle_timeout = forever  // The next run may be hours away.
  loop {
    connection.mark_idle()
    line = connection.read_line(max_line_size)
    reply: Text = "OK {publish(line).name}\n" catch refusal {
      if refusal is :unknown_command { return connection.send(replies.refusal(refusal)) }
      replies.refusal(refusal)
    }

    connection.send(reply)
  }
}

fn sign_in(edit connection: listener.Connection, tokens: config.Tokens) -> Bool {
  claim if succeeds and result { auth_throttle.verify_token_text returned :valid(_) }

  connection.mark_idle()
  line = connection.read_line(max_auth_size)
  token = protocol.parse_token(line) else return false
  auth_throttle.verify_token_text(connection.socket, token, tokens) is :valid(_)
}

fn publish(line: [u8]) -> Receipt {
  // There's no receipt until the store has synced the change.
  claim if succeeds { saved_state.Database.change returned _ }

  // Nothing of a line is saved unless the parser has accepted all of it.
  claim before saved_state.Database.change { protocol.parse_publication(line) returned _ }

  publication = protocol.parse_publication(line)
  database.change(rules.no_caller(), (state, tx) => match publication {
    :forecast(forecast) => {
      tx.allow_when_full()  // Announcing a forecast is the only thing that frees an old one's room.
      state.announce(forecast)
    }
    :levels(name, run, station, levels) => state.add_series(name, run, station, levels)
    :failed(name, run) => state.fail_run(name, run)
  }) catch error.Error(failure) {
    Log.line("can't save what was published: {failure}")
    fail Refusal.try_again
  }
}
