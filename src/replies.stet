// Writes the lines that clients receive. README.md describes them.
import net
import time
import server/listener
import ./forecast { Forecast, Name }
import ./refusal { Refusal }
import ./state { State }
import ./subscription { Answer }
import ./tally { Tally }

pub fn refusal(reason: Refusal) -> Text { "ERR {reason.name}\n" }

pub fn answer(state: State, name: Name, given: Answer) -> Text {
  match given {
    :verdict(verdict, tally) => {
      about = state.forecast(tally.forecast)
      "VERDICT {name} {about.name} {verdict.name.upper_ascii()} {details(tally, about)}\n"
    }
    :partial(tally) => {
      about = state.forecast(tally.forecast)
      "PARTIAL {name} {about.name} {details(tally, about)}\n"
    }
    :expired(tally) => {
      about = state.forecast(tally.forecast)
      "EXPIRED {name} {about.name} {details(tally, about)}\n"
    }
    :uncovered(id) => "UNCOVERED {name} {state.forecast(id).name}\n"
    :outside(id) => "OUTSIDE {name} {state.forecast(id).name}\n"
  }
}

pub fn pending(state: State, name: Name, tally: Tally) -> Text {
  about = state.forecast(tally.forecast)
  "PENDING {name} {about.name} {details(tally, about)}\n"
}

fn details(tally: Tally, about: Forecast) -> Text {
  text = [
    "exceeding={tally.runs_that_are(:exceeding)}",
    "not_exceeding={tally.runs_that_are(:not_exceeding)}",
    "pending={tally.runs_that_are(:pending)}",
    "needed={tally.needed()}",
    "from={whole_seconds(about.start)}",
    "until={whole_seconds(about.end())}",
  ].join(" ")
  period = tally.period else return text
  "{text} period={whole_seconds(period.start)}/{whole_seconds(period.end)}"
}

fn whole_seconds(moment: Moment) -> Text { time.Timestamp.of(moment).format_fixed(0) }

pub fn send_goodbye(socket: net.Conn, reason: listener.EndReason) {
  match reason {
    :full => _ = Net.write(socket, "BYE full\n")
    :idle => _ = Net.write(socket, "BYE idle\n")
    :draining => _ = Net.write(socket, "BYE shutdown\n")
    :too_long => _ = Net.write(socket, "BYE line_too_long\n")
    :stopped(_) | :closed | :aborted => {}
  }
}
