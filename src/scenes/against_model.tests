// Compares the whole broker with the slow model, on random stories.
import server/scenarios
import ../model { Model, Report, Step }
import ./helpers { publish, receive, send, with_server }

with scenarios

// The model's subscribers take turns between these connections.
const shared_connections: List<Text> = ["ann", "bo"]

type EventCount = Int where 0 <= it <= 60

// The model counts its seconds from 06:00.
fn model_time(seconds: Int) -> Text {
  since_midnight = 6 * 3600 + seconds
  parts = [since_midnight / 3600, since_midnight / 60 % 60, since_midnight % 60]
  "2027-01-08T{parts.map(it => it.zero_pad(2)).join(":")}Z"
}

fn line_for(slow: Model, subscriber: Int, report: Report) -> Text {
  about = "s{subscriber} f{report.forecast}"
  head: Text = match report.kind {
    :yes => "VERDICT {about} YES"
    :no => "VERDICT {about} NO"
    :partial => "PARTIAL {about}"
    :uncovered => "UNCOVERED {about}"
    :outside => "OUTSIDE {about}"
    :expired => "EXPIRED {about}"
    :pending => "PENDING {about}"
  }

  runs = report.counts else return head
  shape = slow.forecasts[report.forecast]
  ending = report.tide.map(it => " period={model_time(it.start)}/{model_time(it.end)}") else ""
  "{head} exceeding={runs.exceeding} not_exceeding={runs.not_exceeding} pending={runs.pending}"
    + " needed={runs.needed} from={model_time(shape.start)}"
    + " until={model_time(shape.time_of(shape.points - 1))}{ending}"
}

// Has each of a connection's subscribers look, and returns what the model tells them.
fn model_lines(edit slow: Model, connection: Int) -> List<Text> {
  var lines = List<Text>()
  for subscriber in connection..slow.subscribers.size by 2 {
    for report in slow.look(subscriber) { lines.push(line_for(slow, subscriber, report)) }
  }

  lines
}

// Takes a step in both. Every answer that it makes due has to arrive without being asked for.
fn take_step(edit slow: Model, step: Step) {
  var heard: List<Text> = ["", ""], replies: List<List<Text>> = [[], []]
  match step {
    :announce(shape) => {
      publish(
        "FORECAST f{slow.forecasts.size} {shape.runs} {model_time(shape.start)}"
          + " {shape.step} {shape.points} {shape.stations.join(" ")}"
      )
      slow.announce(shape)
    }
    :deliver(sent) => expect send("unit", sent.line()) == slow.deliver(sent)
    :fail_run(sent) => expect send("unit", sent.line()) == slow.fail_run(sent)
    :subscribe(ask) => {
      number = slow.subscribers.size
      ending =
        ask.tides.map(it => " PERIODS {model_time(it.start)} {it.minutes} {it.count}") else ""
      line = "SUBSCRIBE s{number} {ask.station} {ask.height} {ask.minutes} {ask.fifths}/5{ending}"
      heard[number % 2] = send(shared_connections[number % 2], line)
      replies[number % 2] = ["OK"]
      slow.subscribe(ask)
    }
    :look(number) => {
      heard[number % 2] = send(shared_connections[number % 2], "STATUS")
      replies[number % 2] = model_lines(edit slow, number % 2) + ["OK"]
    }
  }

  for at, name in shared_connections.first_items(slow.subscribers.size) {
    answers = model_lines(edit slow, at).filter(line => not line.starts_with("PENDING"))
    expect "{heard[at]}\n{receive(name)}".trim() == (replies[at] + answers).join("\n")
  }
}

test "after each step of a story, every client has heard just what the model says" (
  seed: u64,
  events: EventCount,
) {
  set_time_limit(120s)
  with_server(() => {
    var slow = Model()
    for step in model.story(seed, events) { take_step(edit slow, step) }
  })
}
