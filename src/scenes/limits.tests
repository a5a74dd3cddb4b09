// The limits on a subscriber's connection and address. Work takes no time in a scene, so the
// scripts in test/ check the rest.
import tasks
import server/scenarios
import ./helpers {
  announce_numbered, dike, high, in_full, publish, receive, send, storm, ten_points, utc,
  with_server,
}

with scenarios

// ## Places for subscriptions

test "a connection has up to 100 subscriptions, each with its own name" {
  with_server(() => {
    for i in 0..100 { expect send("ann", dike.replace("dike", "d{i}")) == "OK" }
    expect send("ann", dike.replace("dike", "d0")) == "ERR name_in_use"
    expect send("ann", dike) == "ERR too_many_subscriptions"
  })
}

test "each period takes a place, and a SUBSCRIBE that's refused takes none" {
  with_server(() => {
    publish(ten_points)
    for (ending, reply) in [
      ("PERIODS 2027-01-08T06:00:00Z 0 1", "ERR bad_period"),
      ("PERIODS 2027-01-08T06:00:00Z 527041 1", "ERR bad_period"),
      ("PERIODS 2027-01-08T06:00:00Z 30 0", "ERR bad_period"),
      ("PERIODS 2027-01-08T06:00:00Z 30 101", "ERR bad_period"),
      ("PERIODS tomorrow 30 1", "ERR bad_period"),
      ("PERIODS 2027-01-08T06:00:00Z 30", "ERR bad_arguments"),
      ("TIDES 2027-01-08T06:00:00Z 30 1", "ERR bad_arguments"),
      ("PERIODS 2027-01-08T08:00:00Z 30 99", "OK\nOUTSIDE a storm"),
    ] {
      expect send("ann", "SUBSCRIBE a hoek 300 20 1/3 {ending}") == reply
    }

    two_more = "SUBSCRIBE b hoek 300 20 1/3 PERIODS {utc("08:00")} 30 2"
    expect send("ann", two_more) == "ERR too_many_subscriptions"
    expect send("ann", dike) == "OK"
    expect send("ann", dike.replace("dike", "quay")) == "ERR too_many_subscriptions"
    expect send("ann", "UNSUBSCRIBE a") == "OK"
    expect send("ann", two_more) == "OK\nOUTSIDE b storm"
  })
}

// ## Pacing

test "an address that floods the broker is slowed down, but still gets its verdicts" {
  with_server(() => {
    expect send("ann", dike) == "OK"
    flood = send("ann", "STATUS\n".repeat(5_200).trim_end())
    expect flood.starts_with("OK\n".repeat(4_999)) and flood.ends_with("ERR slow_down")

    publish(storm)
    for run in 1..=2 { publish("LEVELS storm {run} hoek {high}") }
    expect receive("ann") == in_full("VERDICT dike storm YES (2 0 2 2)")
    expect send("ann", "STATUS") == "OK"
  })
}

test "malformed commands don't use up an address's 5,000" {
  with_server(() => {
    expect send("ann", "STATUS now\n".repeat(5_200) + "STATUS").ends_with("bad_arguments\nOK")
  })
}

test "a flood of commands that take no work to answer is paced, and each gets its reply" {
  set_time_limit(120s)
  with_server(() => {
    // Reading a command and writing its reply take about 50 µs on the built broker. So 40,000 use
    // up the burst, and the next 10,000 are a tenth of five seconds.
    began = Clock.monotonic()
    batch = "STATUS now\n".repeat(10_000)
    for _ in 0..5 {
      expect send("ann", batch.trim_end()).count("ERR bad_arguments") == 10_000
    }

    expect 4.9s < Clock.monotonic() - began < 5.5s
  })
}

test "connections that overwork the broker together are paced, and each gets every verdict" {
  set_time_limit(120s)
  with_server(() => {
    names: List<Text> = ["ann", "bo"]
    subscriptions = List.filled_by(100, i => dike.replace("dike", "d{i}")).join("\n")
    for name in names { expect send(name, subscriptions).count("OK") == 100 }
    announce_numbered(0, 15)

    // These come to over 2.5 s of work, and what's beyond the first 2 s takes ten times as long.
    began = Clock.monotonic()
    replies = tasks.map(names, name => send(name, "STATUS now\n".repeat(1_500).trim_end()))
    expect replies.all(reply => reply == "ERR bad_arguments\n".repeat(1_500).trim_end())
    expect 5s < Clock.monotonic() - began < 6s

    for run in 1..=2 { publish("LEVELS f7 {run} hoek {high}") }
    verdicts = List.filled_by(100, i => in_full("VERDICT d{i} f7 YES (2 0 2 2)")).join("\n")
    for name in names { expect receive(name) == verdicts }
  })
}
