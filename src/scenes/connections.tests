// How lines are read, and how connections end.
import server/scenarios { send_sigterm, wait, write_bytes }
import ./helpers {
  announce_numbered, dike, high, in_full, publish, receive, send, storm, with_server,
}

with scenarios

test "a line that isn't a command closes a publisher's connection" {
  with_server(() => {
    reply = write_bytes("unit", "FORECAST\nHELLO\n{storm}\n", 1s)
    expect reply.bytes() == "ERR bad_arguments\nERR unknown_command\n"
    expect reply.is_closed()
  })
}

test "a subscriber who doesn't read holds up nobody, and misses nothing" {
  with_server(() => {
    subscriptions = List.filled_by(100, i => dike.replace("dike", "d{i}")).join("\n")
    expect send("slow", subscriptions).count("OK") == 100
    expect send("ann", dike) == "OK"

    // The slow one's verdicts come to 150 KB, which is more than its connection can hold.
    announce_numbered(0, 11, after_each: name => {
      for run in 1..=2 { publish("LEVELS {name} {run} hoek {high}") }
      expect receive("ann") == in_full("VERDICT dike {name} YES (2 0 2 2)")
    })

    lines = receive("slow").lines().map(line => copy line)
    expect lines.size == 1_200 and Set.of(lines).size == 1_200
    expect lines.all(line => line.ends_with(in_full(" YES (2 0 2 2)")))
  })
}

test "a client that never subscribes, or stops partway through a line, loses its place" {
  with_server(() => {
    expect receive("silent") == ""
    expect send("stalled", dike) == "OK"
    _ = write_bytes("stalled", "STA", 1s)
    wait(70s)
    expect receive("silent") == "BYE idle" and receive("stalled") == "BYE idle"
    expect send("wordy", "x".repeat(300)) == "BYE line_too_long"
  })
}

test "clients are told of a shutdown" {
  with_server(() => {
    expect send("ann", dike) == "OK"
    send_sigterm()
    expect receive("ann") == "BYE shutdown" and receive("unit") == "BYE shutdown"
  })
}
