// How lines are read, and how connections end.
import server/scenarios { send_sigterm, wait, write_bytes }
import ./helpers {
  announce_numbered, dike, high, in_full, publish, receive, rising, send, sign_in, storm_at_hoek,
  storm, with_server,
}

with scenarios

// ## Lines

test "a line may have tabs, extra spaces and CRLF, but its case matters, and it can't be blank" {
  with_server(() => {
    publish("{storm_at_hoek}\r")
    for run in 1..=2 { publish("LEVELS storm {run} hoek {rising}") }
    expect send("ann", "SUBSCRIBE\tdike  hoek 300 20 50%\r")
      == in_full("OK\nVERDICT dike storm YES (2 0 2 2)")
    expect send("ann", "SUBSCRIBE Dike Hoek 300 20 50%") == "OK\nUNCOVERED Dike storm"

    reply = write_bytes("ann", "\n", 1s)
    expect reply.bytes() == "ERR unknown_command\n" and reply.is_closed()
  })
}

test "a line may be as long as its limit, and none of a longer one is saved" {
  with_server(() => {
    expect send("ann", "STATUS".pad_end(256)) == "OK"
    expect send("ann", "STATUS".pad_end(257)) == "BYE line_too_long"

    first_run = "LEVELS storm 1 hoek {rising}"
    expect send("unit", storm_at_hoek.pad_end(65_536)) == "OK saved"
    expect send("unit", first_run.pad_end(65_537)) == "BYE line_too_long"
    sign_in("unit")
    expect send("unit", first_run) == "OK saved"
  })
}

test "a line that isn't a command closes a publisher's connection" {
  with_server(() => {
    reply = write_bytes("unit", "FORECAST\nHELLO\n{storm}\n", 1s)
    expect reply.bytes() == "ERR bad_arguments\nERR unknown_command\n"
    expect reply.is_closed()
  })
}

// ## Slow and idle clients

test "a subscriber who doesn't read holds up nobody, and misses nothing" {
  with_server(() => {
    subscriptions = List.filled_by(100, i => dike.replace("dike", "d{i}")).join("\n")
    expect send("slow", subscriptions).count("OK") == 100
    expect send("ann", dike) == "OK"

    // The slow one's verdicts come to 150 KB, which is more than its connection can hold.
    announce_numbered(0, 11, after_each: name => {
      for run in 1..=2 { publish("LEVELS {name} {run} hoek {high}") }
      expect receive("ann") == in_full("VERDICT dike {name} YES (2 0 2 2)")
    })

    lines = receive("slow").lines().map(line => copy line)
    expect lines.size == 1_200 and Set.of(lines).size == 1_200
    expect lines.all(line => line.ends_with(in_full(" YES (2 0 2 2)")))
  })
}

test "a client that never subscribes, or stops partway through a line, loses its place" {
  with_server(() => {
    expect receive("silent") == ""
    expect send("stalled", dike) == "OK"
    _ = write_bytes("stalled", "STA", 1s)
    wait(70s)
    expect receive("silent") == "BYE idle" and receive("stalled") == "BYE idle"
    expect send("wordy", "x".repeat(300)) == "BYE line_too_long"
  })
}

test "subscribing again gives the same verdict, and a minute after unsubscribing a client is idle" {
  with_server(() => {
    yes = in_full("VERDICT dike storm YES (2 0 2 2)")
    expect send("ann", dike) == "OK"
    publish(storm_at_hoek)
    for run in 1..=2 { publish("LEVELS storm {run} hoek {rising}") }
    expect receive("ann") == yes

    publish("LEVELS storm 3 hoek {rising}")
    expect send("ann", "UNSUBSCRIBE dike") == "OK"
    expect send("ann", dike) == "OK\n{yes}"

    expect send("ann", "UNSUBSCRIBE dike") == "OK"
    expect write_bytes("ann", "", 59s).bytes() == ""
    expect write_bytes("ann", "", 2s).bytes() == "BYE idle\n"
  })
}

// ## Shutdown

test "clients are told of a shutdown" {
  with_server(() => {
    expect send("ann", dike) == "OK"
    send_sigterm()
    expect receive("ann") == "BYE shutdown" and receive("unit") == "BYE shutdown"
  })
}
