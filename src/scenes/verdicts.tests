// What a subscription with no periods hears, and when.
import tasks
import server/scenarios { wait }
import ./helpers {
  announce, announce_numbered, dike, high, in_full, low, publish, receive, send, sign_in, storm,
  with_server,
}

with scenarios

test "each subscriber hears with the run that decides their question, and only then" {
  with_server(() => {
    expect send("ann", dike) == "OK"
    expect send("bo", "SUBSCRIBE quay hoek 325 20 2/4") == "OK"
    wait(48h, jumps: 3)
    publish(storm)
    publish("LEVELS storm 3 hoek {high}")
    publish("LEVELS storm 1 hoek {high}")
    expect receive("ann") == in_full("VERDICT dike storm YES (2 0 2 2)")
    expect receive("bo") == ""

    publish("LEVELS storm 2 hoek {low}")
    expect receive("bo") == in_full("VERDICT quay storm NO (0 3 1 2)")

    publish("LEVELS storm 4 hoek {high}")
    expect receive("ann") == "" and receive("bo") == ""
  })
}

test "a repeat, another station and another forecast add nothing to a count" {
  with_server(() => {
    expect send("ann", dike) == "OK"
    publish(storm)
    announce("later")
    publish("LEVELS storm 1 hoek {high}")
    expect send("unit", "LEVELS storm 1 hoek {high}") == "OK repeat"
    publish("LEVELS storm 2 delfzijl {high}")
    publish("LEVELS later 2 hoek {high}")
    expect receive("ann") == ""

    publish("LEVELS storm 2 hoek {low}")
    publish("LEVELS storm 3 hoek {high}")
    expect receive("ann") == in_full("VERDICT dike storm YES (2 1 1 2)")
  })
}

test "a latecomer gets the same verdict, with the same counts" {
  with_server(() => {
    publish(storm)
    for run in 1..=4 { publish("LEVELS storm {run} hoek {high}") }
    expect send("ann", dike) == in_full("OK\nVERDICT dike storm YES (2 0 2 2)")
  })
}

test "an unfinished forecast expires when it's no longer among the latest 16" {
  with_server(() => {
    expect send("ann", dike) == "OK"
    publish(storm)
    publish("LEVELS storm 1 hoek {high}")
    announce_numbered(1, 15)
    expect receive("ann") == ""

    announce("f16")
    expect receive("ann") == in_full("EXPIRED dike storm (1 0 3 2)")
    expect send("unit", "LEVELS storm 2 hoek {high}") == "ERR expired"
    expect send("unit", storm) == "ERR expired"
    expect send("bo", dike) == "OK"
  })
}

test "a misspelled station isn't mistaken for calm water" {
  with_server(() => {
    expect send("ann", dike.replace("hoek", "hoke")) == "OK"
    publish(storm)
    expect receive("ann") == "UNCOVERED dike storm"
  })
}

test "a connection that's waiting for as many verdicts as it can is woken for any one" {
  with_server(() => {
    stations = List.filled_by(100, i => "s{i}")
    requests = stations.map(it => "SUBSCRIBE {it} {it} 300 20 50%")
    expect send("ann", requests.join("\n")).count("OK") == 100
    announce_numbered(0, 15, like: "{storm} {stations.join(" ")}")

    for (name, station) in [("f15", "s99"), ("f0", "s0"), ("f7", "s50")] {
      for run in 1..=2 { publish("LEVELS {name} {run} {station} {high}") }
      expect receive("ann") == in_full("VERDICT {station} {name} YES (2 0 2 2)")
    }
  })
}

test "STATUS shows the counts so far, until there's a verdict" {
  with_server(() => {
    expect send("ann", dike) == "OK"
    expect send("ann", "STATUS") == "OK"
    publish(storm)
    publish("LEVELS storm 1 hoek {high}")
    expect send("ann", "STATUS") == in_full("PENDING dike storm (1 0 3 2)\nOK")

    publish("LEVELS storm 2 hoek {high}")
    expect send("ann", "STATUS") == in_full("VERDICT dike storm YES (2 0 2 2)\nOK")
  })
}

test "UNSUBSCRIBE ends just that subscription, on just that connection" {
  with_server(() => {
    expect send("ann", "{dike}\n{dike.replace("dike", "quay")}") == "OK\nOK"
    expect send("bo", "UNSUBSCRIBE quay") == "ERR unknown_subscription"
    publish(storm)
    expect send("ann", "UNSUBSCRIBE dike") == "OK"
    for run in 1..=2 { publish("LEVELS storm {run} hoek {high}") }
    expect receive("ann") == in_full("VERDICT quay storm YES (2 0 2 2)")
  })
}

// ## Races

test "while runs race with each other and with subscribers, everyone hears one and the same verdict" {
  with_server(() => {
    publish(storm)
    for run in 1..=4 { sign_in("unit-{run}") }
    (_, first_lines) = simulate(
      only: [],
      () => tasks.all(
        () => tasks.map([1, 2, 3, 4], run => {
          send("unit-{run}", "LEVELS storm {run} hoek {if run <= 2 { high } else { low }}")
        }),
        () => tasks.map(["ann", "bo"], name => send(name, dike)),
      ),
    )

    heard = send("latecomer", dike)
    expect [0, 1, 2].any(
      lows => heard == in_full("OK\nVERDICT dike storm YES (2 {lows} {2 - lows} 2)")
    )
    for at, name in ["ann", "bo"] {
      expect "{first_lines[at]}\n{receive(name)}".trim_end() == heard
    }
  })
}

test "a deciding run that races with its forecast's expiry gives a verdict if it's confirmed" {
  set_time_limit(120s)
  with_server(() => {
    sign_in("scheduler")
    expect send("ann", dike) == "OK"
    announce_numbered(0, 15)
    publish("LEVELS f0 1 hoek {high}")
    (reply, _) = simulate(
      only: [],
      () => tasks.all(
        () => send("unit", "LEVELS f0 2 hoek {high}"),
        () => send("scheduler", storm),
      ),
    )

    if reply == "OK saved" {
      expect receive("ann") == in_full("VERDICT dike f0 YES (2 0 2 2)")
    } else {
      expect reply == "ERR expired" and receive("ann") == in_full("EXPIRED dike f0 (1 0 3 2)")
    }
  })
}
