// Who may publish, and which lines are saved.
import tasks
import server/scenarios { close, connect_to, send_sigterm, start, write_bytes }
import ./helpers {
  dike, high, in_full, publish, receive, rising, send, storm_at_hoek, sign_in, storm, token,
  two_runs, with_server,
}

with scenarios

test "nothing is published without a token" {
  with_server(() => {
    first_line = each(storm, "FAILED storm 1", "AUTH", "AUTH wrong", "AUTH {token}0", "AUTH unit")
    connect_to("stranger", 9000)
    reply = write_bytes("stranger", "{first_line}\n{storm}\n", 1s)
    expect reply.bytes() == "ERR unauthorized\n"
    expect reply.is_closed()
    expect send("unit", storm) == "OK saved"
  })
}

test "nothing is published at the subscribers' port" {
  with_server(() => {
    reply = write_bytes("ann", "{each("AUTH {token}", storm)}\n{storm}\n", 1s)
    expect reply.bytes() == "ERR unknown_command\n"
    expect reply.is_closed()
    publish(storm)
  })
}

test "publishers with different tokens share the forecasts, and each signs in only once" {
  with_server(() => {
    second_token = "fedcba9876543210fedcba9876543210"
    start(["PUBLISHER_TOKENS=unit:{token},backup:{second_token}"])
    sign_in("unit")
    connect_to("backup", 9000)
    expect send("backup", "AUTH {second_token}") == "OK"

    expect send("unit", storm_at_hoek) == "OK saved"
    expect send("backup", storm_at_hoek) == "OK repeat"
    expect send("backup", "LEVELS storm 1 hoek {rising}") == "OK saved"

    reply = write_bytes("backup", "AUTH {second_token}\n", 1s)
    expect reply.bytes() == "ERR unknown_command\n" and reply.is_closed()
    expect send("unit", "LEVELS storm 2 hoek {rising}") == "OK saved"
  })
}

test "a series has to fit its forecast, and can't be changed" {
  with_server(() => {
    expect send("unit", storm) == "OK saved"
    for (line, reply) in [
      ("LEVELS calm 1 hoek 1 2 3 4", "ERR unknown_forecast"),
      ("LEVELS storm 5 hoek 1 2 3 4", "ERR bad_run"),
      ("LEVELS storm 4 harlingen 1 2 3 4", "ERR unknown_station"),
      ("LEVELS storm 4 hoek 1 2 3", "ERR wrong_count"),
      ("LEVELS storm 4 hoek 1 2 3 4 5", "ERR wrong_count"),
      ("LEVELS storm 4 hoek 1 2 3 4", "OK saved"),
      ("LEVELS storm 4 hoek 1 2 3 4", "OK repeat"),
      ("LEVELS storm 4 hoek 1 2 3 5", "ERR conflict"),
      ("LEVELS storm 4 delfzijl 1 2 3 5", "OK saved"),
    ] {
      expect send("unit", line) == reply
    }
  })
}

test "a series that's cut off by a lost connection isn't saved" {
  with_server(() => {
    expect send("unit", storm) == "OK saved"
    _ = write_bytes("unit", "LEVELS storm 1 hoek 300 300 300 30", 1s)
    sign_in("unit")
    expect send("unit", "LEVELS storm 1 hoek 300 300 300 300") == "OK saved"
  })
}

test "when publishers send different levels for a run at once, only one is saved" {
  with_server(() => {
    expect send("unit", storm) == "OK saved"
    for i in 0..3 { sign_in("unit-{i}") }
    replies = simulate(only: [], () => {
      tasks.map_index(3, i => send("unit-{i}", "LEVELS storm 1 hoek 1 2 3 {i}"))
    })

    expect replies.sorted() == ["ERR conflict", "ERR conflict", "OK saved"]
  })
}

// ## Missing readings

test "a run with a missing reading is refused, and stays pending until it's sent whole" {
  with_server(() => {
    publish(two_runs)
    expect send("ann", dike) == "OK"
    for (line, reply) in [
      ("LEVELS storm 1 hoek 310 -999 330 320", "ERR missing_level"),
      ("LEVELS storm 2 hoek 310 320 -999 -999", "ERR missing_level"),
      ("LEVELS storm 1 hoek 310 320 330 -999", "ERR missing_level"),
      ("LEVELS storm 1 hoek -0999 320 330 320", "ERR missing_level"),
      ("LEVELS storm 1 hoek -999 5000 1 1", "ERR missing_level"),
      ("LEVELS nosuch 1 hoek -999", "ERR missing_level"),
      ("LEVELS storm 1 hoek 5000 -999 1 1", "ERR bad_level"),
      ("LEVELS storm 1 hoek -9999 1 1 1", "ERR bad_level"),
    ] {
      expect send("unit", line) == reply
      expect receive("ann") == ""
      expect send("ann", "STATUS") == in_full("PENDING dike storm (0 0 2 1)\nOK")
    }

    publish("LEVELS storm 1 delfzijl -998 -1000 999 -2000")
    expect send("ann", "SUBSCRIBE low delfzijl -999 0 1/2")
      == in_full("OK\nVERDICT low storm YES (1 0 1 1)")

    send_sigterm()
    start([])
    sign_in("unit")
    close("ann")
    expect send("ann", dike) == "OK"
    publish("LEVELS storm 1 hoek 310 325 330 320")
    expect receive("ann") == in_full("VERDICT dike storm YES (1 0 1 1)")
  })
}

test "refused lines that race with the right one don't stop it, and aren't counted" {
  with_server(() => {
    publish(storm)
    expect send("ann", dike) == "OK"
    readings = ["310 -999 330 320", "310 5000 330 320", "310 330 320", high]
    for i in 0..readings.size { sign_in("unit-{i}") }
    replies = simulate(only: [], () => {
      tasks.map_index(readings.size, i => send("unit-{i}", "LEVELS storm 1 hoek {readings[i]}"))
    })

    expect replies == ["ERR missing_level", "ERR bad_level", "ERR wrong_count", "OK saved"]
    expect send("ann", "STATUS") == in_full("PENDING dike storm (1 0 3 2)\nOK")
  })
}
