// What FAILED does to a forecast and its verdicts.
import tasks
import server/scenarios { power_loss, start }
import ./helpers {
  announce, announce_numbered, dike, high, in_full, last_reading, low, publish, receive, send,
  sign_in, storm, ten_points, two_runs, utc, with_server,
}

with scenarios

fn fail_the_fourth_run() {
  publish(storm)
  expect send("dike", "SUBSCRIBE dike hoek 300 20 1/3") == "OK"
  expect send("quay", "SUBSCRIBE quay hoek 300 20 50%") == "OK"
  publish("LEVELS storm 1 hoek 310 320 330 290")
  publish("LEVELS storm 2 hoek 290 290 290 290")
  expect receive("dike") == "" and receive("quay") == ""

  publish("FAILED storm 4")
  expect receive("dike") == in_full("VERDICT dike storm YES (1 1 1 1)")
  expect send("quay", "STATUS") == in_full("PENDING quay storm (1 1 1 2)\nOK")
}

test "after a failure, a line that's repeated or refused changes no counts" {
  with_server(() => {
    fail_the_fourth_run()
    expect send("stranger", "FAILED storm 3") == "ERR unknown_command"
    for (line, reply) in [
      ("FAILED storm 4", "OK repeat"),
      (storm, "OK repeat"),
      ("LEVELS storm 4 delfzijl 310 310 310 310", "ERR conflict"),
      ("LEVELS storm 4 hoek 310", "ERR wrong_count"),
      ("LEVELS storm 4 hoke 310 310 310 310", "ERR unknown_station"),
      ("LEVELS storm 4 hoek 310 310 310 -999", "ERR missing_level"),
      ("FAILED storm", "ERR bad_arguments"),
      ("FAILED storm 3 hoek", "ERR bad_arguments"),
      ("FAILED st*rm 3", "ERR bad_name"),
      ("FAILED st*rm 0", "ERR bad_name"),
      ("FAILED storm 0", "ERR bad_run"),
      ("FAILED storm 5", "ERR bad_run"),
      ("FAILED calm 501", "ERR bad_run"),
      ("FAILED calm 3", "ERR unknown_forecast"),
    ] {
      expect send("unit", line) == reply
      expect send("quay", "STATUS") == in_full("PENDING quay storm (1 1 1 2)\nOK")
    }
  })
}

test "a failure decides at once, and keeps its place among the runs until the forecast expires" {
  with_server(() => {
    fail_the_fourth_run()
    expect send("gate", "SUBSCRIBE gate hoek 400 0 10% PERIODS {utc("06:00")} 20 2") == "OK"
    publish("FAILED storm 3")
    expect receive("dike") == ""
    expect receive("quay") == in_full("VERDICT quay storm YES (1 1 0 1)")
    expect receive("gate") == in_full("""
      VERDICT gate storm NO (0 2 0 1) 06:00/06:20
      PARTIAL gate storm (0 2 0 1) 06:20/06:40
      """)

    power_loss()
    start([])
    sign_in("unit")
    expect send("unit", "FAILED storm 3") == "OK repeat"
    expect send("late", "SUBSCRIBE dike hoek 300 20 1/3")
      == in_full("OK\nVERDICT dike storm YES (1 1 1 1)")
    expect send("early", "SUBSCRIBE early hoek 300 20 1/4")
      == in_full("OK\nVERDICT early storm YES (1 0 3 1)")
    expect send("port", "SUBSCRIBE port delfzijl 300 20 100%") == "OK"
    expect send("port", "STATUS") == in_full("PENDING port storm (0 0 2 2)\nOK")

    only_hoek = "FORECAST storm 2 {utc("06:00")} 10 4 hoek"
    announce("f1", only_hoek)
    expect receive("port") == "UNCOVERED port f1"
    publish("FAILED f1 1")
    expect send("unit", "FAILED f1 2") == "ERR last_run"
    expect send("unit", "FAILED f1 1") == "OK repeat"
    publish("LEVELS f1 2 hoek 310 310 310 310")

    announce_numbered(2, 15, only_hoek, name => {
      expect receive("port") == "UNCOVERED port {name}"
    })

    announce("f16", only_hoek)
    expect receive("port") == in_full("EXPIRED port storm (0 0 2 2)\nUNCOVERED port f16")
    for run in [1, 4, 5] { expect send("unit", "FAILED storm {run}") == "ERR expired" }
  })
}

test "a run that fails partway still counts where it was saved, so an all-clear stays true" {
  with_server(() => {
    publish(two_runs)
    publish("LEVELS storm 1 hoek {low}")
    unanimous = "SUBSCRIBE all hoek 300 20 100%"
    all_clear = in_full("OK\nVERDICT all storm NO (0 1 1 2)")
    expect send("ann", unanimous) == all_clear

    publish("FAILED storm 1")
    expect send("unit", "LEVELS storm 1 hoek {low}") == "OK repeat"
    for station in ["hoek", "delfzijl"] {
      expect send("unit", "LEVELS storm 1 {station} {high}") == "ERR conflict"
      publish("LEVELS storm 2 {station} {high}")
    }

    expect send("unit", "FAILED storm 2") == "ERR last_run"
    expect send("bo", unanimous) == all_clear
    expect send("bo", dike) == in_full("OK\nVERDICT dike storm YES (1 1 0 1)")
    expect send("bo", "SUBSCRIBE port delfzijl 300 20 100%")
      == in_full("OK\nVERDICT port storm YES (1 0 0 1)")
  })
}

// ## Races and crashes

test "when publishers fail every run at once, one run remains" {
  with_server(() => {
    publish(ten_points)
    for at in 0..3 { sign_in("unit-{at}") }
    replies = simulate(only: [], () => {
      tasks.map_index(3, at => send("unit-{at}", "FAILED storm {at + 1}"))
    })

    expect replies.sorted() == ["ERR last_run", "OK saved", "OK saved"]
    expect send("ann", "{dike}\nSTATUS")
      == in_full("OK\nPENDING dike storm (0 0 1 1)\nOK", last_reading)
  })
}

test "when a run races with its failure, it counts just if it's confirmed, and for everyone" {
  with_server(() => {
    sign_in("monitor")
    publish(two_runs)
    publish("LEVELS storm 1 hoek {low}")
    (reply, _, first_lines) = simulate(
      only: [],
      () => tasks.all(
        () => send("unit", "LEVELS storm 2 hoek {high}"),
        () => { expect send("monitor", "FAILED storm 2") == "OK saved" },
        () => send("ann", dike),
      ),
    )

    expect reply == "OK saved" or reply == "ERR conflict"
    verdict = if reply == "OK saved" { "YES (1 1 0 1)" } else { "NO (0 1 0 1)" }
    heard = in_full("OK\nVERDICT dike storm {verdict}")
    expect "{first_lines}\n{receive("ann")}".trim_end() == heard
    expect send("latecomer", dike) == heard
  })
}

test "whatever fails, nobody waits for a run once FAILED is confirmed, and a retry counts once" {
  with_server(() => {
    fail_the_fourth_run()
    (reply, heard) = simulate(() => (send("unit", "FAILED storm 3"), receive("quay")))

    power_loss()
    start([])
    sign_in("unit")
    retry = send("unit", "FAILED storm 3")
    was_relied_on = reply == "OK saved" or heard.contains("VERDICT")
    expect retry == "OK repeat" or (retry == "OK saved" and not was_relied_on)
    expect send("ann", dike) == in_full("OK\nVERDICT dike storm YES (1 1 0 1)")
    expect send("ann", "SUBSCRIBE port delfzijl 300 20 100%\nSTATUS")
      == in_full("OK\nPENDING port storm (0 0 2 2)\nOK")
  })
}
