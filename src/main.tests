// These tests run the real main on a simulated network, disk and clock.
import tasks
import server/scenarios {
  close, connect_to, power_loss, send_sigterm, set_disk_fault, start, wait, write_bytes,
}
import ./model { Model, Report, Step }

with scenarios

const token = "0123456789abcdef0123456789abcdef"

// It has four runs of four readings each.
const storm = "FORECAST storm 4 2027-01-08T06:00:00Z 10 4 hoek delfzijl"
const high = "290 310 320 305"  // It's above 300 for 20 minutes.
const low = "310 320 300 330"
const dike = "SUBSCRIBE dike hoek 300 20 50%"

fn with_server(files: [(Str, [u8])] = [], scenario: fn()) {
  scenarios.run(
    main,
    settings: [
      "--publishers",
      "127.0.0.1:9000",
      "--subscribers",
      "127.0.0.1:8090",
      "PUBLISHER_TOKENS=unit:{token}",
    ],
    files: files,
    () => {
      sign_in("unit")
      scenario()
    },
  )
}

// Sends a line on the named connection, which stays open. Returns what comes back, if anything.
fn send(connection: Str, line: Str) -> Text {
  write_bytes(connection, "{line}\n", 10s).bytes().utf8_lossy().trim_end()
}

fn receive(connection: Str) -> Text {
  write_bytes(connection, "", 1s).bytes().utf8_lossy().trim_end()
}

fn publish(line: Str) { expect send("unit", line) == "OK saved" }

// Announces a forecast that's `like` one named storm, but has this name.
fn announce(name: Str, like: Str = storm) { publish(like.replace("storm", name)) }

// Announces f1, f2 and so on, if `first` is 1. `after_each` is given each name in turn.
fn announce_numbered(first: Int, last: Int, like: Str = storm, after_each: fn(Str) = do_nothing) {
  for number in first..=last {
    announce("f{number}", like)
    after_each("f{number}")
  }
}

fn do_nothing(_name: Str) {}

fn utc(time: Str) -> Text { "2027-01-08T{time}:00Z" }

// Writes out expected lines, about a forecast whose readings are from 06:00 to `until`. An ending
// such as "(2 0 1 2)" stands for the runs that are exceeding, not exceeding, pending and needed. A
// period may follow it, as in "(2 0 1 2) 06:00/06:30".
fn in_full(lines: Str, until: Str = "06:30") -> Text {
  lines.lines()
    .map(line => {
      (head, ending) = line.cut('(')
      words = (ending else return copy line).words().map(word => word.trim_suffix(")"))
      plain = "{head}exceeding={words[0]} not_exceeding={words[1]} pending={words[2]}"
        + " needed={words[3]} from={utc("06:00")} until={utc(until)}"
      times = words.get(4) else return plain
      "{plain} period={times.split('/').map(time => utc(time)).join("/")}"
    })
    .join("\n")
}

expect in_full("VERDICT dike storm YES (2 1 0 2) 06:30/07:00", until: "07:30")
  == "VERDICT dike storm YES exceeding=2 not_exceeding=1 pending=0 needed=2"
    + " from=2027-01-08T06:00:00Z until=2027-01-08T07:30:00Z"
    + " period=2027-01-08T06:30:00Z/2027-01-08T07:00:00Z"

// Opens a publisher's connection, in place of any that has this name.
fn sign_in(connection: Str) {
  connect_to(connection, 9000)
  expect send(connection, "AUTH {token}") == "OK"
}

test "nothing is published without a token" {
  with_server(() => {
    first_line = each(storm, "FAILED storm 1", "AUTH", "AUTH wrong", "AUTH {token}0", "AUTH unit")
    connect_to("stranger", 9000)
    reply = write_bytes("stranger", "{first_line}\n{storm}\n", 1s)
    expect reply.bytes() == "ERR unauthorized\n"
    expect reply.is_closed()
    expect send("unit", storm) == "OK saved"
  })
}

test "a forecast can be announced again, but not changed, even after a power failure" {
  with_server(() => {
    expect send("unit", storm) == "OK saved"
    power_loss()
    start([])
    sign_in("unit")
    expect send("unit", storm) == "OK repeat"
    expect send("unit", storm.replace("storm 4", "storm 5")) == "ERR conflict"
  })
}

test "a publisher is told when the disk is full" {
  with_server(() => {
    set_disk_fault(:full)
    expect send("unit", storm) == "ERR try_again"
    set_disk_fault(:ok)
    expect send("unit", storm) == "OK saved"
  })
}

test "a line that isn't a command closes a publisher's connection" {
  with_server(() => {
    reply = write_bytes("unit", "FORECAST\nHELLO\n{storm}\n", 1s)
    expect reply.bytes() == "ERR bad_arguments\nERR unknown_command\n"
    expect reply.is_closed()
  })
}

test "a series has to fit its forecast, and can't be changed" {
  with_server(() => {
    expect send("unit", storm) == "OK saved"
    for (line, reply) in [
      ("LEVELS calm 1 hoek 1 2 3 4", "ERR unknown_forecast"),
      ("LEVELS storm 5 hoek 1 2 3 4", "ERR bad_run"),
      ("LEVELS storm 4 harlingen 1 2 3 4", "ERR unknown_station"),
      ("LEVELS storm 4 hoek 1 2 3", "ERR wrong_count"),
      ("LEVELS storm 4 hoek 1 2 3 4 5", "ERR wrong_count"),
      ("LEVELS storm 4 hoek 1 2 3 4", "OK saved"),
      ("LEVELS storm 4 hoek 1 2 3 4", "OK repeat"),
      ("LEVELS storm 4 hoek 1 2 3 5", "ERR conflict"),
      ("LEVELS storm 4 delfzijl 1 2 3 5", "OK saved"),
    ] {
      expect send("unit", line) == reply
    }
  })
}

test "a series that's cut off by a lost connection isn't saved" {
  with_server(() => {
    expect send("unit", storm) == "OK saved"
    _ = write_bytes("unit", "LEVELS storm 1 hoek 300 300 300 30", 1s)
    sign_in("unit")
    expect send("unit", "LEVELS storm 1 hoek 300 300 300 300") == "OK saved"
  })
}

test "when publishers send different levels for a run at once, only one is saved" {
  with_server(() => {
    expect send("unit", storm) == "OK saved"
    for i in 0..3 { sign_in("unit-{i}") }
    replies = simulate(only: [], () => {
      tasks.map_index(3, i => send("unit-{i}", "LEVELS storm 1 hoek 1 2 3 {i}"))
    })

    expect replies.sorted() == ["ERR conflict", "ERR conflict", "OK saved"]
  })
}

// ## Verdicts

test "each subscriber hears with the run that decides their question, and only then" {
  with_server(() => {
    expect send("ann", dike) == "OK"
    expect send("bo", "SUBSCRIBE quay hoek 325 20 2/4") == "OK"
    wait(48h, jumps: 3)
    publish(storm)
    publish("LEVELS storm 3 hoek {high}")
    publish("LEVELS storm 1 hoek {high}")
    expect receive("ann") == in_full("VERDICT dike storm YES (2 0 2 2)")
    expect receive("bo") == ""

    publish("LEVELS storm 2 hoek {low}")
    expect receive("bo") == in_full("VERDICT quay storm NO (0 3 1 2)")

    publish("LEVELS storm 4 hoek {high}")
    expect receive("ann") == "" and receive("bo") == ""
  })
}

test "a repeat, another station and another forecast add nothing to a count" {
  with_server(() => {
    expect send("ann", dike) == "OK"
    publish(storm)
    announce("later")
    publish("LEVELS storm 1 hoek {high}")
    expect send("unit", "LEVELS storm 1 hoek {high}") == "OK repeat"
    publish("LEVELS storm 2 delfzijl {high}")
    publish("LEVELS later 2 hoek {high}")
    expect receive("ann") == ""

    publish("LEVELS storm 2 hoek {low}")
    publish("LEVELS storm 3 hoek {high}")
    expect receive("ann") == in_full("VERDICT dike storm YES (2 1 1 2)")
  })
}

test "a latecomer gets the same verdict, with the same counts" {
  with_server(() => {
    publish(storm)
    for run in 1..=4 { publish("LEVELS storm {run} hoek {high}") }
    expect send("ann", dike) == in_full("OK\nVERDICT dike storm YES (2 0 2 2)")
  })
}

test "an unfinished forecast expires when it's no longer among the latest 16" {
  with_server(() => {
    expect send("ann", dike) == "OK"
    publish(storm)
    publish("LEVELS storm 1 hoek {high}")
    announce_numbered(1, 15)
    expect receive("ann") == ""

    announce("f16")
    expect receive("ann") == in_full("EXPIRED dike storm (1 0 3 2)")
    expect send("unit", "LEVELS storm 2 hoek {high}") == "ERR expired"
    expect send("unit", storm) == "ERR expired"
    expect send("bo", dike) == "OK"
  })
}

test "a misspelled station isn't mistaken for calm water" {
  with_server(() => {
    expect send("ann", dike.replace("hoek", "hoke")) == "OK"
    publish(storm)
    expect receive("ann") == "UNCOVERED dike storm"
  })
}

test "nothing is published at the subscribers' port" {
  with_server(() => {
    reply = write_bytes("ann", "{each("AUTH {token}", storm)}\n{storm}\n", 1s)
    expect reply.bytes() == "ERR unknown_command\n"
    expect reply.is_closed()
    publish(storm)
  })
}

test "a connection has up to 100 subscriptions, each with its own name" {
  with_server(() => {
    for i in 0..100 { expect send("ann", dike.replace("dike", "d{i}")) == "OK" }
    expect send("ann", dike.replace("dike", "d0")) == "ERR name_in_use"
    expect send("ann", dike) == "ERR too_many_subscriptions"
  })
}

test "a connection that's waiting for as many verdicts as it can is woken for any one" {
  with_server(() => {
    stations = List.filled_by(100, i => "s{i}")
    requests = stations.map(it => "SUBSCRIBE {it} {it} 300 20 50%")
    expect send("ann", requests.join("\n")).count("OK") == 100
    announce_numbered(0, 15, like: "{storm} {stations.join(" ")}")

    for (name, station) in [("f15", "s99"), ("f0", "s0"), ("f7", "s50")] {
      for run in 1..=2 { publish("LEVELS {name} {run} {station} {high}") }
      expect receive("ann") == in_full("VERDICT {station} {name} YES (2 0 2 2)")
    }
  })
}

test "STATUS shows the counts so far, until there's a verdict" {
  with_server(() => {
    expect send("ann", dike) == "OK"
    expect send("ann", "STATUS") == "OK"
    publish(storm)
    publish("LEVELS storm 1 hoek {high}")
    expect send("ann", "STATUS") == in_full("PENDING dike storm (1 0 3 2)\nOK")

    publish("LEVELS storm 2 hoek {high}")
    expect send("ann", "STATUS") == in_full("VERDICT dike storm YES (2 0 2 2)\nOK")
  })
}

test "UNSUBSCRIBE ends just that subscription, on just that connection" {
  with_server(() => {
    expect send("ann", "{dike}\n{dike.replace("dike", "quay")}") == "OK\nOK"
    expect send("bo", "UNSUBSCRIBE quay") == "ERR unknown_subscription"
    publish(storm)
    expect send("ann", "UNSUBSCRIBE dike") == "OK"
    for run in 1..=2 { publish("LEVELS storm {run} hoek {high}") }
    expect receive("ann") == in_full("VERDICT quay storm YES (2 0 2 2)")
  })
}

// ## Missing readings

const two_runs = "FORECAST storm 2 2027-01-08T06:00:00Z 10 4 hoek delfzijl"

test "a run with a missing reading is refused, and stays pending until it's sent whole" {
  with_server(() => {
    publish(two_runs)
    expect send("ann", dike) == "OK"
    for (line, reply) in [
      ("LEVELS storm 1 hoek 310 -999 330 320", "ERR missing_level"),
      ("LEVELS storm 2 hoek 310 320 -999 -999", "ERR missing_level"),
      ("LEVELS storm 1 hoek 310 320 330 -999", "ERR missing_level"),
      ("LEVELS storm 1 hoek -0999 320 330 320", "ERR missing_level"),
      ("LEVELS storm 1 hoek -999 5000 1 1", "ERR missing_level"),
      ("LEVELS nosuch 1 hoek -999", "ERR missing_level"),
      ("LEVELS storm 1 hoek 5000 -999 1 1", "ERR bad_level"),
      ("LEVELS storm 1 hoek -9999 1 1 1", "ERR bad_level"),
    ] {
      expect send("unit", line) == reply
      expect receive("ann") == ""
      expect send("ann", "STATUS") == in_full("PENDING dike storm (0 0 2 1)\nOK")
    }

    publish("LEVELS storm 1 delfzijl -998 -1000 999 -2000")
    expect send("ann", "SUBSCRIBE low delfzijl -999 0 1/2")
      == in_full("OK\nVERDICT low storm YES (1 0 1 1)")

    send_sigterm()
    start([])
    sign_in("unit")
    close("ann")
    expect send("ann", dike) == "OK"
    publish("LEVELS storm 1 hoek 310 325 330 320")
    expect receive("ann") == in_full("VERDICT dike storm YES (1 0 1 1)")
  })
}

test "refused lines that race with the right one don't stop it, and aren't counted" {
  with_server(() => {
    publish(storm)
    expect send("ann", dike) == "OK"
    readings = ["310 -999 330 320", "310 5000 330 320", "310 330 320", high]
    for i in 0..readings.size { sign_in("unit-{i}") }
    replies = simulate(only: [], () => {
      tasks.map_index(readings.size, i => send("unit-{i}", "LEVELS storm 1 hoek {readings[i]}"))
    })

    expect replies == ["ERR missing_level", "ERR bad_level", "ERR wrong_count", "OK saved"]
    expect send("ann", "STATUS") == in_full("PENDING dike storm (1 0 3 2)\nOK")
  })
}

// A version that took -999 for low water saved `two_runs` here, and then `old_runs`. The zeros that
// padded state.1 have been cut off.
const old_disk = embed "old-disk/"

const old_runs: List<Text> = [
  "LEVELS storm 1 hoek 310 -999 330 320",
  "LEVELS storm 2 hoek 310 320 -999 -999",
]

test "a run that an earlier version saved with -999 stays, and counts as it did" {
  with_server(files: old_disk, () => {
    heard = in_full("OK\nVERDICT dike storm NO (0 2 0 1)")
    expect send("ann", dike) == heard
    for line in old_runs { expect send("unit", line) == "ERR missing_level" }
    expect send("unit", "LEVELS storm 1 hoek 310 325 330 320") == "ERR conflict"
    publish("LEVELS storm 1 delfzijl {high}")

    power_loss()
    start([])
    expect send("bo", dike) == heard

    // Such runs don't stop the announcement that clears them.
    sign_in("unit")
    announce_numbered(0, 19)
    expect scenarios.stored_rows("series").is_empty()
  })
}

// ## Periods

const ten_points = "FORECAST storm 3 2027-01-08T06:00:00Z 10 10 hoek"
const last_reading = "07:30"
const five_periods = "SUBSCRIBE dike hoek 300 20 2/3 PERIODS 2027-01-08T06:00:00Z 30 5"

const three_runs: List<Text> = [
  "LEVELS storm 1 hoek 290 290 310 310 310 290 290 290 290 290",
  "LEVELS storm 2 hoek 310 310 310 300 310 310 290 290 290 290",
  "LEVELS storm 3 hoek 290 310 310 310 290 290 290 310 310 310",
]

fn leave_one_period_undecided() {
  publish(ten_points)
  expect send("ann", five_periods) == "OK"
  expect send("ann", "STATUS") == in_full(
    """
      PENDING dike storm (0 0 3 2) 06:00/06:30
      PENDING dike storm (0 0 3 2) 06:30/07:00
      PENDING dike storm (0 0 3 2) 07:00/07:30
      PENDING dike storm (0 0 3 2) 07:30/08:00
      OK
      """,
    last_reading,
  )

  publish(three_runs[0])
  expect receive("ann") == ""
  publish(three_runs[1])
  expect receive("ann") == in_full(
    """
      VERDICT dike storm YES (2 0 1 2) 06:00/06:30
      VERDICT dike storm NO (0 2 1 2) 07:00/07:30
      PARTIAL dike storm (0 2 1 2) 07:30/08:00
      """,
    last_reading,
  )

  expect send("ann", "STATUS")
    == in_full("PENDING dike storm (1 1 1 2) 06:30/07:00\nOK", last_reading)
}

test "each period is decided by itself, and has the same answer after a restart" {
  with_server(() => {
    leave_one_period_undecided()
    publish(three_runs[2])
    expect receive("ann") == in_full("VERDICT dike storm YES (2 1 0 2) 06:30/07:00", last_reading)

    send_sigterm()
    start([])
    expect send("bo", five_periods) == in_full(
      """
        OK
        VERDICT dike storm YES (2 0 1 2) 06:00/06:30
        VERDICT dike storm YES (2 1 0 2) 06:30/07:00
        VERDICT dike storm NO (0 2 1 2) 07:00/07:30
        PARTIAL dike storm (0 2 1 2) 07:30/08:00
        """,
      last_reading,
    )
  })
}

test "periods may lie anywhere, in a forecast or outside it" {
  with_server(() => {
    publish(ten_points)
    for line in three_runs { publish(line) }
    expect send("ann", "SUBSCRIBE edge hoek 300 20 1/3 PERIODS {utc("06:41")} 29 2") == in_full(
      """
        OK
        VERDICT edge storm NO (0 3 0 1) 06:41/07:10
        VERDICT edge storm YES (1 2 0 1) 07:10/07:39
        """,
      last_reading,
    )

    expect send("ann", "SUBSCRIBE gap hoek 300 20 1/3 PERIODS 2027-01-08T07:21:00+01:00 5 1")
      == in_full("OK\nVERDICT gap storm YES (1 0 2 1) 06:21/06:26", last_reading)
    expect send("ann", "SUBSCRIBE long hoek 300 100 1/3 PERIODS {utc("05:30")} 60 2") == in_full(
      """
        OK
        PARTIAL long storm (0 0 3 1) 05:30/06:30
        VERDICT long storm NO (0 0 3 1) 06:30/07:30
        """,
      last_reading,
    )

    expect send("ann", "SUBSCRIBE past hoek 300 20 1/3 PERIODS {utc("05:00")} 60 1")
      == "OK\nOUTSIDE past storm"
    expect send("ann", "SUBSCRIBE typo huek 300 20 1/3 PERIODS {utc("05:00")} 60 1")
      == "OK\nUNCOVERED typo storm"
    expect send("ann", "SUBSCRIBE plain hoek 300 20 2/3")
      == in_full("OK\nVERDICT plain storm YES (2 0 1 2)", last_reading)
  })
}

test "each period takes a place, and a SUBSCRIBE that's refused takes none" {
  with_server(() => {
    publish(ten_points)
    for (ending, reply) in [
      ("PERIODS 2027-01-08T06:00:00Z 0 1", "ERR bad_period"),
      ("PERIODS 2027-01-08T06:00:00Z 527041 1", "ERR bad_period"),
      ("PERIODS 2027-01-08T06:00:00Z 30 0", "ERR bad_period"),
      ("PERIODS 2027-01-08T06:00:00Z 30 101", "ERR bad_period"),
      ("PERIODS tomorrow 30 1", "ERR bad_period"),
      ("PERIODS 2027-01-08T06:00:00Z 30", "ERR bad_arguments"),
      ("TIDES 2027-01-08T06:00:00Z 30 1", "ERR bad_arguments"),
      ("PERIODS 2027-01-08T08:00:00Z 30 99", "OK\nOUTSIDE a storm"),
    ] {
      expect send("ann", "SUBSCRIBE a hoek 300 20 1/3 {ending}") == reply
    }

    two_more = "SUBSCRIBE b hoek 300 20 1/3 PERIODS {utc("08:00")} 30 2"
    expect send("ann", two_more) == "ERR too_many_subscriptions"
    expect send("ann", dike) == "OK"
    expect send("ann", dike.replace("dike", "quay")) == "ERR too_many_subscriptions"
    expect send("ann", "UNSUBSCRIBE a") == "OK"
    expect send("ann", two_more) == "OK\nOUTSIDE b storm"
  })
}

test "only a period that's still undecided expires" {
  with_server(() => {
    leave_one_period_undecided()
    next_day = "FORECAST storm 1 2027-01-09T06:00:00Z 10 10 hoek"
    announce_numbered(1, 15, next_day, name => { expect receive("ann") == "OUTSIDE dike {name}" })

    announce("f16", next_day)
    expect receive("ann")
      == in_full("EXPIRED dike storm (1 1 1 2) 06:30/07:00\nOUTSIDE dike f16", last_reading)
  })
}

test "the longest SUBSCRIBE fits in a line, and its periods may end after the year 3000" {
  with_server(() => {
    name = "x".repeat(48)
    latest = "2999-12-31T23:59:59+00:00"
    publish("FORECAST far 1 {latest} 1440 2 {name}")
    expect send(
      "ann",
      "SUBSCRIBE {name} {name} -2000 527040 1000000/1000000 PERIODS {latest} 527040 100",
    )
      == "OK\nPARTIAL {name} far exceeding=0 not_exceeding=0 pending=1 needed=1"
        + " from=2999-12-31T23:59:59Z until=3000-01-01T23:59:59Z"
        + " period=2999-12-31T23:59:59Z/3001-01-01T23:59:59Z"
  })
}

test "while runs race with subscribers, everyone hears the same answer for each period, once" {
  with_server(() => {
    publish(ten_points)
    for at in 0..3 { sign_in("unit-{at}") }
    (_, first_lines) = simulate(
      only: [],
      () => tasks.all(
        () => tasks.map_index(3, at => send("unit-{at}", three_runs[at])),
        () => tasks.map(["ann", "bo"], name => send(name, five_periods)),
      ),
    )

    heard = send("latecomer", five_periods)
    expect heard.lines().map(line => line.cut_text(" exceeding").0) == [
      "OK",
      "VERDICT dike storm YES",
      "VERDICT dike storm YES",
      "VERDICT dike storm NO",
      "PARTIAL dike storm",
    ]
    for at, name in ["ann", "bo"] {
      expect "{first_lines[at]}\n{receive(name)}".trim_end().lines().sorted()
        == heard.lines().sorted()
    }
  })
}

// ## Failed runs

fn fail_the_fourth_run() {
  publish(storm)
  expect send("dike", "SUBSCRIBE dike hoek 300 20 1/3") == "OK"
  expect send("quay", "SUBSCRIBE quay hoek 300 20 50%") == "OK"
  publish("LEVELS storm 1 hoek 310 320 330 290")
  publish("LEVELS storm 2 hoek 290 290 290 290")
  expect receive("dike") == "" and receive("quay") == ""

  publish("FAILED storm 4")
  expect receive("dike") == in_full("VERDICT dike storm YES (1 1 1 1)")
  expect send("quay", "STATUS") == in_full("PENDING quay storm (1 1 1 2)\nOK")
}

test "after a failure, a line that's repeated or refused changes no counts" {
  with_server(() => {
    fail_the_fourth_run()
    expect send("stranger", "FAILED storm 3") == "ERR unknown_command"
    for (line, reply) in [
      ("FAILED storm 4", "OK repeat"),
      (storm, "OK repeat"),
      ("LEVELS storm 4 delfzijl 310 310 310 310", "ERR conflict"),
      ("LEVELS storm 4 hoek 310", "ERR wrong_count"),
      ("LEVELS storm 4 hoke 310 310 310 310", "ERR unknown_station"),
      ("LEVELS storm 4 hoek 310 310 310 -999", "ERR missing_level"),
      ("FAILED storm", "ERR bad_arguments"),
      ("FAILED storm 3 hoek", "ERR bad_arguments"),
      ("FAILED st*rm 3", "ERR bad_name"),
      ("FAILED st*rm 0", "ERR bad_name"),
      ("FAILED storm 0", "ERR bad_run"),
      ("FAILED storm 5", "ERR bad_run"),
      ("FAILED calm 501", "ERR bad_run"),
      ("FAILED calm 3", "ERR unknown_forecast"),
    ] {
      expect send("unit", line) == reply
      expect send("quay", "STATUS") == in_full("PENDING quay storm (1 1 1 2)\nOK")
    }
  })
}

test "a failure decides at once, and keeps its place among the runs until the forecast expires" {
  with_server(() => {
    fail_the_fourth_run()
    expect send("gate", "SUBSCRIBE gate hoek 400 0 10% PERIODS {utc("06:00")} 20 2") == "OK"
    publish("FAILED storm 3")
    expect receive("dike") == ""
    expect receive("quay") == in_full("VERDICT quay storm YES (1 1 0 1)")
    expect receive("gate") == in_full("""
      VERDICT gate storm NO (0 2 0 1) 06:00/06:20
      PARTIAL gate storm (0 2 0 1) 06:20/06:40
      """)

    power_loss()
    start([])
    sign_in("unit")
    expect send("unit", "FAILED storm 3") == "OK repeat"
    expect send("late", "SUBSCRIBE dike hoek 300 20 1/3")
      == in_full("OK\nVERDICT dike storm YES (1 1 1 1)")
    expect send("early", "SUBSCRIBE early hoek 300 20 1/4")
      == in_full("OK\nVERDICT early storm YES (1 0 3 1)")
    expect send("port", "SUBSCRIBE port delfzijl 300 20 100%") == "OK"
    expect send("port", "STATUS") == in_full("PENDING port storm (0 0 2 2)\nOK")

    only_hoek = "FORECAST storm 2 {utc("06:00")} 10 4 hoek"
    announce("f1", only_hoek)
    expect receive("port") == "UNCOVERED port f1"
    publish("FAILED f1 1")
    expect send("unit", "FAILED f1 2") == "ERR last_run"
    expect send("unit", "FAILED f1 1") == "OK repeat"
    publish("LEVELS f1 2 hoek 310 310 310 310")

    announce_numbered(2, 15, only_hoek, name => {
      expect receive("port") == "UNCOVERED port {name}"
    })

    announce("f16", only_hoek)
    expect receive("port") == in_full("EXPIRED port storm (0 0 2 2)\nUNCOVERED port f16")
    for run in [1, 4, 5] { expect send("unit", "FAILED storm {run}") == "ERR expired" }
  })
}

test "a run that fails partway still counts where it was saved, so an all-clear stays true" {
  with_server(() => {
    publish(two_runs)
    publish("LEVELS storm 1 hoek {low}")
    unanimous = "SUBSCRIBE all hoek 300 20 100%"
    all_clear = in_full("OK\nVERDICT all storm NO (0 1 1 2)")
    expect send("ann", unanimous) == all_clear

    publish("FAILED storm 1")
    expect send("unit", "LEVELS storm 1 hoek {low}") == "OK repeat"
    for station in ["hoek", "delfzijl"] {
      expect send("unit", "LEVELS storm 1 {station} {high}") == "ERR conflict"
      publish("LEVELS storm 2 {station} {high}")
    }

    expect send("unit", "FAILED storm 2") == "ERR last_run"
    expect send("bo", unanimous) == all_clear
    expect send("bo", dike) == in_full("OK\nVERDICT dike storm YES (1 1 0 1)")
    expect send("bo", "SUBSCRIBE port delfzijl 300 20 100%")
      == in_full("OK\nVERDICT port storm YES (1 0 0 1)")
  })
}

test "a run can fail in a forecast that an earlier version saved" {
  with_server(files: old_disk, () => {
    publish("LEVELS storm 1 delfzijl {low}")
    publish("FAILED storm 2")
    power_loss()
    start([])
    expect send("ann", dike) == in_full("OK\nVERDICT dike storm NO (0 2 0 1)")
    expect send("bo", dike.replace("hoek", "delfzijl"))
      == in_full("OK\nVERDICT dike storm NO (0 1 0 1)")
  })
}

test "when publishers fail every run at once, one run remains" {
  with_server(() => {
    publish(ten_points)
    for at in 0..3 { sign_in("unit-{at}") }
    replies = simulate(only: [], () => {
      tasks.map_index(3, at => send("unit-{at}", "FAILED storm {at + 1}"))
    })

    expect replies.sorted() == ["ERR last_run", "OK saved", "OK saved"]
    expect send("ann", "{dike}\nSTATUS")
      == in_full("OK\nPENDING dike storm (0 0 1 1)\nOK", last_reading)
  })
}

test "when a run races with its failure, it counts just if it's confirmed, and for everyone" {
  with_server(() => {
    sign_in("monitor")
    publish(two_runs)
    publish("LEVELS storm 1 hoek {low}")
    (reply, _, first_lines) = simulate(
      only: [],
      () => tasks.all(
        () => send("unit", "LEVELS storm 2 hoek {high}"),
        () => { expect send("monitor", "FAILED storm 2") == "OK saved" },
        () => send("ann", dike),
      ),
    )

    expect reply == "OK saved" or reply == "ERR conflict"
    verdict = if reply == "OK saved" { "YES (1 1 0 1)" } else { "NO (0 1 0 1)" }
    heard = in_full("OK\nVERDICT dike storm {verdict}")
    expect "{first_lines}\n{receive("ann")}".trim_end() == heard
    expect send("latecomer", dike) == heard
  })
}

test "whatever fails, nobody waits for a run once FAILED is confirmed, and a retry counts once" {
  with_server(() => {
    fail_the_fourth_run()
    (reply, heard) = simulate(() => (send("unit", "FAILED storm 3"), receive("quay")))

    power_loss()
    start([])
    sign_in("unit")
    retry = send("unit", "FAILED storm 3")
    was_relied_on = reply == "OK saved" or heard.contains("VERDICT")
    expect retry == "OK repeat" or (retry == "OK saved" and not was_relied_on)
    expect send("ann", dike) == in_full("OK\nVERDICT dike storm YES (1 1 0 1)")
    expect send("ann", "SUBSCRIBE port delfzijl 300 20 100%\nSTATUS")
      == in_full("OK\nPENDING port storm (0 0 2 2)\nOK")
  })
}

// ## An unfinished end of the data

const missing_runs = "confirmed runs may be missing"

const two_high_runs: List<Text> = [
  "FORECAST storm 4 2027-01-08T06:00:00Z 10 4 hoek",
  "LEVELS storm 1 hoek 310 320 330 340",
  "LEVELS storm 2 hoek 310 320 330 340",
]

// Kills the broker once it has saved those lines. Returns the path and the bytes of its journal.
fn journal_after_kill() -> (Text, List<u8>) {
  for line in two_high_runs { publish(line) }
  wait(2s)
  scenarios.kill()
  path = "data/state.1"
  (path, scenarios.read_file_bytes(path) else panic("a new store writes to this one"))
}

fn last_hoek(journal: [u8]) -> Int {
  for at in reverse 0..journal.size {
    if journal[at..].starts_with("hoek") { return at }
  }

  panic("the journal has runs at hoek")
}

fn start_warns() -> Bool {
  before = scenarios.checkpoint()
  start(["DATA_THERE=1"])
  sign_in("unit")
  before.was_logged(missing_runs)
}

test "a start that drops a confirmed run warns of it, and the run can be sent again" {
  with_server(() => {
    is_cut = each(true, false)
    (path, journal) = journal_after_kill()
    expect not scenarios.Checkpoint {}.was_logged(missing_runs)
    if is_cut { scenarios.write_file(path, journal[..last_hoek(journal)]) }

    expect start_warns() == is_cut
    expect two_high_runs.map(line => send("unit", line))
      == ["OK repeat", "OK repeat", if is_cut { "OK saved" } else { "OK repeat" }]
    expect send("ann", dike) == in_full("OK\nVERDICT dike storm YES (2 0 2 2)")
  })
}

type Aftermath = nothing | zeros | zeros_then_junk | full_disk

test "wherever the last run is cut off, a start warns, even on a full disk" {
  set_time_limit(120s)
  with_server(() => {
    (path, journal) = journal_after_kill()
    var kept = copy journal[..last_hoek(journal) + each(-25, -10, 0, 10, 20)]
    aftermath = each(Aftermath.all)
    if aftermath is :zeros | :zeros_then_junk { kept.grow_to(journal.size, 0) }
    if aftermath is :zeros_then_junk { kept.extend("junk\n") }
    scenarios.write_file(path, kept)
    if aftermath is :full_disk { set_disk_fault(:full) }
    expect start_warns()
  })
}

test "whatever fails while a start drops a run, there's a warning before anyone is served" {
  set_time_limit(120s)
  with_server(() => {
    (path, journal) = journal_after_kill()
    scenarios.write_file(path, journal[..last_hoek(journal)])
    before = scenarios.checkpoint()
    simulate(() => start(["DATA_THERE=1"]))

    power_loss()
    _ = start_warns()

    // A power failure can undo the cut itself, and then nothing was dropped.
    expect before.was_logged(missing_runs) or send("unit", two_high_runs[2]) == "OK repeat"
  })
}

// ## Against the model

// The model's subscribers take turns between these connections.
const shared_connections: List<Text> = ["ann", "bo"]

type EventCount = Int where 0 <= it <= 60

// The model counts its seconds from 06:00.
fn model_time(seconds: Int) -> Text {
  since_midnight = 6 * 3600 + seconds
  parts = [since_midnight / 3600, since_midnight / 60 % 60, since_midnight % 60]
  "2027-01-08T{parts.map(it => it.zero_pad(2)).join(":")}Z"
}

fn line_for(slow: Model, subscriber: Int, report: Report) -> Text {
  about = "s{subscriber} f{report.forecast}"
  head: Text = match report.kind {
    :yes => "VERDICT {about} YES"
    :no => "VERDICT {about} NO"
    :partial => "PARTIAL {about}"
    :uncovered => "UNCOVERED {about}"
    :outside => "OUTSIDE {about}"
    :expired => "EXPIRED {about}"
    :pending => "PENDING {about}"
  }

  runs = report.counts else return head
  shape = slow.forecasts[report.forecast]
  ending = report.tide.map(it => " period={model_time(it.start)}/{model_time(it.end)}") else ""
  "{head} exceeding={runs.exceeding} not_exceeding={runs.not_exceeding} pending={runs.pending}"
    + " needed={runs.needed} from={model_time(shape.start)}"
    + " until={model_time(shape.time_of(shape.points - 1))}{ending}"
}

// Has each of a connection's subscribers look, and returns what the model tells them.
fn model_lines(edit slow: Model, connection: Int) -> List<Text> {
  var lines = List<Text>()
  for subscriber in connection..slow.subscribers.size by 2 {
    for report in slow.look(subscriber) { lines.push(line_for(slow, subscriber, report)) }
  }

  lines
}

// Takes a step in both. Every answer that it makes due has to arrive without being asked for.
fn take_step(edit slow: Model, step: Step) {
  var heard: List<Text> = ["", ""], replies: List<List<Text>> = [[], []]
  match step {
    :announce(shape) => {
      publish(
        "FORECAST f{slow.forecasts.size} {shape.runs} {model_time(shape.start)}"
          + " {shape.step} {shape.points} {shape.stations.join(" ")}"
      )
      slow.announce(shape)
    }
    :deliver(sent) => expect send("unit", sent.line()) == slow.deliver(sent)
    :fail_run(sent) => expect send("unit", sent.line()) == slow.fail_run(sent)
    :subscribe(ask) => {
      number = slow.subscribers.size
      ending =
        ask.tides.map(it => " PERIODS {model_time(it.start)} {it.minutes} {it.count}") else ""
      line = "SUBSCRIBE s{number} {ask.station} {ask.height} {ask.minutes} {ask.fifths}/5{ending}"
      heard[number % 2] = send(shared_connections[number % 2], line)
      replies[number % 2] = ["OK"]
      slow.subscribe(ask)
    }
    :look(number) => {
      heard[number % 2] = send(shared_connections[number % 2], "STATUS")
      replies[number % 2] = model_lines(edit slow, number % 2) + ["OK"]
    }
  }

  for at, name in shared_connections.first_items(slow.subscribers.size) {
    answers = model_lines(edit slow, at).filter(line => not line.starts_with("PENDING"))
    expect "{heard[at]}\n{receive(name)}".trim() == (replies[at] + answers).join("\n")
  }
}

test "after each step of a story, every client has heard just what the model says" (
  seed: u64,
  events: EventCount,
) {
  set_time_limit(120s)
  with_server(() => {
    var slow = Model()
    for step in model.story(seed, events) { take_step(edit slow, step) }
  })
}

// ## Races and failures

test "while runs race with each other and with subscribers, everyone hears one and the same verdict" {
  with_server(() => {
    publish(storm)
    for run in 1..=4 { sign_in("unit-{run}") }
    (_, first_lines) = simulate(
      only: [],
      () => tasks.all(
        () => tasks.map([1, 2, 3, 4], run => {
          send("unit-{run}", "LEVELS storm {run} hoek {if run <= 2 { high } else { low }}")
        }),
        () => tasks.map(["ann", "bo"], name => send(name, dike)),
      ),
    )

    heard = send("latecomer", dike)
    expect [0, 1, 2].any(
      lows => heard == in_full("OK\nVERDICT dike storm YES (2 {lows} {2 - lows} 2)")
    )
    for at, name in ["ann", "bo"] {
      expect "{first_lines[at]}\n{receive(name)}".trim_end() == heard
    }
  })
}

test "a deciding run that races with its forecast's expiry gives a verdict if it's confirmed" {
  set_time_limit(120s)
  with_server(() => {
    sign_in("scheduler")
    expect send("ann", dike) == "OK"
    announce_numbered(0, 15)
    publish("LEVELS f0 1 hoek {high}")
    (reply, _) = simulate(
      only: [],
      () => tasks.all(
        () => send("unit", "LEVELS f0 2 hoek {high}"),
        () => send("scheduler", storm),
      ),
    )

    if reply == "OK saved" {
      expect receive("ann") == in_full("VERDICT dike f0 YES (2 0 2 2)")
    } else {
      expect reply == "ERR expired" and receive("ann") == in_full("EXPIRED dike f0 (1 0 3 2)")
    }
  })
}

// This runs many times, with a crash, a power loss or a bad disk at each step in turn.
test "whatever fails, a run that was confirmed or counted is kept, and a retry counts once" {
  with_server(() => {
    publish(storm)
    publish("LEVELS storm 1 hoek {high}")
    expect send("ann", dike) == "OK"
    deciding = "LEVELS storm 2 hoek {high}"
    verdict = in_full("VERDICT dike storm YES (2 0 2 2)")
    (reply, heard) = simulate(() => (send("unit", deciding), receive("ann")))

    power_loss()
    start([])
    sign_in("unit")
    retry = send("unit", deciding)
    was_relied_on = reply == "OK saved" or heard.contains("VERDICT")
    expect retry == "OK repeat" or (retry == "OK saved" and not was_relied_on)

    close("ann")
    expect send("ann", dike) == "OK\n{verdict}"
  })
}

test "whatever fails while a forecast expires, the live ones keep their runs" {
  set_time_limit(120s)
  with_server(() => {
    // The announcement that makes f4 expire also removes the run of f0.
    announce_numbered(0, 3)
    publish("LEVELS f0 1 hoek {high}")
    announce_numbered(4, 19)
    for name in ["f4", "f5"] { publish("LEVELS {name} 1 hoek {high}") }
    reply = simulate(() => send("unit", storm))

    power_loss()
    start([])
    sign_in("unit")
    oldest = send("unit", "LEVELS f4 1 hoek {high}")
    retry = send("unit", storm)
    expect (oldest == "ERR expired" and retry == "OK repeat")
      or (oldest == "OK repeat" and retry == "OK saved" and reply != "OK saved")

    publish("LEVELS f5 2 hoek {high}")
    expect send("ann", dike) == in_full("OK\nVERDICT dike f5 YES (2 0 2 2)")
  })
}

test "a run that was confirmed as a repeat is kept, even if its first sender is still waiting" {
  with_server(() => {
    sign_in("retry")
    publish(storm)
    line = "LEVELS storm 1 hoek {high}"
    set_disk_fault(:slow(2s))
    expect write_bytes("unit", "{line}\n", 100ms).bytes() == ""
    expect send("retry", line) == "OK repeat"

    power_loss()
    set_disk_fault(:ok)
    start([])
    sign_in("unit")
    expect send("unit", line) == "OK repeat"
  })
}

test "no verdict rests on a run that couldn't be saved" {
  with_server(() => {
    publish(storm)
    publish("LEVELS storm 1 hoek {high}")
    expect send("ann", dike) == "OK"
    set_disk_fault(:full)
    expect send("unit", "LEVELS storm 2 hoek {high}") == "ERR try_again"
    expect send("ann", "STATUS") == in_full("PENDING dike storm (1 0 3 2)\nOK")
  })
}

test "a subscriber who doesn't read holds up nobody, and misses nothing" {
  with_server(() => {
    subscriptions = List.filled_by(100, i => dike.replace("dike", "d{i}")).join("\n")
    expect send("slow", subscriptions).count("OK") == 100
    expect send("ann", dike) == "OK"

    // The slow one's verdicts come to 150 KB, which is more than its connection can hold.
    announce_numbered(0, 11, after_each: name => {
      for run in 1..=2 { publish("LEVELS {name} {run} hoek {high}") }
      expect receive("ann") == in_full("VERDICT dike {name} YES (2 0 2 2)")
    })

    lines = receive("slow").lines().map(line => copy line)
    expect lines.size == 1_200 and Set.of(lines).size == 1_200
    expect lines.all(line => line.ends_with(in_full(" YES (2 0 2 2)")))
  })
}

test "an address that floods the broker is slowed down, but still gets its verdicts" {
  with_server(() => {
    expect send("ann", dike) == "OK"
    flood = send("ann", "STATUS\n".repeat(5_200).trim_end())
    expect flood.starts_with("OK\n".repeat(4_999)) and flood.ends_with("ERR slow_down")

    publish(storm)
    for run in 1..=2 { publish("LEVELS storm {run} hoek {high}") }
    expect receive("ann") == in_full("VERDICT dike storm YES (2 0 2 2)")
    expect send("ann", "STATUS") == "OK"
  })
}

test "malformed commands don't use up an address's 5,000" {
  with_server(() => {
    expect send("ann", "STATUS now\n".repeat(5_200) + "STATUS").ends_with("bad_arguments\nOK")
  })
}

test "a flood of commands that take no work to answer is paced, and each gets its reply" {
  set_time_limit(120s)
  with_server(() => {
    // Reading a command and writing its reply take about 50 µs on the built broker. So 40,000 use
    // up the burst, and the next 10,000 are a tenth of five seconds.
    began = Clock.monotonic()
    batch = "STATUS now\n".repeat(10_000)
    for _ in 0..5 {
      expect send("ann", batch.trim_end()).count("ERR bad_arguments") == 10_000
    }

    expect 4.9s < Clock.monotonic() - began < 5.5s
  })
}

test "connections that overwork the broker together are paced, and each gets every verdict" {
  set_time_limit(120s)
  with_server(() => {
    names: List<Text> = ["ann", "bo"]
    subscriptions = List.filled_by(100, i => dike.replace("dike", "d{i}")).join("\n")
    for name in names { expect send(name, subscriptions).count("OK") == 100 }
    announce_numbered(0, 15)

    // These come to over 2.5 s of work, and what's beyond the first 2 s takes ten times as long.
    began = Clock.monotonic()
    replies = tasks.map(names, name => send(name, "STATUS now\n".repeat(1_500).trim_end()))
    expect replies.all(reply => reply == "ERR bad_arguments\n".repeat(1_500).trim_end())
    expect 5s < Clock.monotonic() - began < 6s

    for run in 1..=2 { publish("LEVELS f7 {run} hoek {high}") }
    verdicts = List.filled_by(100, i => in_full("VERDICT d{i} f7 YES (2 0 2 2)")).join("\n")
    for name in names { expect receive(name) == verdicts }
  })
}

test "clients are told of a shutdown" {
  with_server(() => {
    expect send("ann", dike) == "OK"
    send_sigterm()
    expect receive("ann") == "BYE shutdown" and receive("unit") == "BYE shutdown"
  })
}

test "a client that never subscribes, or stops partway through a line, loses its place" {
  with_server(() => {
    expect receive("silent") == ""
    expect send("stalled", dike) == "OK"
    _ = write_bytes("stalled", "STA", 1s)
    wait(70s)
    expect receive("silent") == "BYE idle" and receive("stalled") == "BYE idle"
    expect send("wordy", "x".repeat(300)) == "BYE line_too_long"
  })
}
