// What a subscription with PERIODS hears.
import tasks
import server/scenarios { send_sigterm, start }
import ./helpers {
  announce, announce_numbered, in_full, last_reading, publish, receive, send, sign_in, ten_points,
  utc, with_server,
}

with scenarios

const five_periods = "SUBSCRIBE dike hoek 300 20 2/3 PERIODS 2027-01-08T06:00:00Z 30 5"

const three_runs: List<Text> = [
  "LEVELS storm 1 hoek 290 290 310 310 310 290 290 290 290 290",
  "LEVELS storm 2 hoek 310 310 310 300 310 310 290 290 290 290",
  "LEVELS storm 3 hoek 290 310 310 310 290 290 290 310 310 310",
]

fn leave_one_period_undecided() {
  publish(ten_points)
  expect send("ann", five_periods) == "OK"
  expect send("ann", "STATUS") == in_full(
    """
      PENDING dike storm (0 0 3 2) 06:00/06:30
      PENDING dike storm (0 0 3 2) 06:30/07:00
      PENDING dike storm (0 0 3 2) 07:00/07:30
      PENDING dike storm (0 0 3 2) 07:30/08:00
      OK
      """,
    last_reading,
  )

  publish(three_runs[0])
  expect receive("ann") == ""
  publish(three_runs[1])
  expect receive("ann") == in_full(
    """
      VERDICT dike storm YES (2 0 1 2) 06:00/06:30
      VERDICT dike storm NO (0 2 1 2) 07:00/07:30
      PARTIAL dike storm (0 2 1 2) 07:30/08:00
      """,
    last_reading,
  )

  expect send("ann", "STATUS")
    == in_full("PENDING dike storm (1 1 1 2) 06:30/07:00\nOK", last_reading)
}

test "each period is decided by itself, and has the same answer after a restart" {
  with_server(() => {
    leave_one_period_undecided()
    publish(three_runs[2])
    expect receive("ann") == in_full("VERDICT dike storm YES (2 1 0 2) 06:30/07:00", last_reading)

    send_sigterm()
    start([])
    expect send("bo", five_periods) == in_full(
      """
        OK
        VERDICT dike storm YES (2 0 1 2) 06:00/06:30
        VERDICT dike storm YES (2 1 0 2) 06:30/07:00
        VERDICT dike storm NO (0 2 1 2) 07:00/07:30
        PARTIAL dike storm (0 2 1 2) 07:30/08:00
        """,
      last_reading,
    )
  })
}

test "periods may lie anywhere, in a forecast or outside it" {
  with_server(() => {
    publish(ten_points)
    for line in three_runs { publish(line) }
    expect send("ann", "SUBSCRIBE edge hoek 300 20 1/3 PERIODS {utc("06:41")} 29 2") == in_full(
      """
        OK
        VERDICT edge storm NO (0 3 0 1) 06:41/07:10
        VERDICT edge storm YES (1 2 0 1) 07:10/07:39
        """,
      last_reading,
    )

    expect send("ann", "SUBSCRIBE gap hoek 300 20 1/3 PERIODS 2027-01-08T07:21:00+01:00 5 1")
      == in_full("OK\nVERDICT gap storm YES (1 0 2 1) 06:21/06:26", last_reading)
    expect send("ann", "SUBSCRIBE long hoek 300 100 1/3 PERIODS {utc("05:30")} 60 2") == in_full(
      """
        OK
        PARTIAL long storm (0 0 3 1) 05:30/06:30
        VERDICT long storm NO (0 0 3 1) 06:30/07:30
        """,
      last_reading,
    )

    expect send("ann", "SUBSCRIBE past hoek 300 20 1/3 PERIODS {utc("05:00")} 60 1")
      == "OK\nOUTSIDE past storm"
    expect send("ann", "SUBSCRIBE typo huek 300 20 1/3 PERIODS {utc("05:00")} 60 1")
      == "OK\nUNCOVERED typo storm"
    expect send("ann", "SUBSCRIBE plain hoek 300 20 2/3")
      == in_full("OK\nVERDICT plain storm YES (2 0 1 2)", last_reading)
  })
}

test "only a period that's still undecided expires" {
  with_server(() => {
    leave_one_period_undecided()
    next_day = "FORECAST storm 1 2027-01-09T06:00:00Z 10 10 hoek"
    announce_numbered(1, 15, next_day, name => { expect receive("ann") == "OUTSIDE dike {name}" })

    announce("f16", next_day)
    expect receive("ann")
      == in_full("EXPIRED dike storm (1 1 1 2) 06:30/07:00\nOUTSIDE dike f16", last_reading)
  })
}

test "the longest SUBSCRIBE fits in a line, and its periods may end after the year 3000" {
  with_server(() => {
    name = "x".repeat(48)
    latest = "2999-12-31T23:59:59+00:00"
    publish("FORECAST far 1 {latest} 1440 2 {name}")
    expect send(
      "ann",
      "SUBSCRIBE {name} {name} -2000 527040 1000000/1000000 PERIODS {latest} 527040 100",
    )
      == "OK\nPARTIAL {name} far exceeding=0 not_exceeding=0 pending=1 needed=1"
        + " from=2999-12-31T23:59:59Z until=3000-01-01T23:59:59Z"
        + " period=2999-12-31T23:59:59Z/3001-01-01T23:59:59Z"
  })
}

test "while runs race with subscribers, everyone hears the same answer for each period, once" {
  with_server(() => {
    publish(ten_points)
    for at in 0..3 { sign_in("unit-{at}") }
    (_, first_lines) = simulate(
      only: [],
      () => tasks.all(
        () => tasks.map_index(3, at => send("unit-{at}", three_runs[at])),
        () => tasks.map(["ann", "bo"], name => send(name, five_periods)),
      ),
    )

    heard = send("latecomer", five_periods)
    expect heard.lines().map(line => line.cut_text(" exceeding").0) == [
      "OK",
      "VERDICT dike storm YES",
      "VERDICT dike storm YES",
      "VERDICT dike storm NO",
      "PARTIAL dike storm",
    ]
    for at, name in ["ann", "bo"] {
      expect "{first_lines[at]}\n{receive(name)}".trim_end().lines().sorted()
        == heard.lines().sorted()
    }
  })
}
