// What this folder's tests share. Each is a scene, which runs the real main on a simulated network,
// disk and clock.
import server/scenarios { connect_to, write_bytes }
import ../main

pub const token = "0123456789abcdef0123456789abcdef"

// It has four runs of four readings each.
pub const storm = "FORECAST storm 4 2027-01-08T06:00:00Z 10 4 hoek delfzijl"
pub const high = "290 310 320 305"  // It's above 300 for 20 minutes.
pub const low = "310 320 300 330"
pub const dike = "SUBSCRIBE dike hoek 300 20 50%"

// It's like `storm`, but only has one station. Two runs at these levels decide `dike`.
pub const storm_at_hoek = "FORECAST storm 4 2027-01-08T06:00:00Z 10 4 hoek"
pub const rising = "310 320 330 340"

// It has two runs in place of four.
pub const two_runs = "FORECAST storm 2 2027-01-08T06:00:00Z 10 4 hoek delfzijl"

// It has three runs of ten readings each.
pub const ten_points = "FORECAST storm 3 2027-01-08T06:00:00Z 10 10 hoek"
pub const last_reading = "07:30"

pub fn utc(time: Str) -> Text { "2027-01-08T{time}:00Z" }

// Writes out expected lines, about a forecast whose readings are from 06:00 to `until`. An ending
// such as "(2 0 1 2)" stands for the runs that are exceeding, not exceeding, pending and needed. A
// period may follow it, as in "(2 0 1 2) 06:00/06:30".
pub fn in_full(lines: Str, until: Str = "06:30") -> Text {
  lines.lines()
    .map(line => {
      (head, ending) = line.cut('(')
      words = (ending else return copy line).words().map(word => word.trim_suffix(")"))
      plain = "{head}exceeding={words[0]} not_exceeding={words[1]} pending={words[2]}"
        + " needed={words[3]} from={utc("06:00")} until={utc(until)}"
      times = words.get(4) else return plain
      "{plain} period={times.split('/').map(time => utc(time)).join("/")}"
    })
    .join("\n")
}

expect in_full("VERDICT dike storm YES (2 1 0 2) 06:30/07:00", until: "07:30")
  == "VERDICT dike storm YES exceeding=2 not_exceeding=1 pending=0 needed=2"
    + " from=2027-01-08T06:00:00Z until=2027-01-08T07:30:00Z"
    + " period=2027-01-08T06:30:00Z/2027-01-08T07:00:00Z"

// Starts the broker, and signs in a publisher's connection named "unit".
pub fn with_server(files: [(Str, [u8])] = [], scenario: fn()) {
  scenarios.run(
    main.main,
    settings: [
      "--publishers",
      "127.0.0.1:9000",
      "--subscribers",
      "127.0.0.1:8090",
      "PUBLISHER_TOKENS=unit:{token}",
    ],
    files: files,
    () => {
      sign_in("unit")
      scenario()
    },
  )
}

// Opens a publisher's connection, in place of any that has this name.
pub fn sign_in(connection: Str) {
  connect_to(connection, 9000)
  expect send(connection, "AUTH {token}") == "OK"
}

// Sends a line on the named connection, which stays open. Returns what comes back, if anything.
pub fn send(connection: Str, line: Str) -> Text {
  write_bytes(connection, "{line}\n", 10s).bytes().utf8_lossy().trim_end()
}

pub fn receive(connection: Str) -> Text {
  write_bytes(connection, "", 1s).bytes().utf8_lossy().trim_end()
}

pub fn publish(line: Str) { expect send("unit", line) == "OK saved" }

// Announces a forecast that's `like` one named storm, but has this name.
pub fn announce(name: Str, like: Str = storm) { publish(like.replace("storm", name)) }

// Announces f1, f2 and so on, if `first` is 1. `after_each` is given each name in turn.
pub fn announce_numbered(
  first: Int,
  last: Int,
  like: Str = storm,
  after_each: fn(Str) = do_nothing,
) {
  for number in first..=last {
    announce("f{number}", like)
    after_each("f{number}")
  }
}

pub fn do_nothing(_name: Str) {}
