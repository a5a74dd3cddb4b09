// These tests run the real main on a simulated network, disk and clock.
import server/scenarios { connect_to, power_loss, set_disk_fault, start, write_bytes }

with scenarios

const token = "0123456789abcdef0123456789abcdef"

// It has four runs of four readings each.
const storm = "FORECAST storm 4 2027-01-08T06:00:00Z 10 4 hoek delfzijl"

fn with_server(scenario: fn()) {
  scenarios.run(
    main,
    settings: ["--publishers", "127.0.0.1:8090", "PUBLISHER_TOKENS=unit:{token}"],
    () => {
      sign_in("unit")
      scenario()
    },
  )
}

// Sends a line on the named connection, which stays open. Returns what comes back, if anything.
fn send(connection: Str, line: Str) -> Text {
  write_bytes(connection, "{line}\n", 10s).bytes().utf8_lossy().trim_end()
}

// Opens a publisher's connection, in place of any that has this name.
fn sign_in(connection: Str) {
  connect_to(connection, 8090)
  expect send(connection, "AUTH {token}") == "OK"
}

test "nothing is published without a token" {
  with_server(() => {
    first_line = each(storm, "AUTH", "AUTH wrong", "AUTH {token}0", "AUTH unit")
    connect_to("stranger", 8090)
    reply = write_bytes("stranger", "{first_line}\n{storm}\n", 1s)
    expect reply.bytes() == "ERR unauthorized\n"
    expect reply.is_closed()
    expect send("unit", storm) == "OK saved"
  })
}

test "a forecast can be announced again, but not changed, even after a power failure" {
  with_server(() => {
    expect send("unit", storm) == "OK saved"
    power_loss()
    start([])
    sign_in("unit")
    expect send("unit", storm) == "OK repeat"
    expect send("unit", storm.replace("storm 4", "storm 5")) == "ERR conflict"
  })
}

test "a publisher is told when the disk is full" {
  with_server(() => {
    set_disk_fault(:full)
    expect send("unit", storm) == "ERR try_again"
    set_disk_fault(:ok)
    expect send("unit", storm) == "OK saved"
  })
}

test "a line that isn't a command closes a publisher's connection" {
  with_server(() => {
    reply = write_bytes("unit", "FORECAST\nHELLO\n{storm}\n", 1s)
    expect reply.bytes() == "ERR bad_arguments\nERR unknown_command\n"
    expect reply.is_closed()
  })
}
