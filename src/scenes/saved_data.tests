// What the data folder keeps, whatever happens to the broker or its disk.
import server/scenarios { close, power_loss, set_disk_fault, start, wait, write_bytes }
import ./helpers {
  announce_numbered, dike, high, in_full, low, publish, receive, rising, send, storm_at_hoek,
  sign_in, storm, with_server,
}

with scenarios

// ## Crashes and bad disks

test "a forecast can be announced again, but not changed, even after a power failure" {
  with_server(() => {
    expect send("unit", storm) == "OK saved"
    power_loss()
    start([])
    sign_in("unit")
    expect send("unit", storm) == "OK repeat"
    expect send("unit", storm.replace("storm 4", "storm 5")) == "ERR conflict"
  })
}

test "a forecast whose runs have been removed still has its name, even after a kill" {
  with_server(() => {
    first_run = "LEVELS storm 1 hoek {rising}"
    publish(storm_at_hoek)
    publish(first_run)
    announce_numbered(1, 20, like: storm_at_hoek)
    expect scenarios.stored_rows("series").is_empty()

    scenarios.kill()
    start([])
    sign_in("unit")
    expect send("unit", storm_at_hoek) == "ERR expired"
    expect send("unit", first_run) == "ERR expired"
    expect send("unit", storm_at_hoek.replace("storm 4", "storm 5")) == "ERR conflict"
  })
}

test "a publisher is told when the disk is full" {
  with_server(() => {
    set_disk_fault(:full)
    expect send("unit", storm) == "ERR try_again"
    set_disk_fault(:ok)
    expect send("unit", storm) == "OK saved"
  })
}

test "no verdict rests on a run that couldn't be saved" {
  with_server(() => {
    publish(storm)
    publish("LEVELS storm 1 hoek {high}")
    expect send("ann", dike) == "OK"
    set_disk_fault(:full)
    expect send("unit", "LEVELS storm 2 hoek {high}") == "ERR try_again"
    expect send("ann", "STATUS") == in_full("PENDING dike storm (1 0 3 2)\nOK")
  })
}

test "a run that was confirmed as a repeat is kept, even if its first sender is still waiting" {
  with_server(() => {
    sign_in("retry")
    publish(storm)
    line = "LEVELS storm 1 hoek {high}"
    set_disk_fault(:slow(2s))
    expect write_bytes("unit", "{line}\n", 100ms).bytes() == ""
    expect send("retry", line) == "OK repeat"

    power_loss()
    set_disk_fault(:ok)
    start([])
    sign_in("unit")
    expect send("unit", line) == "OK repeat"
  })
}

// This runs many times, with a crash, a power loss or a bad disk at each step in turn.
test "whatever fails, a run that was confirmed or counted is kept, and a retry counts once" {
  with_server(() => {
    publish(storm)
    publish("LEVELS storm 1 hoek {high}")
    expect send("ann", dike) == "OK"
    deciding = "LEVELS storm 2 hoek {high}"
    verdict = in_full("VERDICT dike storm YES (2 0 2 2)")
    (reply, heard) = simulate(() => (send("unit", deciding), receive("ann")))

    power_loss()
    start([])
    sign_in("unit")
    retry = send("unit", deciding)
    was_relied_on = reply == "OK saved" or heard.contains("VERDICT")
    expect retry == "OK repeat" or (retry == "OK saved" and not was_relied_on)

    close("ann")
    expect send("ann", dike) == "OK\n{verdict}"
  })
}

test "whatever fails while a forecast expires, the live ones keep their runs" {
  set_time_limit(120s)
  with_server(() => {
    // The announcement that makes f4 expire also removes the run of f0.
    announce_numbered(0, 3)
    publish("LEVELS f0 1 hoek {high}")
    announce_numbered(4, 19)
    for name in ["f4", "f5"] { publish("LEVELS {name} 1 hoek {high}") }
    reply = simulate(() => send("unit", storm))

    power_loss()
    start([])
    sign_in("unit")
    oldest = send("unit", "LEVELS f4 1 hoek {high}")
    retry = send("unit", storm)
    expect (oldest == "ERR expired" and retry == "OK repeat")
      or (oldest == "OK repeat" and retry == "OK saved" and reply != "OK saved")

    publish("LEVELS f5 2 hoek {high}")
    expect send("ann", dike) == in_full("OK\nVERDICT dike f5 YES (2 0 2 2)")
  })
}

// ## An unfinished end of the data

const missing_runs = "confirmed runs may be missing"

const two_high_runs: List<Text> = [
  storm_at_hoek,
  "LEVELS storm 1 hoek {rising}",
  "LEVELS storm 2 hoek {rising}",
]

// Kills the broker once it has saved those lines. Returns the path and the bytes of its journal.
fn journal_after_kill() -> (Text, List<u8>) {
  for line in two_high_runs { publish(line) }
  wait(2s)
  scenarios.kill()
  path = "data/state.1"
  (path, scenarios.read_file_bytes(path) else panic("a new store writes to this one"))
}

fn last_hoek(journal: [u8]) -> Int {
  for at in reverse 0..journal.size {
    if journal[at..].starts_with("hoek") { return at }
  }

  panic("the journal has runs at hoek")
}

fn start_warns() -> Bool {
  before = scenarios.checkpoint()
  start(["DATA_THERE=1"])
  sign_in("unit")
  before.was_logged(missing_runs)
}

test "a start that drops a confirmed run warns of it, and the run can be sent again" {
  with_server(() => {
    is_cut = each(true, false)
    (path, journal) = journal_after_kill()
    expect not scenarios.Checkpoint {}.was_logged(missing_runs)
    if is_cut { scenarios.write_file(path, journal[..last_hoek(journal)]) }

    expect start_warns() == is_cut
    expect two_high_runs.map(line => send("unit", line))
      == ["OK repeat", "OK repeat", if is_cut { "OK saved" } else { "OK repeat" }]
    expect send("ann", dike) == in_full("OK\nVERDICT dike storm YES (2 0 2 2)")
  })
}

type Aftermath = nothing | zeros | zeros_then_junk | full_disk

test "wherever the last run is cut off, a start warns, even on a full disk" {
  set_time_limit(120s)
  with_server(() => {
    (path, journal) = journal_after_kill()
    var kept = copy journal[..last_hoek(journal) + each(-25, -10, 0, 10, 20)]
    aftermath = each(Aftermath.all)
    if aftermath is :zeros | :zeros_then_junk { kept.grow_to(journal.size, 0) }
    if aftermath is :zeros_then_junk { kept.extend("junk\n") }
    scenarios.write_file(path, kept)
    if aftermath is :full_disk { set_disk_fault(:full) }
    expect start_warns()
  })
}

test "whatever fails while a start drops a run, there's a warning before anyone is served" {
  set_time_limit(120s)
  with_server(() => {
    (path, journal) = journal_after_kill()
    scenarios.write_file(path, journal[..last_hoek(journal)])
    before = scenarios.checkpoint()
    simulate(() => start(["DATA_THERE=1"]))

    power_loss()
    _ = start_warns()

    // A power failure can undo the cut itself, and then nothing was dropped.
    expect before.was_logged(missing_runs) or send("unit", two_high_runs[2]) == "OK repeat"
  })
}

// ## An earlier version's folder

// A version that took -999 for low water saved `two_runs` here, and then `old_runs`. The zeros that
// padded state.1 have been cut off.
const old_disk = embed "old-disk/"

const old_runs: List<Text> = [
  "LEVELS storm 1 hoek 310 -999 330 320",
  "LEVELS storm 2 hoek 310 320 -999 -999",
]

test "a run that an earlier version saved with -999 stays, and counts as it did" {
  with_server(files: old_disk, () => {
    heard = in_full("OK\nVERDICT dike storm NO (0 2 0 1)")
    expect send("ann", dike) == heard
    for line in old_runs { expect send("unit", line) == "ERR missing_level" }
    expect send("unit", "LEVELS storm 1 hoek 310 325 330 320") == "ERR conflict"
    publish("LEVELS storm 1 delfzijl {high}")

    power_loss()
    start([])
    expect send("bo", dike) == heard

    // Such runs don't stop the announcement that clears them.
    sign_in("unit")
    announce_numbered(0, 19)
    expect scenarios.stored_rows("series").is_empty()
  })
}

test "a run can fail in a forecast that an earlier version saved" {
  with_server(files: old_disk, () => {
    publish("LEVELS storm 1 delfzijl {low}")
    publish("FAILED storm 2")
    power_loss()
    start([])
    expect send("ann", dike) == in_full("OK\nVERDICT dike storm NO (0 2 0 1)")
    expect send("bo", dike.replace("hoek", "delfzijl"))
      == in_full("OK\nVERDICT dike storm NO (0 1 0 1)")
  })
}
