# Storm Surge Odds Feed
This broker tells harbor and dike managers, as early as it can, whether a storm surge is likely enough
to matter to them.

A forecasting unit calculates each surge many times, with slightly different weather. Each calculation
is called a *run*, and the unit publishes its water levels over TCP as soon as it finishes. A manager
subscribes with a station, a height, a duration and the fraction of runs that must stay above that
height for that long. They hear YES or NO as soon as the unfinished runs can't change the answer.

**A NO isn't a promise of low water.** Read [What a NO leaves out](#what-a-no-leaves-out) before you
rely on one.

## An example
Run these steps in one bash session, from the top of this project. You need `stet` and `python3`.

First build the broker, and start it with a new token and a scratch folder for its data. It logs a few
notes, and prints a line for each of its two ports once it's listening.

```bash
stet build
TOKEN=$(python3 -c 'import secrets; print(secrets.token_hex(16))')
FOLDER=$(mktemp -d)
PUBLISHER_TOKENS=unit:$TOKEN tmp/main --data "$FOLDER" \
  --subscribers 127.0.0.1:7000 --publishers 127.0.0.1:7001 &
BROKER=$!
sleep 2
```

As a dike manager, ask whether half of the runs keep Hoek van Holland above 300 cm for 20 minutes.

```bash
exec 4<>/dev/tcp/127.0.0.1/7000
echo "SUBSCRIBE dike hoek 300 20 50%" >&4
head -1 <&4
```
```text
OK
```

As the forecasting unit, sign in and announce a forecast of four runs, each with four readings that are
ten minutes apart. Then publish two of the runs.

```bash
exec 3<>/dev/tcp/127.0.0.1/7001
echo "AUTH $TOKEN" >&3
echo "FORECAST storm 4 2027-01-08T06:00:00Z 10 4 hoek delfzijl" >&3
echo "LEVELS storm 3 hoek 290 310 320 305" >&3
echo "LEVELS storm 1 hoek 301 330 340 310" >&3
head -4 <&3
```
```text
OK
OK saved
OK saved
OK saved
```

Both runs stay above the height for long enough. That's already half of the four, so the manager hears
YES without waiting for the other two.

```bash
head -1 <&4
```
```text
VERDICT dike storm YES exceeding=2 not_exceeding=0 pending=2 needed=2 from=2027-01-08T06:00:00Z until=2027-01-08T06:30:00Z
```

That verdict is about the whole forecast. To get one for each tide, add `PERIODS`, with a low water as
their start, 745 minutes as their length, and how many you want. This next forecast has one run, with a
reading every three hours.

```bash
echo "FORECAST tides 1 2027-01-09T00:00:00Z 180 10 hoek" >&3
echo "LEVELS tides 1 hoek 0 120 240 130 60 220 340 310 90 110" >&3
head -2 <&3
exec 5<>/dev/tcp/127.0.0.1/7000
echo "SUBSCRIBE gate hoek 300 60 50% PERIODS 2027-01-09T00:00:00Z 745 20" >&5
head -5 <&5
```
```text
OK saved
OK saved
OK
OUTSIDE gate storm
VERDICT gate tides NO exceeding=0 not_exceeding=1 pending=0 needed=1 from=2027-01-09T00:00:00Z until=2027-01-10T03:00:00Z period=2027-01-09T00:00:00Z/2027-01-09T12:25:00Z
VERDICT gate tides YES exceeding=1 not_exceeding=0 pending=0 needed=1 from=2027-01-09T00:00:00Z until=2027-01-10T03:00:00Z period=2027-01-09T12:25:00Z/2027-01-10T00:50:00Z
PARTIAL gate tides exceeding=0 not_exceeding=1 pending=0 needed=1 from=2027-01-09T00:00:00Z until=2027-01-10T03:00:00Z period=2027-01-10T00:50:00Z/2027-01-10T13:15:00Z
```

The surge comes with the second tide. The forecast ends during the third, so that gets no all-clear,
and the other seventeen get no line. The earlier forecast reaches none of them.

Finally, stop the broker, which says goodbye to its clients, and remove the scratch folder.

```bash
kill $BROKER
head -1 <&5
exec 3>&- 4>&- 5>&-
wait $BROKER
rm -r "$FOLDER"
```
```text
BYE shutdown
```

## What a NO leaves out
A NO only speaks of the forecast's readings, and of the runs that were counted.

- **A forecast that's shorter than your duration gives NO** at once, however high its water is. Check
  the verdict's `from` and `until`.
- **Nothing is assumed between readings.** The water may peak between two low ones, and a real stretch
  can be up to two steps longer than the one that's measured.
- **A forecast's first or last tides can get NO while the water is high.** A stretch ends where the
  forecast does, so high water that began before its first reading, or goes on after its last, may be
  cut short of your duration. That can happen even in a period that the forecast spans.
- **A verdict doesn't mention failed runs,** so it may rest on very few. Levels that a run sent before
  it failed still count.
- **Only -999 marks a missing reading.** Any other mark that's in range counts as a water level. So does
  a -999 that [an earlier version](#earlier-versions) saved.

PARTIAL, OUTSIDE, UNCOVERED and EXPIRED aren't all-clears either.

## Running it for real
PUBLISHER_TOKENS lists who may publish, as `name:token` pairs with commas between them. There's no TLS,
so keep the publishers' port on a private network. SIGTERM stops the broker cleanly.

Forecasts are saved in ./data, or the folder that `--data` names. After the first start, set
DATA_THERE=1, so that a missing folder stops the broker and isn't taken for an empty one.

A power failure or a damaged folder can leave the data with an unfinished end, and the broker can't
tell which it was. It drops that end, starts, and logs `confirmed runs may be missing`. The unit should
then send its live forecasts again, and each line that was kept gets `OK repeat`. Damage that the broker
can be sure of stops the start instead.

**Other losses can go unnoticed,** as when the folder is replaced while it's in use, or the data is cut
exactly between two lines. So stop the broker before copying, moving or replacing its folder.

### Earlier versions
Data folders from earlier versions still open. But once this version has saved a run in one, any
version from before commit 9ffc070 refuses to start on it, so keep a copy if you may want to go back.

An earlier version took -999 for low water. A run that it saved stays, and counts as it did, since a
verdict may rest on it. Sending that line again now gets `ERR missing_level`.

## The protocol
A command is a line of words. Each gets `OK …` or `ERR reason`, in order, and src/refusal.stet lists
the reasons. An unknown command or a bad token closes the connection. The broker also closes one
with `BYE full`, `BYE idle`, `BYE shutdown` or `BYE line_too_long`.

Levels and heights are whole centimeters above one datum, such as NAP. A name or a station is up to
48 letters, digits and `-_.:`. The latest 16 forecasts are *live*, and older ones have *expired*.

### Publishers
| Command | Meaning |
|-|-|
| `AUTH token` | This comes first, with a token from PUBLISHER_TOKENS. |
| `FORECAST name runs start step points station…` | This announces a forecast. Each run will have `points` readings at each station, `step` minutes apart, from `start` (RFC 3339). |
| `LEVELS forecast run station level…` | This gives all of one run's readings at one station. Runs are numbered from 1, and may come in any order. |
| `FAILED forecast run` | The run has crashed, so nobody should wait for it. |

`OK saved` means that it's on disk. After `ERR try_again` or no reply, send the line again: it gets
`OK repeat` if it was saved the first time. A line that contradicts a saved one gets `ERR conflict`,
since a verdict may rest on the saved one. To correct a run or take back a failure, publish a new
forecast.

A reading of -999 is missing, and a line that has one gets `ERR missing_level`. None of the line is
saved, so the run stays pending at that station until it's sent whole. If a line also has a reading
that would get `ERR bad_level`, the first of them decides. No other value is a mark: -998, -1000 and
999 are ordinary levels, and a subscriber's height may be -999.

### Failed runs
A run that never finishes stays pending until FAILED takes it out of its forecast. It's then left out
of the counts, and `needed` is worked out from the runs that remain: half of 50 is 25, and half of 48
is 24. Any answer that this decides is sent at once. The other runs keep their numbers, and the
original FORECAST line is still a repeat.

**Levels that the run had already sent still count,** at just those stations, so two stations may have
different numbers of runs. A verdict may rest on those levels, and could turn out wrong if they were
taken out. Sending such a line again gets `OK repeat`. A new LEVELS line for the run gets
`ERR conflict`, unless another refusal applies.

FAILED gets `bad_arguments`, `bad_name`, `bad_run`, `unknown_forecast` and `expired` as LEVELS does.
After those, it gets `ERR last_run` if all of the forecast's other runs have failed. If every run
crashes, publish a new forecast.

### Subscribers
| Command | Meaning |
|-|-|
| `SUBSCRIBE name station height minutes odds` | Will at least `odds` of the runs stay above `height` for `minutes` without a break? Odds are a ratio or a percentage, such as `1/3` or `12.5%`. |
| `SUBSCRIBE … odds PERIODS start length count` | This asks the same of each of `count` consecutive periods, `length` minutes long, from `start` (RFC 3339). |
| `UNSUBSCRIBE name` | This ends that subscription, with all of its periods. |
| `STATUS` | This sends `PENDING name forecast counts` for each verdict that's still to come, and then `OK`. It also shows that the connection is alive. |

A stretch is measured from its first reading above the height to its last, and with 0 minutes one
reading is enough. A subscription with no periods gets exactly one of these lines for each live
forecast, and for each later one. They can arrive at any time.

| Line | Meaning |
|-|-|
| `VERDICT name forecast YES counts`, or `NO` | It's decided, and the counts are those at the LEVELS or FAILED line that decided it. |
| `UNCOVERED name forecast` | The forecast doesn't have that station. Check its spelling. |
| `EXPIRED name forecast counts` | There won't be a verdict, since the forecast has expired. |

The counts say how many runs are `exceeding`, `not_exceeding` and `pending`, and how many exceeding
ones are `needed` for a YES. `from` and `until` are the forecast's first and last readings.

Subscriptions end with their connection. Subscribe again, and the live forecasts' verdicts are sent
again with the same counts, including any that you missed.

### Periods
A period includes its start and not its end. A stretch is still measured in full, and a run exceeds
in every period that a long enough stretch overlaps: its first reading is before the period's end,
and its last is at or after the period's start. Each period has its own counts and its own verdict.

A forecast *reaches* a period if it overlaps it in the same way. It *spans* the period if its first
reading is at or before the period's start, and its last is at or after the period's end. Each period
that it reaches gets exactly one VERDICT, PARTIAL or EXPIRED, and the others get no line.

| Line | Meaning |
|-|-|
| `PARTIAL name forecast counts` | It's sent in place of NO if the forecast doesn't span the period. It isn't an all-clear. |
| `OUTSIDE name forecast` | The forecast reaches none of the periods. If it lacks the station, there's just one UNCOVERED instead. |

A period's VERDICT, PARTIAL, EXPIRED and PENDING lines end with `period=START/END`, in UTC. Those
about one forecast that come together are sent earliest period first.

## Limits
### Sizes
- A level is from -2,000 to 2,000, and a height is below 2,000. A step is at most a day, and a
  duration 366 days. A forecast starts on a whole second, in the years 1970 to 2999.
- Periods start as a forecast does. There are 1 to 100 of them, each from 1 minute to 366 days long.
- Odds have a denominator of up to a million, or up to four decimals of a percent.
- A forecast has up to 500 runs, 5,000 points and 1,000 stations, and in all 20,000 LEVELS lines and
  20 million readings.
- A line has up to 64 KB from a publisher, and 256 bytes from a subscriber.
- A connection has 100 places for subscriptions, and each period takes one. If they don't all fit,
  none is taken. With no subscription, a connection is closed after a minute's silence.

### Memory and connections
- The broker's memory goes by STET_MEMORY, or else the machine's. Keep the data under half of it.
- The latest 20 forecasts keep their runs. Twenty of the largest take about 900 MB to 1.1 GB, depending
  on their shape, and about the same after a restart.
- There's room for 128 subscribers' connections in each GB, if there are file descriptors for them.
  Nobody who has subscribed is thrown out for a newcomer.
- One address may have three quarters of those connections, rounded down, which is 96 in each GB. That
  holds for a local or private address too. Its further connections get `BYE full`, though if dozens
  are refused within a second, some are just reset. The last eighth of the room is kept for addresses
  that have fewer than eight connections.

### A very busy address
These limits keep one subscriber's address from holding others up for more than five seconds. Most
subscribers never meet them, but all who are behind one proxy share them.

- An address may send 5,000 commands at once, and then 100 a second. A malformed command isn't counted
  among those, but does count toward the address's work.
- It may keep the broker busy for 2 seconds at once, and then for a tenth of the time, however its
  connections end. Past that they rest, so their replies and verdicts come later. Once it's 3 seconds
  ahead of its tenth, all of its counting waits, and SUBSCRIBE gets `ERR slow_down`.
- It still gets each answer once, with the usual counts and order, but that may be very late. A hundred
  subscriptions that each read 16 of the longest forecasts can take over a minute at that pace. An
  address's connections take turns, so a light one waits for a heavy neighbor.
- A connection that's held up until a forecast's runs are removed gets EXPIRED in place of its verdict.
  That takes at least five announcements after the deciding run, and can also happen to a subscriber
  who stops reading.
- Two things can take an address past its tenth. If an old forecast's runs are removed while one of
  its connections is counting, that count finishes early to free their memory. Others still get their
  turns, and the address makes up for it afterward. And the cost of accepting or refusing a
  connection isn't counted, so leave floods of hundreds a second to a firewall.

## What's proved, and what's only tested
Stet proves some rules for every possible input, which `stet prove --thorough` checks. The rest are
tested on examples and simulations, which `stet test --thorough --scripts` runs.

### Proved
**Your verdict is right.**
- A verdict is the one that the complete forecast gives, whatever the unfinished runs turn out to be,
  and whichever of them fail. A failed run is still part of that forecast at any station where it had
  already sent its levels.
- A run counts as exceeding exactly when it has an unbroken stretch above your height that lasts for
  your duration, and overlaps the period if there is one.
- Each run is counted or left out just once, and that changes how no other run is counted. A run from
  another forecast or station is never counted.
- `needed` is the fewest runs that meet your odds, among those that haven't been left out.
- If your periods together cover a forecast, they hide no surge and make none up. A run exceeds in one
  of them exactly when it would with no periods.
- A period only gets NO if the forecast spans it. It only gets PARTIAL if the forecast doesn't, and
  the complete one would give NO.

**Each answer is given once, and isn't held back.** This holds whenever you subscribe, and however far
behind your connection falls.
- You're due one answer for each period that a forecast reaches, if it's live when you subscribe or
  comes later. With no such period, or if the station is missing, you're due just one. None is dropped
  or given twice, and no other is given.
- Once your connection has caught up, an answer is only pending if its forecast is live, and the
  unfinished runs could still decide it either way. Its counts have every run that's saved for its
  forecast and station, and no failed run is pending.
- Your connection asks to be woken exactly when there's a new forecast, or a pending answer has a run
  to count or leave out.
- When it catches up, it does so for all of your subscriptions. Once it has begun, it only ends early if
  one of its pauses for other connections is cut short, as by a shutdown.
- It passes the new answers on to be sent before it waits for more or rests. The reply to STATUS begins
  with any that STATUS itself finds.
- You only get UNCOVERED if the forecast lacks the station, OUTSIDE if it has the station and reaches
  none of your periods, and EXPIRED if it has expired.
- EXPIRED means that all of the saved runs together didn't decide. There's one exception: a connection
  that doesn't catch up until four more forecasts have expired may get it in place of a verdict.

**What's published is kept as it was sent.** This holds for every change, starting from an empty folder.
- Only a publisher whose token has been accepted can change the data. A subscriber can only read.
- Once a LEVELS line has been split into words, its readings count as well formed exactly when each is
  a level from -2,000 to 2,000, and none is -999. None is then changed, left out or filled in. No run
  with -999 is added, even to a folder that has older ones with it.
- A forecast with a new name is accepted. So are levels that fit a live forecast and contradict
  nothing. Each is stored unchanged, and only counts as published once its save is confirmed.
- Saved levels fit their forecast, by their run number, station and count of readings, and were added
  while it was live. The broker's own numbers for the forecasts, and for the runs that arrive at each
  station, have no gap or repeat.
- A forecast is never altered or removed. Its levels and failures stay unchanged while it's live, or
  among the last four to expire.
- A run of a live forecast can be marked as failed, unless it's the only one left. That marks no other
  run, and changes no saved levels.
- A line that's malformed, or is refused for what it says, leaves the data exactly as it was. So does a
  repeated FAILED.

Each change is also checked as the broker runs. It isn't saved if it would add levels that have a
missing reading or don't fit a live forecast, skip or repeat one of those numbers, alter a forecast or a
run, or remove one that should be kept. Nor is it saved if it would leave out a run that hasn't failed,
add a failure to an expired forecast, or take one back. What's already in a data folder isn't checked
against these rules at startup, since one bad run would then stop every verdict.

### What the proofs assume
- They trust Stet's libraries to check a token, to find what was saved, never to show a connection older
  data than it has already seen, and to give the data back after a restart. A data folder that's cut
  short or replaced can lose confirmed runs.
- They don't rule out a crash or an endless loop. If a shutdown stops a connection while it's catching
  up, the answers that it had just found are never sent.
- A line that they call accepted can still get `ERR try_again`, as when memory or the disk is short.

### Only tested
- **Timing and limits.** The proofs don't say how soon an answer comes. All of the limits above are only
  tested, including those on an address's work and on memory, before and after a restart.
- **What clients send.** Apart from the readings, it's only tested that a line is understood and passed
  on as this page says, that it gets the right refusal, and that only a right token signs in.
- **What clients receive.** It's only tested that each reply goes out, that a publisher only gets OK for
  a line that was published, and that each answer becomes one line with the right verdict, names,
  counts and period. The same goes for the order of periods, and for a verdict's counts being those at
  the deciding line.
- **Staying subscribed.** It's only tested that a connection keeps its subscriptions while it waits, and
  is really woken.
- **Times.** The proofs use the broker's own idea of which forecasts are live, when each reading is, and
  which periods a forecast reaches. That those are as this page says is only tested.
- **The data folder.** Opening an earlier version's folder, surviving a crash and warning of missing
  runs are only tested.

The tests compare the broker with a slow model, on random stories with unlike forecasts, periods, late
subscribers, missing stations, missing readings, failed runs and expiry. They also run it under
simulated faults and races, and drive the built program with the largest forecasts, with demanding
subscribers and with the example on this page.

**Full disks and power failures have only been simulated, and IPv6 is untried.**
