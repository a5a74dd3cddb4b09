# Storm Surge Odds Feed
A TCP broker for storm surge forecasts that are calculated many times over. The forecasting unit
publishes each run as it finishes. Harbor and dike managers subscribe with a height, a duration and
the fraction of runs that must exceed them, and hear YES or NO as soon as the unfinished runs can't
change it.

## Running it
    stet build
    export TOKEN=$(python3 -c 'import secrets; print(secrets.token_hex(16))')
    PUBLISHER_TOKENS=unit:$TOKEN tmp/main --subscribers 127.0.0.1:7000 --publishers 127.0.0.1:7001 &

Forecasts are saved in ./data, or the folder that `--data` names. After the first start, set
DATA_THERE=1, so that a missing folder isn't taken for an empty one. There's no TLS, so keep the
publishers' port on a private network. Once it's listening, publish two of four runs, in bash:

    exec 3<>/dev/tcp/127.0.0.1/7001
    echo "AUTH $TOKEN" >&3
    echo "FORECAST storm 4 2027-01-08T06:00:00Z 10 4 hoek delfzijl" >&3
    echo "LEVELS storm 3 hoek 290 310 320 305" >&3
    echo "LEVELS storm 1 hoek 301 330 340 310" >&3
    head -4 <&3

Then ask whether half of the runs keep Hoek van Holland above 300 cm for 20 minutes:

    exec 4<>/dev/tcp/127.0.0.1/7000
    echo "SUBSCRIBE dike hoek 300 20 50%" >&4
    head -2 <&4

    OK
    VERDICT dike storm YES exceeding=2 not_exceeding=0 pending=2 needed=2 from=2027-01-08T06:00:00Z until=2027-01-08T06:30:00Z

### Tide by tide
That verdict is about the whole forecast. To get one for each tide, give a low water as the start of
`PERIODS`, 745 minutes as their length, and how many you want. This forecast has one run, with a
reading every three hours:

    echo "FORECAST tides 1 2027-01-09T00:00:00Z 180 10 hoek" >&3
    echo "LEVELS tides 1 hoek 0 120 240 130 60 220 340 310 90 110" >&3
    head -2 <&3
    exec 5<>/dev/tcp/127.0.0.1/7000
    echo "SUBSCRIBE gate hoek 300 60 50% PERIODS 2027-01-09T00:00:00Z 745 20" >&5
    head -5 <&5

    OK
    OUTSIDE gate storm
    VERDICT gate tides NO exceeding=0 not_exceeding=1 pending=0 needed=1 from=2027-01-09T00:00:00Z until=2027-01-10T03:00:00Z period=2027-01-09T00:00:00Z/2027-01-09T12:25:00Z
    VERDICT gate tides YES exceeding=1 not_exceeding=0 pending=0 needed=1 from=2027-01-09T00:00:00Z until=2027-01-10T03:00:00Z period=2027-01-09T12:25:00Z/2027-01-10T00:50:00Z
    PARTIAL gate tides exceeding=0 not_exceeding=1 pending=0 needed=1 from=2027-01-09T00:00:00Z until=2027-01-10T03:00:00Z period=2027-01-10T00:50:00Z/2027-01-10T13:15:00Z

The surge comes with the second tide. The forecast ends during the third, so that gets no all-clear,
and the other seventeen get no line. The earlier forecast reaches none of them.

### The data folder
A power failure or a damaged folder can leave the data with an unfinished end, and the broker can't
tell which it was. It drops that end, starts, and logs `confirmed runs may be missing`. The unit should
then send its live forecasts again, and each line that was kept gets `OK repeat`. Damage that the store
can be sure of stops the start instead.

**Other losses can go unnoticed,** as when the folder is replaced while it's in use, or the data is cut
exactly between two lines. So stop the broker before copying, moving or replacing its folder.

Data folders from earlier versions still open. But once this version has saved a run in one, an earlier
version refuses to start on it, so keep a copy if you may want to go back.

## The protocol
A command is a line of words. Each gets `OK …` or `ERR reason`, in order, and src/refusal.stet lists
the reasons. An unknown command or a bad token closes the connection. The broker also closes one
with `BYE full`, `BYE idle`, `BYE shutdown` or `BYE line_too_long`.

Levels and heights are whole centimeters above one datum, such as NAP. A name or a station is up to
48 letters, digits and `-_.:`.

### Publishers
| Command | Meaning |
|-|-|
| `AUTH token` | This comes first. PUBLISHER_TOKENS has `name:token` pairs, with commas between them. |
| `FORECAST name runs start step points station…` | Announces a forecast. Each run will have `points` readings at each station, `step` minutes apart, from `start` (RFC 3339). |
| `LEVELS forecast run station level…` | All of one run's readings at one station. Runs are numbered from 1, and may come in any order. |
| `FAILED forecast run` | The run has crashed, so nobody should wait for it. |

`OK saved` means that it's on disk. After `ERR try_again` or no reply, send the line again: it gets
`OK repeat` if it was saved the first time. A line that contradicts a saved one gets `ERR conflict`.

A reading of -999 is missing, and a line that has one gets `ERR missing_level`. None of the line is
saved, so the run stays pending at that station until it's sent whole. If a line also has a reading
that would get `ERR bad_level`, the first of them decides. No other value is a mark: -998, -1000 and
999 are ordinary levels, and a subscriber's height may be -999.

An earlier version took -999 for low water. A run that it saved stays, and counts as it did, since a
verdict may rest on it. Sending that line again now gets `ERR missing_level`.

### Failed runs
FAILED takes a run out of its forecast. It's left out of the counts, and `needed` is worked out from
the runs that remain: half of 50 is 25, and half of 48 is 24. Any answer that this decides is sent at
once. The other runs keep their numbers, and the original FORECAST line is still a repeat.

**Levels that the run had already sent still count,** at just those stations. A verdict may rest on
them, and could turn out wrong if they were taken out. Sending such a line again gets `OK repeat`. A
new LEVELS line for the run gets `ERR conflict`, unless another refusal applies.

FAILED gets `bad_arguments`, `bad_name`, `bad_run`, `unknown_forecast` and `expired` as LEVELS does.
After those, it gets `ERR last_run` if all of the forecast's other runs have failed. If every run
crashes, publish a new forecast.

### Subscribers
| Command | Meaning |
|-|-|
| `SUBSCRIBE name station height minutes odds` | Will at least `odds` of the runs stay above `height` for `minutes` without a break? Odds are a ratio or a percentage, such as `1/3` or `12.5%`. |
| `SUBSCRIBE … odds PERIODS start length count` | Asks the same of each of `count` consecutive periods, `length` minutes long, from `start` (RFC 3339). |
| `UNSUBSCRIBE name` | Ends that subscription, with all of its periods. |
| `STATUS` | Sends `PENDING name forecast counts` for each verdict that's still to come, and then `OK`. It also shows that the connection is alive. |

A stretch is measured from its first reading above the height to its last, and with 0 minutes one
reading is enough. A subscription with no periods gets exactly one of these lines for each live
forecast, and for each later one. They can arrive at any time.

| Line | Meaning |
|-|-|
| `VERDICT name forecast YES counts`, or `NO` | It's decided, and the counts are those at the LEVELS or FAILED line that decided it. |
| `UNCOVERED name forecast` | The forecast doesn't have that station. Check its spelling. |
| `EXPIRED name forecast counts` | There won't be a verdict. Only the latest 16 forecasts are live. |

The counts say how many runs are `exceeding`, `not_exceeding` and `pending`, and how many exceeding
ones are `needed` for a YES. `from` and `until` are the forecast's first and last readings.

**For every subscriber, a NO only speaks of the forecast's readings.**
- A forecast that's shorter than your duration gives NO, however high its water is. Check `from` and
  `until`.
- Nothing is assumed between readings. The water may peak between two low ones, and a real stretch can
  be up to two steps longer than the one that's measured.

Subscriptions end with their connection. Subscribe again, and the live forecasts' verdicts are sent
again with the same counts, including any that you missed.

### Periods
A period includes its start and not its end. A stretch is still measured in full, and a run exceeds
in every period that a long enough stretch overlaps: its first reading is before the period's end,
and its last is at or after the period's start. Each period has its own counts and its own verdict.

A forecast *reaches* a period if it overlaps it in the same way. It *spans* the period if its first
reading is at or before the period's start, and its last is at or after the period's end. Each period
that it reaches gets exactly one VERDICT, PARTIAL or EXPIRED, and the others get no line.

| Line | Meaning |
|-|-|
| `PARTIAL name forecast counts` | It's sent in place of NO if the forecast doesn't span the period. It isn't an all-clear. |
| `OUTSIDE name forecast` | The forecast reaches none of the periods. If it lacks the station, there's just one UNCOVERED instead. |

A period's VERDICT, PARTIAL, EXPIRED and PENDING lines end with `period=START/END`, in UTC. Those
about one forecast that come together are sent earliest period first.

**A forecast's first or last tides can get NO while the water is high.** A stretch ends where the
forecast does, so high water that began before its first reading, or goes on after its last, may be
cut short of your duration. That can happen even in a period that the forecast spans.

### Limits
- A level is from -2,000 to 2,000, and a height is below 2,000. A step is at most a day, and a
  duration 366 days. A forecast starts on a whole second, in the years 1970 to 2999.
- Periods start as a forecast does. There are 1 to 100 of them, each from 1 minute to 366 days long.
- Odds have a denominator of up to a million, or up to four decimals of a percent.
- A forecast has up to 500 runs, 5,000 points and 1,000 stations, and in all 20,000 LEVELS lines and
  20 million readings. The latest 20 keep their runs, and 20 of the largest take about 900 MB to 1.1
  GB of memory, depending on their shape. They take about the same after a restart.
- There's room for 128 subscribers' connections in each GB of memory, if there are file descriptors
  for them. That goes by STET_MEMORY, or else the machine's memory. Keep the data under half of it.
- One address may have three quarters of those connections, rounded down, which is 96 in each GB. That
  holds for a local or private address too. Its further connections get `BYE full`, though if dozens
  are refused within a second, some are just reset. Nobody who has subscribed is thrown out for a
  newcomer. The last eighth of the room is kept for addresses that have fewer than eight connections.
- A line has up to 64 KB from a publisher, and 256 bytes from a subscriber.
- A connection has 100 places for subscriptions, and each period takes one. If they don't all fit,
  none is taken. With no subscription, a connection is closed after a minute's silence.
- A subscriber's address may send 5,000 commands at once, and then 100 a second. A malformed command
  isn't counted among those, but does count toward the address's work.
- It may also keep the broker busy for 2 seconds at once, and then for a tenth of the time, however
  its connections end. Past that they rest, so their replies and verdicts come later. Once it's 3
  seconds ahead of its tenth, all of its counting waits, and SUBSCRIBE gets `ERR slow_down`. So one
  address holds others up for five seconds at most.
- A busy address gets each answer once, with the usual counts and order, but it may be very late. A
  hundred subscriptions that each read 16 of the longest forecasts can take over a minute at that
  pace, and an address's connections take turns. One whose turn only comes after a forecast's runs
  are removed gets EXPIRED for it. All subscribers behind one proxy share these limits.
- Two things can take an address past its tenth. If an old forecast's runs are removed while one of
  its connections is counting, that count finishes early to free their memory. Others still get their
  turns, and the address makes up for it afterward. And the cost of accepting or refusing a
  connection isn't counted, so leave floods of hundreds a second to a firewall.

## What's proved, checked and tested
**Proved of a LEVELS line's readings,** once the line has been split into words:
- They pass the parser exactly when each is a level from -2,000 to 2,000, and none is -999. None is
  then changed, left out or filled in.

**Proved of the counts,** for all levels, heights, durations, odds and periods:
- A run counts as exceeding exactly when it has an unbroken stretch above the height that lasts for
  the duration, and overlaps the period if there is one.
- If the periods together cover a forecast, they hide no surge and make none up. A run exceeds in one
  of them exactly when it would with no periods.
- Each run is counted or left out just once, and that changes how no other run is counted.
- `needed` is the fewest runs that meet the odds, among those that haven't been left out.
- A run from another forecast or station is never counted.

**Proved of the saved data,** for every change, starting from an empty store:
- Saved levels fit their forecast, by their run number, station and count of readings, and were added
  while it was live.
- No levels are added that have -999 among them. That also holds if older ones have it.
- Forecasts, and the runs that arrive at each station, are numbered with no gap or repeat.
- A forecast is never altered or removed. Its levels and failures stay unchanged while it's live, or
  among the last four to expire.
- A forecast with a new name is accepted. So are levels that fit a live forecast and contradict
  nothing. Each is stored just as it was passed in.
- A run of a live forecast can be marked as failed, unless it's the only one left. That marks no other
  run, and changes no saved levels.
- A line that's refused for what it says leaves the data exactly as it was. So does a repeated FAILED.

**Proved of a subscription.** It takes in whatever has been saved since last time, which is called a
*look*. These hold whenever it begins, and however seldom it looks:
- For each forecast that's live when it begins, and each later one, it owes one answer for each
  period that's reached. With no such period, or if the station is missing, it owes just one. None is
  dropped or given twice, and no other is given.
- A verdict is the one that the complete forecast gives, whatever the unfinished runs turn out to be,
  and whichever of them fail. A failed run is still part of that forecast at any station where it had
  already sent its levels.
- A period only gets NO if the forecast spans it. It only gets PARTIAL if the forecast doesn't, and
  the complete one would give NO.
- After a look, an answer is only pending if its forecast is live, and the unfinished runs could still
  decide it either way. Its counts have every run that's saved for its forecast and station, and no
  failed run is pending.
- UNCOVERED is only given if the forecast lacks the station, OUTSIDE only if it has the station and
  reaches no period, and EXPIRED only if it has expired.
- EXPIRED means that all of the saved runs together didn't decide. There's one exception: a
  subscription that doesn't look until four more forecasts have expired may get it in place of a
  verdict.

**Proved of the connections:**
- Only a publisher's connection can change the data, and only once the library has accepted a token
  from it. A subscriber's can only read.
- A line that the parser refuses never reaches the store, and a line only counts as published once
  the store has confirmed it.
- A subscriber's connection looks for all of its subscriptions together. Its test for waking is true
  exactly when there's a new forecast, or a pending answer has a run to count or leave out.
- It hands its latest look's lines to the library to be sent, before it waits for more or rests. The
  reply to STATUS begins with the lines from its own look.

**Where the proofs stop:**
- They don't say how soon an answer comes. The limit on one address's work is only tested.
- They stop short of what a client receives. It's only tested that each reply goes out, that a
  publisher only gets OK for a line that was published, and that each answer becomes one line with
  the right verdict, names, counts and period.
- They take the libraries' word: that the store's tables and indexes work, that each look gets the
  same state as the last or a later one, and that a restart gives back what was saved. A data
  folder that's cut short or replaced can lose confirmed runs.
- A line that they call accepted can still get `ERR try_again`, as when memory or the disk is short.
- They don't follow a connection from one look to the next. That it keeps its subscriptions, and is
  really woken, is only tested.
- They cover the calls that return, and don't rule out a panic or an endless loop. A shutdown may end
  a look partway, and its lines are then never sent.
- They use the code's own idea of which forecasts are live, when each reading is, and which periods a
  forecast reaches. That those are as this page says is only tested.

**Checked at run time too.** A change isn't saved if it would:
- add levels that have a missing reading, or don't fit a live forecast
- skip or repeat a number
- alter a forecast or a run, or remove one that should be kept
- leave out a run that hasn't failed, add a failure to an expired forecast, or take one back

What's already in a data folder isn't checked against these rules at startup.

**Also only tested:**
- the rest of parsing, passing on what was parsed, and which refusal a line gets
- that only a right token signs in
- that periods are counted and sent in order, and a verdict's counts are those at the deciding line
- the limits, including those on a subscriber's places, work and memory
- opening an earlier version's data folder, and surviving crashes, power failures and full disks
- the warning of missing runs, and the memory that a restart takes

The tests compare both the subscriptions and the whole server with a slow model, on random stories
with unlike forecasts, periods, late subscribers, missing stations, missing readings, failed runs and
expiry. They also run the server under simulated faults and races, and drive the built program with
the largest forecasts and with demanding subscribers.
