# Storm Surge Odds Feed
A TCP broker for storm surge forecasts that are calculated many times over. The forecasting unit
publishes each run as it finishes. Harbor and dike managers subscribe with a height, a duration and
the fraction of runs that must exceed them, and hear YES or NO as soon as the unfinished runs can't
change it.

## Running it
    stet build
    export TOKEN=$(python3 -c 'import secrets; print(secrets.token_hex(16))')
    PUBLISHER_TOKENS=unit:$TOKEN tmp/main --subscribers 127.0.0.1:7000 --publishers 127.0.0.1:7001 &

Forecasts are saved in ./data, or the folder that `--data` names. There's no TLS, so keep the
publishers' port on a private network. Once it's listening, publish two of four runs, in bash:

    exec 3<>/dev/tcp/127.0.0.1/7001
    echo "AUTH $TOKEN" >&3
    echo "FORECAST storm 4 2027-01-08T06:00:00Z 10 4 hoek delfzijl" >&3
    echo "LEVELS storm 3 hoek 290 310 320 305" >&3
    echo "LEVELS storm 1 hoek 301 330 340 310" >&3
    head -4 <&3

Then ask whether half of the runs keep Hoek van Holland above 300 cm for 20 minutes:

    exec 4<>/dev/tcp/127.0.0.1/7000
    echo "SUBSCRIBE dike hoek 300 20 50%" >&4
    head -2 <&4

    OK
    VERDICT dike storm YES exceeding=2 not_exceeding=0 pending=2 needed=2 from=2027-01-08T06:00:00Z until=2027-01-08T06:30:00Z

## The protocol
A command is a line of words. Each gets `OK …` or `ERR reason`, in order, and src/refusal.stet lists
the reasons. An unknown command or a bad token closes the connection. The broker also closes one
with `BYE full`, `BYE idle`, `BYE shutdown` or `BYE line_too_long`.

Levels and heights are whole centimeters above one datum, such as NAP. A name or a station is up to
48 letters, digits and `-_.:`.

### Publishers
| Command | Meaning |
|-|-|
| `AUTH token` | This comes first. PUBLISHER_TOKENS has `name:token` pairs, with commas between them. |
| `FORECAST name runs start step points station…` | Announces a forecast. Each run will have `points` readings at each station, `step` minutes apart, from `start` (RFC 3339). |
| `LEVELS forecast run station level…` | All of one run's readings at one station. Runs are numbered from 1, and may come in any order. |

`OK saved` means that it's on disk. After `ERR try_again` or no reply, send the line again: it gets
`OK repeat` if it was saved the first time. A line that contradicts a saved one gets `ERR conflict`.

### Subscribers
| Command | Meaning |
|-|-|
| `SUBSCRIBE name station height minutes odds` | Will at least `odds` of the runs stay above `height` for `minutes` without a break? Odds are a ratio or a percentage, such as `1/3` or `12.5%`. |
| `UNSUBSCRIBE name` | Ends that subscription. |
| `STATUS` | Sends `PENDING name forecast counts` for each verdict that's still to come, and then `OK`. It also shows that the connection is alive. |

A stretch is measured from its first reading above the height to its last, and with 0 minutes one
reading is enough. A subscription gets exactly one of these lines for each live forecast, and for
each later one. They can arrive at any time.

| Line | Meaning |
|-|-|
| `VERDICT name forecast YES counts`, or `NO` | It's decided, and the counts are those at the run that decided it. |
| `UNCOVERED name forecast` | The forecast doesn't have that station. Check its spelling. |
| `EXPIRED name forecast counts` | There won't be a verdict. Only the latest 16 forecasts are live. |

The counts say how many runs are `exceeding`, `not_exceeding` and `pending`, and how many exceeding
ones are `needed` for a YES. `from` and `until` are the period that the forecast covers.

Subscriptions end with their connection. Subscribe again, and the live forecasts' verdicts are sent
again with the same counts, including any that you missed.

### Limits
- A level is from -2,000 to 2,000, and a height is below 2,000. A step is at most a day, and a
  duration 366 days.
- A forecast has up to 500 runs, 5,000 points and 1,000 stations, and in all 20,000 LEVELS lines and
  20 million readings. Sixteen of the largest take about 700 MB of memory.
- A line has up to 64 KB from a publisher, and 256 bytes from a subscriber.
- A connection has up to 100 subscriptions. With none, it's closed after a minute's silence.
- A subscriber's address may send 5,000 commands at once, and then 100 a second.

## What's proved, checked and tested
**Proved,** for all levels, heights, durations and odds:
- A run counts as exceeding exactly when it has an unbroken stretch above the height that lasts for
  the duration.
- A verdict is the one that the complete forecast gives, whatever the unfinished runs turn out to be.
- A tally has no verdict only while the unfinished runs could still give both YES and NO.
- Counting a run settles that run alone, and counting it again changes nothing.
- A publisher's connection saves nothing until its sign-in has succeeded. That only a right token
  signs in is tested.

**Checked at run time:**
- A tally refuses a run from another forecast or station.
- No change is saved that alters a forecast or a run, or removes a live one.

**Only tested:** everything around the tally. That's parsing, giving it each saved run, sending its
verdict promptly and once with the right counts, expiry, and surviving crashes, power failures and
full disks. The tests compare subscriptions with a slow model, run the whole server under simulated
faults and races, and drive the built program with the largest forecasts.
