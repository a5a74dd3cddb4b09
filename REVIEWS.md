# Reviews
Bugs 1, 2, 4 and 5 below have been fixed, and so has question 5. Bug 3 is now among README.md's limits.
The owner has settled the other questions, with no change in behavior.

## 2027-01-08, at ed29f1f
There's one serious bug and two lesser ones, all seen on the built broker. With an untouched data
folder, no verdict or count was wrong.

### Bug 1: one address with no token can freeze the broker for minutes
**Input.**
1. Announce `FORECAST f0 500 2027-01-08T06:00:00Z 10 5000 hoek other`, and the same as f1 to f15.
2. From one address, open 20 connections. On each, send `SUBSCRIBE s0 hoek 300 0 1/500`, and the same
   as s1 to s99. Wait six seconds.
3. On each in turn, 1.5 s apart, send 30 STATUS lines and don't read the replies.
4. Publish all 500 runs of each forecast at hoek, with every level 0. That takes 3 s on four
   connections.
5. Start reading on all 20 connections, within a minute of step 3's start.
6. Half a second later, publish run 1 of f15 at `other`, with every level 400. A manager at another
   address is waiting, with `SUBSCRIBE v other 300 0 1/500`.

**Right answer.** `OK saved` and the manager's YES come within a few seconds. NOTES.md's rule 9 says
that no one address can keep the broker busy, and README.md allows only "an occasional stall of a few
seconds". The address stays within its limit on commands.

**What it did.** The reply and the YES both took **132 s**, with the core busy throughout. A third
address's STATUS waited 98 s. With 10 connections the wait was 74 s, and with none it was 2 ms.

- **Only listening does it too.** With 50 such connections that send no STATUS and read all the time,
  step 4 took 137 s and 81 s in two tries, in place of 3 s. A third address met one stall after
  another, of up to 15 s. In one try the manager's YES was 22 s late.
- **It doesn't take the largest forecasts.** With 50 runs of 1,441 points, and 50 connections, the YES
  was 9 s late.

These tries publish 16 forecasts at full speed, as when catching up after an outage. Runs that come
hours apart weren't tried.

### Bug 2: a log that's cut short after a crash opens without its confirmed runs
**Input.** With `SUBSCRIBE dike hoek 300 20 50%` waiting, publish these. Each gets `OK saved`, and dike
hears YES.

    FORECAST storm 4 2027-01-08T06:00:00Z 10 4 hoek
    LEVELS storm 1 hoek 310 320 330 340
    LEVELS storm 2 hoek 310 320 330 340

Two seconds later, kill the broker with SIGKILL. Cut the larger of state.0 and state.1 at its last
`hoek`, as an unfinished copy might, and start with DATA_THERE=1.

**Right answer.** It refuses to start, as it does with a log that lost records after a clean stop, or
it says that confirmed runs may be gone. A verdict rested on run 2.

**What it did.** It started, and logged only that 30 bytes "weren't complete lines". Dike was back to
`PENDING … exceeding=1`. Runs 2, 3 and 4 were then accepted as `0 0 0 0`, and dike heard **NO for the
forecast that had been a YES**. In a longer log, a cut near the middle lost 20 confirmed LEVELS and
FAILED lines, and the message spoke of 5 bytes. This needs damage from outside: a kill alone lost
nothing. NOTES.md trusts the store's own check for damage, so the owner may choose to accept it.

### Bug 3: a run is confirmed and lost just after the data folder is replaced
**Input.** Publish as in bug 2. Right before run 2, rename the data folder, and put a copy of it at the
old name. Afterward, stop the broker with SIGTERM or SIGKILL, and start it with DATA_THERE=1.

**Right answer.** Run 2 gets `ERR try_again`, or is there after the restart. README.md says that
`OK saved` means that it's on disk.

**What it did.** Run 2 got `OK saved`, and dike heard YES. After the restart the run was gone, and the
same low runs gave NO. Nothing was logged. The window is narrow: in two other tries, a second line
that came 0.1 s later was refused.

### Found by the gate, and fixed: cheap commands took nearly half of the core
One connection that kept sending `STATUS now` filled the core for 4 to 10 s, and then kept 40 to 50% of
it. README.md allows 2 s, and then a tenth. That made test/hog.py fail on this review's first
submission, so it was fixed, though a review otherwise changes no code. The same flood now fills the
core for about a second, and settles at 6 to 11%. Bugs 1 to 3 weren't worked on.

### For the owner to decide
README.md or NOTES.md names each of these gaps. Each was tried, and could hurt a user.
1. **Should a failed run's saved levels still give an all-clear?** Of two runs, run 1 sends `0 0 0 0`
   and fails, and run 2 stays at 400. Someone who only then subscribes at 300 cm and 100% hears NO,
   though the one good run exceeds. The ticket says that a failed run "is left out of the counts", but
   that could overturn an early verdict, which SPEC.md forbids. It's NOTES.md's open question.
2. **Should a verdict say that runs failed?** With 49 of 50 failed and one low, a subscriber at 2% gets
   an ordinary NO. Only the counts' small sum shows that it rests on one run.
3. **How does the unit say that every run crashed?** The last FAILED gets `ERR last_run`, so
   subscribers wait until there are 16 newer forecasts.
4. **Should a forecast that's too short give NO?** One that stays at 400 cm for all of its 30 minutes
   gives NO for 300 cm and 40 minutes, even in a period that it spans. The last ticket accepts this
   for tides at a forecast's ends. README.md doesn't warn a plain subscriber.
5. **Should one address be able to take all of the connections?** With STET_MEMORY=1G, one loopback
   address took all 128. Two other addresses each got one connection, and then `BYE full`. The
   listener's documentation allows the same of any address on a private network.

The owner has already accepted two more, and both still happen. A subscriber who doesn't read during
five announcements gets EXPIRED in place of a YES. An old folder's runs with -999 still give NO, and
FAILED doesn't take them out.

### What else was tried, and was right
- 42,000 random steps over TCP, with 246 kills, against a model written for this review. It compared
  every reply and pushed line, and their order, over failures, repeats, conflicts, periods, time
  zones, late subscribers and expiry.
- Odd text: tabs, CRLF, signs, leading zeros, huge numbers, a leap second, the year 2999, commands
  used as names, and odds at their edges. Also a line cut off by a close, and a verdict that's due
  while half of a command is waiting.
- Missing and nearly right tokens. A second broker on one folder, also through a link. An emptied,
  missing or corrupted log, and a folder that's removed while in use.
- 22 of the largest forecasts, each with a failure: 880 MB, and 5 s to restart after a kill. FAILED
  took at most 55 ms on nearly full forecasts of 1,000 stations. Short memory gave `ERR try_again`.

A full disk and a power failure weren't tried.

## 2027-01-08, second review, at 3f0049d
This looked where the first review didn't, and found two more bugs on the built broker. No verdict or
count was wrong, and no confirmed line was lost. Bugs 1 to 3 weren't tried again.

### Bug 4: after a restart, the same data may no longer fit in memory
**Input.**
1. Start with STET_MEMORY=2G. Announce `FORECAST f0 50 2027-01-08T06:00:00Z 10 1025 s0 … s389`, and
   publish all of its runs, with every level 100. Do the same for f1 to f19.
2. Announce `FORECAST storm 50 2027-01-08T06:00:00Z 10 1025 hoek`, and publish run 1 with every
   level 400. Every line so far gets `OK saved`, and the log doesn't warn that half of memory is used.
3. Stop the broker with SIGTERM or SIGKILL, and start it with the same memory and DATA_THERE=1.
4. With `SUBSCRIBE dike hoek 300 0 2/50` waiting, publish run 2 with every level 400.

**Right answer.** `OK saved`, and dike hears YES. The forecasts are within README.md's limits, and the
data was just under half of the memory, as it asks. It says that 20 of the largest take about 900 MB.

**What it did.** The process took 1.0 GB before the restart, and **1.6 GB** after it. Run 2 got
`ERR try_again` on all 13 tries in two minutes, and **dike stayed pending**. Restarting again
didn't help. It took more memory, or one more announcement to clear an old forecast.

- **A little past half, the restarted broker answers nobody.** With STET_MEMORY=1G, 2,161 points and 120
  stations, it ran at about 600 MB, warned of its memory, and refused nothing. After a clean restart
  it held 967 MB. It listened on both ports and didn't exit, but neither AUTH nor SUBSCRIBE got a
  reply in 15 s. So no announcement could free room. It worked again with STET_MEMORY=4G.
- **The growth depends on the points.** The process grew by about 70% with 2,161 points, which is 15
  days at ten minutes. It grew by 50% with 577, and by 25% with 5,000. One forecast of 1,000 points
  grew by only 5%.

### Bug 5: an address that subscribes and hangs up escapes the limit on its work
**Input.**
1. Announce `FORECAST f0 500 2027-01-08T06:00:00Z 10 5000 hoek other`, and the same as f1 to f15.
   Publish all of their runs at hoek, with every level 0, and let the broker go idle.
2. From one address, 30 times a second for a minute: connect, send `SUBSCRIBE s hoek 300 0 1/500`, and
   close without reading. That needs no token, and only one open connection at a time.
3. Once a second, connect from a new address, and send `SUBSCRIBE a other 300 0 50%`.

**Right answer.** The first address is held to about a tenth of the time, and the others get `OK`. That's
README.md's limit, and NOTES.md's rule 9. The address stays within its limit on commands.

**What it did.** The core was **busy for the whole minute**, and **39 of the 58 other managers got
`BYE full`** (36 in a second try). At 90 a second, 55 of them did. As a control, the same 30 a second
with the connections left open took 19% of the core, and all 58 got `OK`.

- Those who were already connected were slowed. Publishing 40 runs, and hearing the YES that each
  decided, took 10 s in place of 0.1 s.
- With 1,000 connections that each subscribed and closed at once, a waiting manager's YES was 15 s
  late. Left open, they made it 4 s late.
- Unlike bug 1, it needs nothing to be published meanwhile. It does need large forecasts. At 90 a
  second, 200 runs of 1,441 points took 85% of the core, and 50 runs took 32%, with nobody turned away.

### For the owner to decide
README.md or NOTES.md names these gaps too. Each was tried, and can give a false all-clear.

6. **Should a NO allow for the water between readings?** With hourly readings of `299 400 400 299 0`
   from 06:00, a subscriber at 300 cm for 120 minutes hears NO. A line through the readings is above
   300 cm for nearly three hours. With 0 minutes, the period from 06:30 to 07:00 also gets NO, though
   the water is at 400 cm as it ends.
7. **Is -999 the only mark that the unit's models use?** Ten-minute readings of `400 400 -1000 400 400`
   are saved, and give NO for 300 cm and 20 minutes.

Rule 11 says that refused commands count toward an address's limits. Malformed ones don't count toward
its limit on commands: after 12,000 of them, it still had all 5,000. No harm was seen from that.

### What else was tried, and was right
- 60 stops by SIGKILL, SIGTERM or SIGINT while four publishers raced LEVELS and FAILED, 19 of them
  during a rewrite of the log. All 106,000 confirmed lines that were sent again got `OK repeat`, and
  1,125 verdicts never changed their counts.
- A write that fails partway, by a limit on the file's size. The line got `ERR try_again`, wasn't
  counted, and was saved once there was room. A restart kept everything.
- Going from a build of 62512fd to this one and back, with and without failures, after kills and clean
  stops. The old build refuses a folder with a failure, and this one still opens it afterward.
- 1,500 forecasts in a row, with one subscriber listening. It heard 1,500 verdicts, and neither memory
  nor the folder kept growing.
- Runs a second apart, with 45 connections of 100 subscriptions at one address. The YES came at once.
- Strangers who fill both ports, with only 1,024 file descriptors. The unit still signed in and
  published.
- 20,000 lines sent at once before a half close, lines at and past both length limits, odd lists of
  tokens, impossible dates, and levels with decimals, hex or Unicode digits and spaces.

A disk that's really full, a power failure and IPv6 still weren't tried.
