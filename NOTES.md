# Notes

## Open questions
None.

## Rules that must always hold
1. An early verdict is the one that the complete forecast would give me.
2. I hear a verdict as soon as the unfinished runs can't change it, and only once.
3. Each run counts once, however often it's sent.
4. Runs from different forecasts, or for another station, are never mixed into my counts.
5. My duration is met only by an unbroken stretch above my height.
6. A run that the broker has confirmed, or has counted in a verdict, is never lost or changed by a
   crash.
7. Only the forecasting unit can publish.
8. Every saved series fits its forecast, and forecasts and each station's arrivals are numbered with
   no gap. Subscriptions rely on both, and would wait at a gap without saying so.
9. No one subscriber's address can lock me out, hold up my verdict for more than five seconds, or keep
   the broker busy, however its connections end. A subscriber who's let in has the memory that they
   need, and isn't thrown out for a newcomer.
10. A missing reading is never accepted as a water level, wherever in the line it stands. One that an
    earlier version confirmed stays, by rule 6.
11. A line that's refused for what it says changes nobody's counts, and doesn't stop me from sending
    the right one. I may have to reconnect, if it was an unknown command or a bad token. A
    subscriber's refused commands still count toward their address's limits, by rule 9. A malformed one
    counts toward its work, but not its 5,000 commands.
12. Periods never hide a surge. A run that exceeds for a plain subscription exceeds in every period
    that its stretch overlaps, and in no period that no such stretch overlaps.
13. I never get NO for a period that the forecast doesn't span.
14. Each period's answer comes once, as soon as it's certain, and is the one that the complete
    forecast would give.
15. Asking for 100 periods doesn't hold other people up for longer than 100 plain subscriptions do.
    That's about the whole hold-up, and not the longest pause.
16. Once the broker has confirmed FAILED, nobody waits for that run, even after a crash.
17. Sending FAILED again changes nobody's counts.
18. A forecast always has a run that hasn't failed.
19. Data that fitted in memory before a restart still fits after it.
20. A start that drops an unfinished end of the data always warns of it.

## Other rules
- A stretch is measured from its first reading above the height to its last, so four readings ten
  minutes apart last 30 minutes. Nothing is assumed about the water between a low reading and a high
  one, so the real stretch can be up to two steps longer.
- A level that equals the height isn't above it.
- Exactly the fraction is enough. Half of 50 runs is 25, and half of 51 is 26.
- If a forecast is shorter than the duration, the verdict is NO, and is sent before any run arrives.
  So is each reached period's NO or PARTIAL.
- A stretch ends where the forecast does. So a spanned period near either end can get NO, though the
  water is high there and might have lasted for the duration in a longer forecast.
- A period that lies between two readings only exceeds if both are in the stretch.
- Periods keep the seconds of their `start`, and aren't rounded to a forecast's readings.
- If a connection takes in several runs at once, the periods that they decide come earliest first,
  whichever run decided each.
- A SUBSCRIBE with periods is one command toward its address's limit on commands. Its periods keep
  their places even when they're answered, or no forecast reaches them.
- A run that never finishes, or is never sent whole, stays pending until FAILED takes it out. If that
  never comes and the verdict depends on it, the subscriber gets EXPIRED when the forecast expires.
- The complete forecast at a station is every run but those that failed before sending their levels
  there. So two stations of one forecast may have different numbers of runs.
- FAILED is accepted for a run that has sent all of its levels, and changes no counts. `last_run`
  goes by the runs that haven't failed, whatever levels the failed ones had sent.
- A verdict doesn't mention failed runs, so it may rest on very few.
- A failure can't be taken back, since a verdict may rest on it.
- A saved run can't be corrected, since a verdict may rest on it. Publish a new forecast.
- A new forecast doesn't replace the last. Each gets its own verdict, and stays live until there are
  16 newer ones. Its age doesn't matter, so a new subscriber may hear about a surge that's over.
- An expired forecast keeps its runs for a margin of four more forecasts. A connection that's held up
  from before the deciding run until they're removed, which is at least five announcements, gets
  EXPIRED in place of its verdict.
- Subscribers need no token, so anyone who can reach the port may subscribe. The limits are for each
  address, so about ten addresses together can keep the broker busy, and a few can take all of its
  connections.
- No subscriber's address is without limits. A very busy one hears late, so that it can't keep
  everyone else late. Its connections wait in one line, so a light one waits for a heavy neighbor.
  That wait counts as being held up, if forecasts are removed meanwhile.
- A data folder is trusted if it passes the store's own check for damage. Its rows aren't checked at
  startup, since one bad row would then stop every verdict.
- Only the start that drops an unfinished end warns of it. An end that the disk can't read counts too.
- Names are case-sensitive, and so are commands.
- `missing_level` ranks where `bad_level` does: after a malformed name, run or station, and before
  any refusal that depends on what's saved, such as `unknown_forecast`, `wrong_count` or `conflict`.
- A forecast's stations may be listed in any order, and it's still the same forecast.
- A name is never used for a second forecast, even after the first has expired. So announcements are
  kept for good, though their runs aren't.
- A subscriber who stops reading for a minute while lines are waiting is disconnected.
- A client that closes its sending side, as `nc -N` does, has ended its connection and its
  subscriptions. A blank line is an unknown command, so it ends them too.
- When memory or the disk is short, LEVELS and FAILED get `ERR try_again`. FORECAST may still work,
  since it's what frees an old forecast's room.
