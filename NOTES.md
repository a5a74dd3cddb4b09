# Notes

## Open questions
None.

## Rules that must always hold
1. I hear each answer once, as soon as the unfinished runs can't change it, and it's the one that the
   complete forecast would give me. That goes for a whole forecast, and for each of my periods.
2. Each run counts once. Sending its levels or its FAILED again changes nobody's counts.
3. Runs from different forecasts, or for another station, are never mixed into my counts.
4. My duration is met only by an unbroken stretch above my height.
5. Periods never hide a surge. A run that exceeds for a plain subscription exceeds in every period
   that its stretch overlaps, and in no period that no such stretch overlaps.
6. I never get NO for a period that the forecast doesn't span.
7. A run or a FAILED that the broker has confirmed, or has counted in a verdict, is never lost or
   changed by a crash. A start that drops an unfinished end of the data always warns of it.
8. Once the broker has confirmed FAILED, nobody waits for that run. But a forecast always has a run
   that hasn't failed.
9. A missing reading is never accepted as a water level, wherever in the line it stands. One that an
   earlier version confirmed stays, by rule 7.
10. Only the forecasting unit can publish.
11. A line that's refused for what it says changes nobody's counts, and doesn't stop me from sending
    the right one, though I may have to reconnect.
12. Every saved series fits its forecast, and forecasts and each station's arrivals are numbered with
    no gap. Subscriptions rely on both, and would wait at a gap without saying so.
13. No one subscriber's address can lock me out, hold up my verdict for more than five seconds, or keep
    the broker busy, even by commands that are refused, and however its connections end. Its 100
    periods hold me up for no longer in all than 100 plain subscriptions would.
14. A subscriber who's let in has the memory that they need, and isn't thrown out for a newcomer.
15. Data that fitted in memory before a restart still fits after it.

## Other rules
Verdicts:
- A level that equals the height isn't above it.
- Periods keep the seconds of their `start`, and aren't rounded to a forecast's readings.
- A forecast's age doesn't matter, so a new subscriber may hear about a surge that's over.

Publishing:
- A forecast's stations may be listed in any order, and it's still the same forecast.
- A name is never used for a second forecast, even after the first has expired. So announcements are
  kept for good, though their runs aren't.
- FAILED is accepted for a run that has sent all of its levels, and changes no counts. `last_run`
  goes by the runs that haven't failed, whatever levels the failed ones had sent.
- `missing_level` ranks where `bad_level` does: after a malformed name, run or station, and before
  any refusal that depends on what's saved, such as `unknown_forecast`, `wrong_count` or `conflict`.
- When memory or the disk is too short for LEVELS and FAILED, FORECAST may still work, since it's what
  frees an old forecast's room.
- Only the start that drops an unfinished end warns of it. An end that the disk can't read counts too.

Connections:
- Names are case-sensitive, and so are commands.
- Subscribers need no token, so anyone who can reach the port may subscribe. The limits are for each
  address, so about ten addresses together can keep the broker busy, and a few can take all of its
  connections.
- A SUBSCRIBE with periods is one command toward its address's limit on commands. Its periods keep
  their places even when they're answered, or no forecast reaches them.
- A subscriber who stops reading for a minute while lines are waiting is disconnected.
- A client that closes its sending side, as `nc -N` does, has ended its connection and its
  subscriptions. A blank line is an unknown command, so it ends them too.
