# Notes

## Open questions
SPEC.md leaves these open. Each says what the program does for now.
- **How long is a stretch?** It's measured from its first reading above the height to its last, so
  four readings ten minutes apart last 30 minutes. Nothing is assumed about the water between a low
  reading and a high one, so the real stretch can be up to two steps longer.
- **Is a level that equals the height above it?** No.
- **Is exactly the fraction enough?** Yes. Half of 50 runs is 25, and half of 51 is 26.
- **What if a forecast is shorter than the duration?** No run can meet it, so the verdict is NO, and
  is sent before any run arrives.
- **What if a run never finishes?** It stays pending, and is never counted for either side. A verdict
  that depends on it is never sent, and the subscriber gets EXPIRED when the forecast expires.
- **Can a run be corrected?** No, since a verdict may rest on it. Publish a new forecast.
- **Does a new forecast replace the last?** No. Each gets its own verdict, and stays live until there
  are 16 newer ones. Its age doesn't matter, so a new subscriber may hear about a surge that's over.
- **How far behind may a subscriber fall?** A forecast's runs are removed once there are 20 newer
  ones. A connection that's held up from before the deciding run until then, which is at least five
  announcements, gets EXPIRED in place of its verdict. Keeping runs longer takes more memory.
- **Who may subscribe?** Anyone who can reach the port. The limits are for each address, so about ten
  addresses together can keep the broker busy, and a few can take nearly all of its connections.
  Only tokens for subscribers, or a firewall, would stop that.
- **May a very busy address hear late?** Yes, so that it can't make everyone else late. It takes
  thousands of subscriptions while runs pour in, or a flood of commands. The alternative is a list of
  addresses that have no limit.
- **Is a data folder trusted?** Yes, if it passes the store's own check for damage. Checking rule 8 at
  startup would also catch rows from a faulty build, but one bad row would then stop every verdict.

## Rules that must always hold
1. An early verdict is the one that the complete forecast would give me.
2. I hear a verdict as soon as the unfinished runs can't change it, and only once.
3. Each run counts once, however often it's sent.
4. Runs from different forecasts, or for another station, are never mixed into my counts.
5. My duration is met only by an unbroken stretch above my height.
6. A run that the broker has confirmed, or has counted in a verdict, is never lost or changed by a
   crash.
7. Only the forecasting unit can publish.
8. Every saved series fits its forecast, and forecasts and each station's arrivals are numbered with
   no gap. Subscriptions rely on both, and would wait at a gap without saying so.
9. No one subscriber's address can keep the broker busy, and a subscriber who's let in has the memory
   that they need.
10. A missing reading is never accepted as a water level, wherever in the line it stands. One that an
    earlier version confirmed stays, by rule 6.
11. A line that's refused for what it says changes nobody's counts, and doesn't stop me from sending
    the right one.

## Other rules
- Names are case-sensitive, and so are commands.
- `missing_level` ranks where `bad_level` does: after a malformed name, run or station, and before
  any refusal that depends on what's saved, such as `unknown_forecast`, `wrong_count` or `conflict`.
- A forecast's stations may be listed in any order, and it's still the same forecast.
- A name is never used for a second forecast, even after the first has expired. So announcements are
  kept for good, though their runs aren't.
- A subscriber who stops reading for a minute while lines are waiting is disconnected.
- A client that closes its sending side, as `nc -N` does, has ended its connection and its
  subscriptions. A blank line is an unknown command, so it ends them too.
- When memory or the disk is short, LEVELS gets `ERR try_again`. FORECAST may still work, since it's
  what frees an old forecast's room.
