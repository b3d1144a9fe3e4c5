# Reviews

## 2027-01-07, after timers were added (06d2899)

**No bug found.** Some deliberate rules could still hurt a user, and are listed below.

### What was tried
- 3,000 random studies, against a model written for this review. They had timers, gaps, overload and
  oil limits, both papers, touching and repeated outages, a leap day and a new year. Every row,
  extra minute, cause, peak, life used, note and exit code agreed.
- 500 studies without timers, against the program from before timers. The reports were identical.
- Wrong and odd input: bad and repeated `timer` values, extreme numbers, bad dates, names with
  control or invisible characters, a byte order mark, CRLF, a study given twice, and one cut short
  at every byte. Also a link, a folder, a closed output, and the report piped back in. None panicked.
- Eleven year-long studies on 20 feeders, with up to 20 timers. They took 1 to 13 seconds, or 44
  with a 5-minute gap, and under 70 MB.

### For the owner to decide
Each starts from examples/winter-evening.json, and the times are on 14 July.

1. **An essential feeder can be kept off for hours, with nothing gained.** Put Extension 4,
   Hillside, Station Road and Market on timers, and cut those four from 16:00 to 18:30. Cut Hospital
   from 14:00 to 15:00 and from 18:00 to 22:00, and have no other outage. Let the only overload
   limit be 15,000 kVA for 0 minutes. Hospital stays off from 14:00 to 22:00, with 180 extra minutes
   "For load", because the timers break the limit at 18:30, when it's scheduled to be off anyway.
   With a look-ahead of 200 it's back at 15:00, and the peak load and the 28 minutes past the limit
   are the same. This follows the spec and NOTES.md, but the report doesn't say that the timers are
   the cause. Should a feeder wait for a breach that it adds nothing to?
2. **No room is kept for a timer that's due after the look-ahead.** Put Hillside on a timer, keep it
   off until 19:05, and set the look-ahead to 20. The winding reaches 121.0 °C, with a warning,
   where all at once reaches 118.0. With 240 it stays under the limit. Likewise, with a look-ahead
   of 30 and no timer, a sole limit of 10,000 kVA for 30 minutes is broken for 22 minutes, with a
   warning. Should a look-ahead that's no longer than a limit's `minutes` be refused?
3. **The warning of heat doesn't point to the timers.** Put every feeder on a timer. It says that
   the heat "comes from feeders that are already on", though the cure is to change the timers. The
   ticket asked to keep that wording.
4. **One line of NOTES.md is slightly too strong.** It says that nothing is reconnected "if the
   timers alone would break a limit". Put all but Hospital on timers, cut from 16:00 to 18:30, with
   117.6 °C for the winding as the only limit. Alone, they reach it at 19:06. Yet if Hospital's only
   outages are 16:00 to 16:30 and 17:30 to 23:00, it's reconnected at 16:30 and the peak is 117.5,
   since with `k21` above 1 a small earlier load can lower a later peak. The look-ahead does stay
   under the limit, so the program follows the spec, and it's the note that could change.

These are already settled in NOTES.md, and behave as it says:
- A study that ends too soon can exit with 0. With every feeder on a timer, no overload limits and
  `until` at 18:35, the report says "stays under the limit", with the note that it ends too soon.
  The limit is reached at 18:54.
- A late cut can overheat the winding. In test/small.json, it reaches 123.8 °C if the 23:45 cut
  comes five minutes late. The report has its note about a later cut.
- Ordinary feeders can take an essential one's room. With a sole limit of 9,500 kVA for 0 minutes
  and Hospital's outage ending at 19:30, it waits 26 minutes, behind Hillside's closing at 19:28.
