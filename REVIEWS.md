# Reviews

The bug below has since been fixed, and the owner has answered both reviews' questions. README.md
and NOTES.md say what holds today.

## 2027-01-07, after timers were added (06d2899)

**No bug found.** Some deliberate rules could still hurt a user, and are listed below.

### What was tried
- 3,000 random studies, against a model written for this review. They had timers, gaps, overload and
  oil limits, both papers, touching and repeated outages, a leap day and a new year. Every row,
  extra minute, cause, peak, life used, note and exit code agreed.
- 500 studies without timers, against the program from before timers. The reports were identical.
- Wrong and odd input: bad and repeated `timer` values, extreme numbers, bad dates, names with
  control or invisible characters, a byte order mark, CRLF, a study given twice, and one cut short
  at every byte. Also a link, a folder, a closed output, and the report piped back in. None panicked.
- Eleven year-long studies on 20 feeders, with up to 20 timers. They took 1 to 13 seconds, or 44
  with a 5-minute gap, and under 70 MB.

### For the owner to decide
Each starts from examples/winter-evening.json, and the times are on 14 July.

1. **An essential feeder can be kept off for hours, with nothing gained.** Put Extension 4,
   Hillside, Station Road and Market on timers, and cut those four from 16:00 to 18:30. Cut Hospital
   from 14:00 to 15:00 and from 18:00 to 22:00, and have no other outage. Let the only overload
   limit be 15,000 kVA for 0 minutes. Hospital stays off from 14:00 to 22:00, with 180 extra minutes
   "For load", because the timers break the limit at 18:30, when it's scheduled to be off anyway.
   With a look-ahead of 200 it's back at 15:00, and the peak load and the 28 minutes past the limit
   are the same. This follows the spec and NOTES.md, but the report doesn't say that the timers are
   the cause. Should a feeder wait for a breach that it adds nothing to?
2. **No room is kept for a timer that's due after the look-ahead.** Put Hillside on a timer, keep it
   off until 19:05, and set the look-ahead to 20. The winding reaches 121.0 °C, with a warning,
   where all at once reaches 118.0. With 240 it stays under the limit. Likewise, with a look-ahead
   of 30 and no timer, a sole limit of 10,000 kVA for 30 minutes is broken for 22 minutes, with a
   warning. Should a look-ahead that's no longer than a limit's `minutes` be refused?
3. **The warning of heat doesn't point to the timers.** Put every feeder on a timer. It says that
   the heat "comes from feeders that are already on", though the cure is to change the timers. The
   ticket asked to keep that wording.
4. **One line of NOTES.md is slightly too strong.** It says that nothing is reconnected "if the
   timers alone would break a limit". Put all but Hospital on timers, cut from 16:00 to 18:30, with
   117.6 °C for the winding as the only limit. Alone, they reach it at 19:06. Yet if Hospital's only
   outages are 16:00 to 16:30 and 17:30 to 23:00, it's reconnected at 16:30 and the peak is 117.5,
   since with `k21` above 1 a small earlier load can lower a later peak. The look-ahead does stay
   under the limit, so the program follows the spec, and it's the note that could change.

These are already settled in NOTES.md, and behave as it says:
- A study that ends too soon can exit with 0. With every feeder on a timer, no overload limits and
  `until` at 18:35, the report says "stays under the limit", with the note that it ends too soon.
  The limit is reached at 18:54.
- A late cut can overheat the winding. In test/small.json, it reaches 123.8 °C if the 23:45 cut
  comes five minutes late. The report has its note about a later cut.
- Ordinary feeders can take an essential one's room. With a sole limit of 9,500 kVA for 0 minutes
  and Hospital's outage ending at 19:30, it waits 26 minutes, behind Hillside's closing at 19:28.

## 2027-01-07, a second look at the same program (6625221)

**One small bug found**, at the exact edge of the temperature limit.

### Bug: a winding that's exactly at its limit can be reported as under it
- **Input.** In examples/winter-evening.json, set `k21` to 1.45, every air reading to 42, `limit` to
  `{"winding_celsius": 120}`, `outages` to `[]`, and `feeders` to
  `[{"name": "A", "rebound": "homes", "load_kva": [10000]}]`. That's a steady rated load, as an
  engineer might use to check the constants by hand.
- **The right answer.** The winding is at 42 + 52 + 26 = 120 °C throughout, whatever `k21` is.
  NOTES.md says that "under the limit" is strict, so the report should have a peak of 120.0, 960
  minutes at or over the limit, a warning and exit code 1. It does with `k21` at 1 or 2.
- **What it did.** It printed 119.9, 0 minutes and "This timetable stays under the limit", and
  exited with 0. With the air at 20, it prints 97.9 for the rated 98.0.
- **How far it goes.** Of 420 such studies, each with its limit at the steady temperature, 38 exited
  with 0. It takes an exact tie, so it's a wrong verdict and no real overheating. Loads at an exact
  limit already have a rule for this in NOTES.md, and temperatures have none.

### What was tried
- 2,000 random studies, each beside versions that should give the same timetable: moved to dates
  from 1206 to 7503, with the outages split and shuffled, with the same daily loads in up to 2,880
  values, in MVA, and with a later `until`. All agreed. With every feeder on a timer, the two
  columns were always equal.
- Printed timetables, replayed as timers in a study that starts earlier or has more points of
  `growth`. A late start never showed a peak more than 0.2 K too low. For `growth`, see below.
- `null`, repeated rebounds, misplaced fields, other ways to write numbers and times, UTF-16 and
  Latin-1, odd command lines, a slow pipe, a closed input and a full disk. None panicked.
- Up to 2,000 feeders, and years with a look-ahead of a whole day.

### For the owner to decide
1. **An outage that's longer than the last point of `growth` gets no note.** In the example, make
   the only outage 14:00 to 18:30 for all, and remove the 270-minute point from `homes`. The report
   has a peak of 116.2 °C, no warning or note, and exit code 0. With that point put back, the same
   switchings reach 144.8 °C and 19,740 kVA. NOTES.md says that the surge stops growing, but
   README.md doesn't, and air readings that stop short are refused. Should the report say when a
   surge came from beyond the last point?
2. **A gap with a long look-ahead is slow.** The first study of test/year.sh, with a look-ahead of
   1,440, takes 2 seconds with no gap and 86 with a 5-minute one. Another year, on 40 feeders with a
   3-minute gap and the usual look-ahead, took 79. README.md gives the reason, but only its 40
   seconds. Is that acceptable for a year's study?
3. **After a very long outage, a brief cut brings back much of the surge.** Take one `homes` feeder
   of 1,000 kVA, and cut it for a minute two hours after it's reconnected. It returns at 1,225 kVA
   if the first outage was 270 minutes, and at 1,771 if it was a day, though both had the same first
   surge. That follows NOTES.md and errs on the hot side. Should what's carried over stop growing at
   the last point too?
4. **A wrong value in a rebound doesn't name the rebound.** Set `decay_minutes` to 0 in `business`.
   The message has `rebounds.*.decay_minutes` and a line number. If the file is all on one line, as
   a script may write it, nothing says which rebound is wrong.
