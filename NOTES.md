# Notes

## Open questions about the spec
None. Those that were open are settled, and are at the end of this page.

## Rules that must always hold
1. After I reconnect a feeder, the transformer stays under its temperature limit and breaks no
   overload limit for the whole look-ahead, whatever else the timetable has me reconnect meanwhile,
   and whichever timers close.
2. Among feeders that fit, essential ones go first, and then those that have been off longest.
3. Reconnections are never closer than my gap, and the gap is the only thing that keeps a feeder
   waiting when it fits.
4. No feeder is reconnected during one of its scheduled outages.
5. A feeder's extra outage is exactly the whole minutes that it's off outside the schedule, and its
   three causes add up to exactly that.
6. The peaks and the insulation life that I'm shown are those of the timetable that I'm shown, and
   reconnecting everything at once is worked out in the same way.
7. If the timetable overheats the transformer anyway, breaks an overload limit at any time in the
   study, or leaves a feeder off, I'm told.
8. A feeder on a timer is off for exactly its scheduled minutes. A timer's closing isn't one of my
   reconnections, so rules 1 to 3 neither hold it back nor rank it.
9. If a surge in my timetable goes by more whole minutes than its rebound's last point, I'm told.
10. A temperature at or over its limit never counts as under it.
11. A warning names a timer's closing only if that's the last closing before it.

## Other rules
- "Under the limit" is strict, and includes the moment of reconnection. Temperatures are checked at
  whole minutes, and are printed rounded down to a tenth of a degree.
- A temperature that's short of a figure by less than a billionth of a kelvin counts as that figure.
  That goes for both limits, in look-aheads too, and for rounding down to a tenth.
- If two feeders are equal in priority, the one that's listed first goes first.
- Feeders' names have to differ by more than spacing, invisible characters or how an accent was
  typed. Capitals count as different, and so do letters from other alphabets that look the same.
- With no gap, several feeders may be reconnected in the same minute. Each one's look-ahead includes
  those before. The first reconnection of a study waits for no gap.
- A look-ahead's loads are those of the `look_ahead_minutes` minutes that begin with the
  reconnection's own. A run at or over an overload limit that began earlier counts whole.
- A look-ahead includes every timer that closes within it, as rule 1 needs. So a feeder, even an
  essential one, can wait for a timer that isn't due yet.
- A timer's closing never brings the note that a look-ahead counted on a later cut. The cut of a
  feeder on a timer does, like any other, if it's within the look-ahead of one of my reconnections.
- A minute that breaks several overload limits counts once. The warning is of the first such minute,
  and names the first listed limit that it breaks.
- A load that's short of a figure by less than a trillionth of it counts as that figure, since the
  arithmetic makes 400 kVA times 2.3 a hair under 920. That goes for overload limits, for rounding
  down to whole kVA, and for the first minute that has the peak load.
- A feeder that never fits stays off, even an essential one. Its extra outage runs to the study's end.
- A feeder's outages that touch or overlap are one outage. One that's still waiting when its next
  outage starts has been off since the first.
- An outage has to start within the study, and end before the study does.
- The surge goes by the whole time off, so waiting makes it larger. It grows from nothing to the first
  point of `growth`.
- For the note that a surge may be too low, an outage that's short of a whole minute by less than a
  billionth of one counts as that minute, since that's only the arithmetic's rounding.
- If a feeder is cut again before its surge has decayed, the share of the surge that's left carries
  that share of the earlier outage into the next surge.
- At the start, the transformer has settled at the normal load and the air of that minute.
- The transformer stays energized when every feeder is off, so its core still warms the oil.
- Feeders' kVA are simply added, as if they all had the same power factor.
- A minute counts as at or over the limit by the temperature that it ends with. So a transformer
  that's too hot only at the study's very start gets a warning, but a count of 0.
- The peaks, the aging and the warnings only cover the study. So the report says that it ends too soon
  if, in the timetable or in the comparison, a look-ahead is still running or a feeder's demand is
  still more than 1% over normal. The comparison takes no notice of timers, so the note also comes
  if a timer closes less than a look-ahead before the end.
- A mistake inside a rebound is refused with the rebound's name, of which 100 bytes at most are
  shown. A file that isn't JSON at all is refused by its line and column, wherever the slip is.
- Every day has 1,440 minutes, since South Africa has no clock changes.
- The calendar ends with the year 9999, so `9999-12-31 24:00` is refused like any later time.

### Settled by the owner
- An ordinary feeder may go ahead of an essential one that doesn't fit yet, and no room is kept for
  an essential feeder whose outage is about to end.
- The look-ahead is six hours unless the engineer sets it. Overheating that's further off doesn't
  hold a feeder back, but the report warns of it if it comes before the study ends.
- A feeder waits while its own look-ahead breaks a limit, even one that it adds nothing to, as when
  timers break it during the feeder's next cut. Only the look-ahead with that feeder closed counts,
  so it's reconnected if that keeps to the limits, even if the timers alone wouldn't.
- A short look-ahead isn't refused, even if it's no longer than an overload limit's `minutes`.
- What's carried over into the next surge isn't capped at the last point of `growth`.
- The look-ahead counts on later scheduled cuts, and the report says when one includes a cut. So a
  feeder that's too large to stay on can get a few minutes of power just before its next cut. The
  winding may then be just under its limit and still rising, so a cut that's late can overheat it.
- Aging has no say in the order. With a short look-ahead, a timetable can run hotter and use more
  life than reconnecting everything at once, as the report then shows.
- The hot spot may be cooler than the top oil. With `k21` above 1, the standard's equations put it
  there after the load drops: by 16 K in test/small.json's transformer, 40 minutes after a cut from
  its rated load.
- The winding's hot spot always has a temperature limit. The engineer may give one for the top oil
  too, and then both have to hold.
- "The study ends too soon" leaves the exit code alone, and a study's length has no cap.
