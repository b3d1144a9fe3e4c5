# Notes

## Rules that must always hold
1. After I reconnect a feeder, the transformer stays under its temperature limit and breaks no
   overload limit for the whole look-ahead, whatever else the timetable has me reconnect meanwhile,
   and whichever timers close.
2. Among feeders that fit, essential ones go first, and then those that have been off longest.
3. Reconnections are never closer than my gap, and the gap is the only thing that keeps a feeder
   waiting when it fits.
4. No feeder is reconnected during one of its scheduled outages.
5. A feeder's extra outage is exactly the whole minutes that it's off outside the schedule, and its
   three causes add up to exactly that.
6. The peaks and the insulation life that I'm shown are those of the timetable that I'm shown, and
   reconnecting everything at once is worked out in the same way.
7. If the timetable overheats the transformer anyway, breaks an overload limit at any time in the
   study, or leaves a feeder off, I'm told.
8. A feeder on a timer is off for exactly its scheduled minutes. A timer's closing isn't one of my
   reconnections, so rules 1 to 3 neither hold it back nor rank it.
9. If a surge in my timetable goes by more whole minutes than its rebound's last point, I'm told.
10. A temperature at or over its limit never counts as under it.
11. A warning names a timer's closing only if that's the last closing before it.

## Other rules

### Limits and look-aheads
- "Under the limit" is strict. Temperatures are checked at whole minutes, from the moment of
  reconnection on, and are printed rounded down to a tenth of a degree.
- A look-ahead's loads are those of the `look_ahead_minutes` minutes that begin with the
  reconnection's own. A run at or over an overload limit that began earlier counts whole.
- Only the look-ahead with the feeder closed counts. So the feeder waits for a limit that's broken
  during its own next cut, and is reconnected if it fits, even if the timers alone would break one.
- With no gap, several feeders may be reconnected in the same minute. Each one's look-ahead includes
  those before. The first reconnection of a study waits for no gap.
- Aging has no say in the order. With a short look-ahead, a timetable can run hotter and use more
  life than reconnecting everything at once, as the report then shows.
- A minute counts as at or over the limit by the temperature that it ends with. So a transformer
  that's too hot only at the study's very start gets a warning, but a count of 0.
- A minute that breaks several overload limits counts once.
- A value that's only short of a figure by the arithmetic's rounding counts as that figure, as 400
  kVA times 2.3 counts as 920. It has to be short by less than:
  - a billionth of a kelvin, for both temperature limits, in look-aheads too, and for rounding down
    to a tenth;
  - a trillionth of the figure, for overload limits, for rounding down to whole kVA, and for the
    first minute that has the peak load;
  - a billionth of a minute, for the outage in the note that a surge may be too low.

### Outages and surges
- A feeder's outages that touch or overlap are one outage. One that's still waiting when its next
  outage starts has been off since the first.
- The surge goes by the whole time off, so waiting makes it larger. It grows from nothing to the
  first point of `growth`.
- If a feeder is cut again before its surge has decayed, the share of the surge that's left carries
  that share of the earlier outage into the next surge. That's a share of the whole outage, even one
  that was longer than the last point of `growth`.

### The transformer
- At the start, the transformer has settled at the normal load and the air of that minute.
- It stays energized when every feeder is off, so its core still warms the oil.
- Feeders' kVA are simply added, as if they all had the same power factor.
- The hot spot may be cooler than the top oil. With `k21` above 1, the standard's equations put it
  there after the load drops: by 16 K in test/small.json's transformer, 40 minutes after a cut from
  its rated load.

### The study file
- An outage has to start within the study, and end before the study does.
- Feeders' names have to differ by more than spacing, invisible characters or how an accent was
  typed. Capitals count as different, and so do letters from other alphabets that look the same.
- A mistake inside a rebound is refused with the rebound's name, of which 100 bytes at most are
  shown. A file that isn't JSON at all is refused by its line and column, wherever the slip is.
- Every day has 1,440 minutes, since South Africa has no clock changes. The calendar ends with the
  year 9999, so `9999-12-31 24:00` is refused like any later time.
