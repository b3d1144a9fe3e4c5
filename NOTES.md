# Notes

## Open questions about the spec
- **May an ordinary feeder go ahead of an essential one that doesn't fit yet?** The spec ranks only
  "among feeders that fit", so it may. Its heat can then keep the essential feeder off for longer.
  Nor is room kept for an essential feeder whose outage is about to end. In test/small.json, give
  Clinic 440 kVA and Flats 200, and cut each once from 19:00. If both are due at 21:01, Clinic is back
  at once and Flats waits 20 minutes. If Flats is due a minute sooner, Clinic never comes back. The
  alternative is to hold an ordinary feeder back when it would stop an essential one from fitting.
- **How far is the look-ahead?** The spec doesn't say. It's six hours unless the engineer sets it.
  Overheating that's further off doesn't hold a feeder back, but the report warns of it if it comes
  before the study ends.
- **May the look-ahead count on later scheduled cuts?** It does, or a feeder would be held off for an
  evening peak that it's going to miss. So a feeder that's too large to stay on can get a few
  minutes of power just before its next cut. The report says when a look-ahead includes a cut.
  The winding may be just under its limit, and still rising, when that cut is due, so a cut that's
  minutes late can overheat it. The alternative is to look ahead as if no cut were coming.
- **Should aging have a say in the order?** Only the temperature limit does. With a short look-ahead,
  a timetable can run hotter and use more life than reconnecting everything at once, as the report
  then shows. The alternative is a limit on the life used in a look-ahead.
- **May the hot spot be cooler than the top oil?** With `k21` above 1, the standard's equations put it
  there after the load drops: by 16 K in test/small.json's transformer, 40 minutes after a cut from
  its rated load. The look-ahead and the report take that as it is. The alternative is never to count
  it as cooler than the oil.
- **Which temperature has the limit?** The winding's hot spot always does. The engineer may give one
  for the top oil too, and then both have to hold.

## Rules that must always hold
1. After I reconnect a feeder, the transformer stays under its limit for the whole look-ahead,
   whatever else the timetable has me reconnect meanwhile.
2. Among feeders that fit, essential ones go first, and then those that have been off longest.
3. Nobody is kept in the dark when their feeder fits.
4. No feeder is reconnected during one of its scheduled outages.
5. A feeder's extra outage is exactly the whole minutes that it's off outside the schedule.
6. The peaks and the insulation life that I'm shown are those of the timetable that I'm shown, and
   reconnecting everything at once is worked out in the same way.
7. If the timetable overheats the transformer anyway, or leaves a feeder off, I'm told.

## Other rules
- "Under the limit" is strict, and includes the moment of reconnection. Temperatures are checked at
  whole minutes, and are printed rounded down to a tenth of a degree.
- If two feeders are equal in priority, the one that's listed first goes first.
- Feeders' names have to differ by more than spacing, invisible characters or how an accent was
  typed. Capitals count as different, and so do letters from other alphabets that look the same.
- Several feeders may be reconnected in the same minute. Each one's look-ahead includes those before.
- A feeder that never fits stays off, even an essential one. Its extra outage runs to the study's end.
- A feeder's outages that touch or overlap are one outage. One that's still waiting when its next
  outage starts has been off since the first.
- An outage has to start within the study, and end before the study does.
- The surge goes by the whole time off, so waiting makes it larger. It grows from nothing to the first
  point of `growth`, and doesn't grow past the last.
- If a feeder is cut again before its surge has decayed, the share of the surge that's left carries
  that share of the earlier outage into the next surge.
- At the start, the transformer has settled at the normal load and the air of that minute.
- The transformer stays energized when every feeder is off, so its core still warms the oil.
- Feeders' kVA are simply added, as if they all had the same power factor.
- A minute counts as at or over the limit by the temperature that it ends with. So a transformer
  that's too hot only at the study's very start gets a warning, but a count of 0.
- The peaks, the aging and the warnings only cover the study. So the report says that it ends too soon
  if, in the timetable or in the comparison, a look-ahead is still running or a feeder's demand is
  still more than 1% over normal. That doesn't change the exit code.
- Every day has 1,440 minutes, since South Africa has no clock changes.
