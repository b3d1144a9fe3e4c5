# Transformer Restoration Heat

After a scheduled power cut, every water heater and refrigerator starts at once. This command
follows a substation transformer's oil and winding temperatures through the cuts and that surge, a
minute at a time, and works out when to reconnect each feeder so that it doesn't overheat.

A feeder is reconnected only when a look-ahead stays under the temperature limit and breaks no
overload limit, and the gap since the last reconnection has passed. Among feeders that fit,
essential ones go first, and then those off longest. The report has a switching timetable, each
feeder's extra outage and its causes, and the peak temperatures, peak load and insulation life used,
beside those of reconnecting everything at once.

No room is kept for an essential feeder, so an ordinary feeder that's due sooner can take an
essential one's room, even until the study ends. Ending their outages together lets the essential
one be tried first.

A feeder on a timer can't be held back, so the timetable plans the others around it.

## Running it

    stet build
    tmp/main examples/winter-evening.json

With no file, it reads standard input. The example's figures are made up. It has 3 minutes between
closings, allows 15,000 kVA or more for 30 minutes, and never allows 18,000. Here is part of
[its report](examples/winter-evening.txt):

    Time              Switch  Feeder        Load kVA  Oil °C  Winding °C  Minutes off  Extra minutes
    2027-07-14 18:30  on      Hospital          1260    32.0        28.4          150              0
    2027-07-14 18:33  on      Water pumps       2240    31.8        28.8          153              3
    2027-07-14 19:07  on      Hillside         17138    45.7        91.3          187             37

    Feeder        Essential  Extra minutes  For load  For heat  For switching
    Hillside      no                    37        18        10              9
    Water pumps   yes                    3         0         0              3

                                      This timetable       All at once
    Peak winding °C                            119.8             132.5
    Insulation life used, hours                 7.66             26.99
    Peak load kVA                              17138             19102
    Minutes past an overload limit                 0                29

A row's load is that of its minute, after all of that minute's switchings, rounded down to whole
kVA.

Each extra minute is judged after that minute's reconnections, by the look-ahead that the feeder
would have if it were closed too. It's "For load" if that would break an overload limit, else "For
heat" if it would reach the temperature limit, else "For switching".

"All at once" reconnects each feeder as its outage ends, whatever the limits and the gap. No trip is
simulated in either column.

Life used is in hours at the paper's normal rate of aging, which is at 98 °C for kraft paper and
110 °C for thermally upgraded paper.

| Exit code | Meaning |
|-|-|
| 0 | The timetable stays under the temperature limit and keeps to its overload limits until the study ends, and every feeder is back by then. |
| 1 | The report has a warning: the temperature limit is reached anyway, an overload limit is broken, or a feeder is still off. |
| 2 | The command line or the study is wrong, or can't be read. The message says where. |
| 3 | The report couldn't be written. |
| 141 | The program that was reading the report stopped early, as `head` does. |

## The study file

It's JSON, so start from [the example](examples/winter-evening.json). Times are local, as in
`2027-07-14 18:30`. `24:00` means 00:00 of the next day, and is printed as that.

| Field | Meaning |
|-|-|
| `from`, `until` | The time to follow. Start some hours before the first outage, and end some hours after the last. |
| `look_ahead_minutes` | How far to look before each reconnection. It's 360 if it's left out. |
| `minutes_between_closings` | The least time from one reconnection to the next, even for an essential feeder. With 5, one at 19:00 lets the next come at 19:05. Cuts neither wait for it nor start it. It's 0 if it's left out. |
| `transformer` | The constants of the IEC 60076-7 thermal model, which are listed below. |
| `limit` | `winding_celsius` for the hot spot, and optionally `oil_celsius` for the top oil and `overloads`, which are explained below. |
| `air` | Readings, each with `at` and `celsius`, in order. They have to reach from `from` to one look-ahead past `until`. |
| `rebounds` | Named kinds of surge. Each point of `growth` says that after `outage_minutes` off, demand is `peak_factor` times normal for `hold_minutes`. The excess then decays, with the time constant `decay_minutes`. |
| `feeders` | Each has a `name` that doesn't look like another's, the name of its `rebound`, `load_kva`, and optionally `"essential": true` and `"timer": true`, which is explained below. `load_kva` is the normal load at even steps through the day from midnight, so 24 values are hourly and one is constant. |
| `outages` | Each has `from`, `until`, and the names of its `feeders`. Leave those out to cut them all. |

Air, loads and rebounds follow straight lines between the values that are given.

A surge stops growing at the last point of `growth`, so after a longer outage the real load and heat
may be higher than the report's. The report then ends with a note, as the example's does:

    The surge may be too low: rebound "homes" ends at 270 minutes, but is used for 276.

The last figure is the longest outage that any closing with that rebound goes by in this timetable,
timers included. That's the time off plus what's carried over from an earlier outage, rounded down
to whole minutes. Each such rebound gets a line, in the order that `feeders` first names them, and
the exit code is left alone. Add a point that reaches that far, and run the study again.

`overloads` is a list in any order, such as
`[{"kva": 15000, "minutes": 30}, {"kva": 18000, "minutes": 0}]`. Each lets the load be at or over
`kva` for at most `minutes` in a row, so 0 means never. Every further minute of that run breaks it,
and a minute under `kva` ends the run. Nothing before the study counts. Keep the look-ahead well
above any `minutes`: if a run only becomes too long after the look-ahead ends, the report warns of
it, but it doesn't hold a feeder back.

`timer` is true or false, and false if it's left out. A feeder on a timer comes back in the minute
that its outage ends, however hot or loaded the transformer is, with a surge like any other's and no
extra minutes. Its closing isn't one of the operator's reconnections: it isn't ranked, even if the
feeder is essential, it needs no look-ahead, and it neither waits for the gap nor starts one. Its
row says `timer` in place of `on`. Within a minute the cuts come first, then the timers in the order
that their feeders are listed, and then the reconnections. Every look-ahead includes the timers that
will close within it, so a feeder, even an essential one, may wait for a timer that isn't due yet.
If the timers break a limit by themselves, the report warns of it.

If the last `on` or `timer` row before a warning of heat or of overload is a timer's, the warning's
second line is as below. A row at the warning's own time counts for overload, but not for heat.

    That follows a timer's closing at 2027-07-14 18:30.

| In `transformer` | Meaning |
|-|-|
| `rated_kva` | The rated load. |
| `oil_rise`, `winding_rise` | At the rated load, the rise in kelvin of the top oil over the air, and of the hot spot over the top oil. |
| `loss_ratio` | Load losses at the rated load, over no-load losses (R). |
| `oil_exponent`, `winding_exponent` | The exponents x and y. |
| `oil_minutes`, `winding_minutes` | The time constants. |
| `k11`, `k21`, `k22` | The model's constants for the kind of cooling. With 1 for each, the oil and the winding are simple lags. |
| `paper` | `"kraft"` or `"upgraded"`. |

[NOTES.md](NOTES.md) has the finer rules, and the questions that the owner has settled.

## How sure it is

Here a reconnection is one that the operator makes, and not a timer's closing. A waiting feeder fits
if the transformer would keep to all of its limits for a whole look-ahead with that feeder closed.
So a feeder can be held back by a limit that the timers, or the feeders already on, would break
without it. A temperature that's short of a limit by less than a billionth of a kelvin has
reached it.

These are proved for every study:
- The transformer's load in each minute is that of the timetable. Each feeder that's on adds its
  normal load times its surge, once, and one that's off adds nothing. The surge goes by the whole
  time off, and by what was left of the surge before.
- From each reconnection to the end of its look-ahead, the transformer stays under its temperature
  limit and breaks no overload limit, whatever the timetable reconnects later and whichever timers
  close. Outside those look-aheads, it may break a limit.
- A feeder on a timer is off for exactly its scheduled minutes, so it has no extra minutes for any
  cause. Every other feeder comes back only by a reconnection.
- Among waiting feeders that fit, an essential one is reconnected first, then the one that's been
  off longest, and then the one that's listed first.
- Reconnections are never closer than the gap, and only the gap keeps a feeder waiting when it fits.
- In "All at once", each feeder is off for exactly its scheduled minutes.
- No feeder comes back during one of its scheduled outages. Joining outages that touch or overlap
  neither adds a minute to them nor loses one.
- The timetable accounts for every minute that a feeder is off, exactly once. The extra minutes, in
  each row and in a feeder's total, are exactly the minutes off that weren't scheduled.
- Each extra minute is put down to load, heat or switching as "Running it" describes, and a feeder's
  three causes add up to exactly its extra minutes.
- The peak temperatures are the highest of any minute, and every minute that isn't under the
  temperature limit is found. A temperature at or over its limit never counts as under it.
- The life used is the sum of each minute's aging, for the study's paper.
- The peak load is the highest of the study's minutes, and its time is the first that has it. The
  minutes that break an overload limit are counted exactly, and the first is found, with the first
  listed limit that it breaks. A load that's at or over a limit always counts as reaching it.
- If a closing's surge goes by more whole minutes than its rebound's last point, the report has a
  note on that rebound, with the longest such outage. Rounding down to those minutes is only tested.
- The search for the last closing before a given time answers with a timer's just when that is the
  last. Giving it each warning's time, and printing the answer, are only tested.
- The report is made from this timetable, "All at once" and the study, and from nothing else.
- Apart from `--help` or a wrong command line, exit code 0 means that during the study the
  temperature limit isn't reached and no overload limit is broken, and that every feeder is on in
  its last minute. Exit code 1 means that one of those isn't so, and the report has at least one
  warning. With either, the whole report was written.

The proofs start from the study once it has been read, and end at the figures that go into the
report. They use the program's own equations, so they don't show that those are right. They also
don't show that a run ends, or that it doesn't crash.

These are only tested:
- The thermal, aging and surge equations, the daily load and the starting temperature, against
  closed forms and figures that were worked out separately. They haven't been compared with a real
  transformer.
- That a load under an overload limit, or under the peak, only counts as reaching it when the
  difference is the arithmetic's rounding. Likewise, that a temperature counts as a figure just when
  it's short of it by less than a billionth of a kelvin.
- Reading the command line and the file, and accepting those that are valid.
- Counting the "Minutes at or over the limit", and picking the first of them for the warning.
- Rounding each figure and printing it in its place, and the order of the rows.
- That heat, overload and each feeder left off get a warning of their own, the wording of the
  warnings and notes, and when the other notes are given. That no rebound gets a needless note or a
  second one, and the order of those notes.
- That a study's time grows in step with its length.
- That both restorations agree with a separate, plain model, on generated studies with many
  transformers, papers, rebounds, overload limits, gaps and timers. The printed timetable, totals,
  causes, comparison, warnings and notes are read back and compared with the model's too.

These are checked on every run: the file's ranges as it's read, and that the temperatures and the
aging don't overflow. A study that fails either is refused. A year of three outages a day on 20
feeders takes about two seconds and 70 MB, and longer if feeders spend much of it waiting. With 5
minutes between closings it takes about 40 seconds, since each minute of each wait needs a whole
look-ahead to find its cause. So with a gap, the time grows with `look_ahead_minutes`, and a
look-ahead of a day takes a minute or more. Time and memory grow in step with a study's length,
which has no cap.
