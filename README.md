# Transformer Restoration Heat

After a scheduled power cut, every water heater and refrigerator starts at once, and that surge can
overheat a substation's transformer. This command helps the substation's engineer plan when to bring
each feeder back.

You give it a study, which is a file that describes the transformer, its feeders and their outages.
It follows the oil and winding temperatures a minute at a time, and prints a switching timetable.
It also shows the peak temperatures, the peak load and the insulation life used, beside those of
reconnecting everything at once.

## How it plans

This page and the code use a few words in an exact sense.

- A **closing** is any closing of a feeder's breaker that brings the feeder back, whether a timer or
  the operator does it.
- A **reconnection** is a closing that the operator makes. These are what the command plans.
- A **look-ahead** is a trial of the next few hours with one more feeder closed. It includes the
  scheduled cuts and the timers' closings in those hours.
- A waiting feeder **fits** if the transformer would stay under its temperature limit, and break no
  overload limit, for the whole of that feeder's look-ahead.
- The **gap** is the least time that the operator needs from one reconnection to the next.

A feeder is reconnected as soon as its outage has ended, it fits and the gap has passed. Among
feeders that fit, essential ones go first, then those off longest, and then those listed first. A
feeder on a timer can't be held back, so the timetable plans the others around it.

A feeder can be held back by a limit that the timers, or the feeders already on, would break without
it. So even an essential feeder may wait for a timer that isn't due yet.

No room is kept for an essential feeder, so an ordinary feeder that's due sooner can take an
essential one's room, even until the study ends. Ending their outages together lets the essential
one be tried first.

## Running it

From the top of this project, build the command and give it a study. If you name no file, it reads
standard input.

    stet build
    tmp/main examples/winter-evening.json

[That study](examples/winter-evening.json) cuts six feeders until 18:30, and its figures are made
up. It has a gap of 3 minutes, allows 15,000 kVA or more for 30 minutes, and never allows 18,000.
The command prints this report, and exits with 0:

    Switching timetable
    Time              Switch  Feeder        Load kVA  Oil °C  Winding °C  Minutes off  Extra minutes
    2027-07-14 14:00  off     Station Road      6000    51.4        68.4
    2027-07-14 16:00  off     Extension 4          0    49.3        64.4
    2027-07-14 16:00  off     Hillside             0    49.3        64.4
    2027-07-14 16:00  off     Market               0    49.3        64.4
    2027-07-14 16:00  off     Hospital             0    49.3        64.4
    2027-07-14 16:00  off     Water pumps          0    49.3        64.4
    2027-07-14 18:30  on      Hospital          1260    32.0        28.4          150              0
    2027-07-14 18:33  on      Water pumps       2240    31.8        28.8          153              3
    2027-07-14 18:36  on      Station Road      7024    31.7        29.6          276              6
    2027-07-14 18:39  on      Extension 4      12667    32.1        34.0          159              9
    2027-07-14 18:42  on      Market           13948    33.6        43.6          162             12
    2027-07-14 19:07  on      Hillside         17138    45.7        91.3          187             37

    Extra outage
    Feeder        Essential  Extra minutes  For load  For heat  For switching
    Extension 4   no                     9         0         0              9
    Hillside      no                    37        18        10              9
    Station Road  no                     6         0         0              6
    Market        no                    12         0         0             12
    Hospital      yes                    0         0         0              0
    Water pumps   yes                    3         0         0              3

    Heat and aging
                                      This timetable       All at once
    Peak winding °C                            119.8             132.5
      reached at                    2027-07-14 19:34  2027-07-14 19:10
    Peak oil °C                                 63.7              67.9
      reached at                    2027-07-14 20:06  2027-07-14 19:43
    Minutes at or over the limit                   0                40
    Insulation life used, hours                 7.66             26.99
    Peak load kVA                              17138             19102
      reached at                    2027-07-14 19:07  2027-07-14 18:30
    Minutes past an overload limit                 0                29

    This timetable stays under the limit (winding 120 °C, oil 105 °C).
    This timetable keeps to its overload limits.
    The surge may be too low: rebound "homes" ends at 270 minutes, but is used for 276.
    The surge may be too low: rebound "business" ends at 120 minutes, but is used for 162.

Here, reconnecting everything at 18:30 would take the winding to 132.5 °C. The timetable keeps it
under 120 °C, and the longest wait is Hillside's 37 minutes.

| Exit code | Meaning |
|-|-|
| 0 | The timetable stays under the temperature limit and keeps to its overload limits until the study ends, and every feeder is back by then. |
| 1 | The report has a warning: the temperature limit is reached anyway, an overload limit is broken, or a feeder is still off. |
| 2 | The command line or the study is wrong, or can't be read. The message says where. |
| 3 | The report couldn't be written. |
| 141 | The program that was reading the report stopped early, as `head` does. |

## Reading the report

In the timetable, `off` is a scheduled cut, `timer` is a timer's closing and `on` is a reconnection.
Within a minute the cuts come first, then the timers in the order that their feeders are listed, and
then the reconnections. A row's load is that of its minute, after all of that minute's switchings,
rounded down to whole kVA.

An extra minute is one that a feeder spends off outside its scheduled outages. Each is judged after
that minute's reconnections, by the look-ahead that the feeder would have if it were closed too.
It's "For load" if that would break an overload limit, else "For heat" if it would reach the
temperature limit, else "For switching".

"All at once" reconnects each feeder as its outage ends, whatever the limits and the gap. No trip is
simulated in either column.

Life used is in hours at the paper's normal rate of aging, which is at 98 °C for kraft paper and
110 °C for thermally upgraded paper.

## Warnings and notes

The report ends with its verdict. That says whether the timetable keeps to its limits, and has any
of these warnings and notes, in this order. A warning makes the exit code 1, and a note leaves it
alone. They only cover the time that the study does.

### The temperature limit is reached

    WARNING: this timetable first reaches the limit (winding 72 °C) at 2027-07-14 18:15.
    That's outside every look-ahead, and comes from feeders that are already on.

Overheating that's further off than a look-ahead doesn't hold a feeder back. If it follows a
reconnection, lengthen `look_ahead_minutes` and run the study again. Otherwise the feeders that are
on are too much for the transformer, so move some load or schedule another outage.

### An overload limit is broken

    WARNING: this timetable first breaks an overload limit (1300 kVA, 5 min) at 2027-07-14 18:06.

This gives the first minute that breaks a limit, and the first listed limit that it breaks. A run at
high load doesn't hold a feeder back if it only becomes too long after the look-ahead ends. So keep
the look-ahead well above any limit's `minutes`, though a shorter one isn't refused. If it's long
enough already, move some load or schedule another outage.

### Either of those follows a timer

    That follows a timer's closing at 2027-07-14 18:30.

This is the warning's second line if the last `on` or `timer` row before it is a timer's. A row at
the warning's own time counts for overload, but not for heat. The timers may be breaking the limit
by themselves, so try ending their outages at different times, or taking a feeder off its timer.

### A feeder is still off

    WARNING: Farms is still off when the study ends, at 2027-07-14 23:00.

A feeder that never fits stays off, even an essential one, and its extra minutes run to the study's
end. Its row under "Extra outage" says what held it back. Try a later `until`, a shorter outage or
less load on the transformer, or a shorter gap if it waited for switching.

### A look-ahead counted on a later cut

    A look-ahead counted on a later cut. If a cut is late or canceled, plan again.

This note comes if any feeder, even one on a timer, is cut within a reconnection's look-ahead. A
timer's closing has no look-ahead, so it never brings the note. A feeder may only fit because of
that cut, and one that's too large to stay on can get a few minutes of power just before it. The
winding may then be just under its limit and still rising, so a late cut can overheat it. If the
schedule changes, change the study and run it again.

### The study ends too soon

    The study ends too soon, so the peaks and aging may miss some surge.

This note comes if the study ends less than a look-ahead after a closing, even a timer's, or while a
feeder's demand is still more than 1% over normal. It goes by both the timetable and "All at once".
A limit may yet be broken after the end, with no warning. Move `until` later, add air readings to
match, and run the study again.

### A rebound is too short

    The surge may be too low: rebound "homes" ends at 270 minutes, but is used for 276.

A surge stops growing at the last point of its rebound's `growth`, so after a longer outage the real
load and heat may be higher than the report's. The last figure is the longest outage that any
closing with that rebound goes by in this timetable, timers included. That's the time off plus
what's carried over from an earlier outage, rounded down to whole minutes. Each short rebound gets a
line, in the order that `feeders` first names them. Add a point that reaches that far, and run the
study again.

## The study file

It's JSON, so start from [the example](examples/winter-evening.json). Times are local, as in
`2027-07-14 18:30`. `24:00` means 00:00 of the next day, and is printed as that.

| Field | Meaning |
|-|-|
| `from`, `until` | The time to follow. Start some hours before the first outage, and end some hours after the last. |
| `look_ahead_minutes` | How far to look before each reconnection. It's 360 if it's left out. |
| `minutes_between_closings` | The gap, which is the least time from one reconnection to the next, even for an essential feeder. With 5, one at 19:00 lets the next come at 19:05. Cuts and timers neither wait for it nor start it, despite its name. It's 0 if it's left out. |
| `transformer` | The constants of the IEC 60076-7 thermal model, which are listed below. |
| `limit` | `winding_celsius` is the temperature limit for the hot spot. `oil_celsius` is an optional one for the top oil, and then both have to hold. `overloads` is optional too, and is explained below. |
| `air` | Readings, each with `at` and `celsius`, in order. They have to reach from `from` to one look-ahead past `until`. |
| `rebounds` | Named kinds of surge. Each point of `growth` says that after `outage_minutes` off, demand is `peak_factor` times normal for `hold_minutes`. The excess then decays, with the time constant `decay_minutes`. |
| `feeders` | Each has a `name` that doesn't look like another's, the name of its `rebound`, `load_kva`, and optionally `"essential": true` and `"timer": true`, which is explained below. `load_kva` is the normal load at even steps through the day from midnight, so 24 values are hourly and one is constant. |
| `outages` | Each has `from`, `until`, and the names of its `feeders`. Leave those out to cut them all. |

Air, loads and rebounds follow straight lines between the values that are given.

`overloads` is a list in any order, such as
`[{"kva": 15000, "minutes": 30}, {"kva": 18000, "minutes": 0}]`. Each lets the load be at or over
`kva` for at most `minutes` in a row, so 0 means never. Every further minute of that run breaks it,
and a minute under `kva` ends the run. Nothing before the study counts.

`timer` is true or false, and false if it's left out. A feeder on a timer comes back in the minute
that its outage ends, however hot or loaded the transformer is, with a surge like any other's and no
extra minutes. Its closing isn't a reconnection: it isn't ranked, even if the feeder is essential,
it needs no look-ahead, and it neither waits for the gap nor starts one.

| In `transformer` | Meaning |
|-|-|
| `rated_kva` | The rated load. |
| `oil_rise`, `winding_rise` | At the rated load, the rise in kelvin of the top oil over the air, and of the hot spot over the top oil. |
| `loss_ratio` | Load losses at the rated load, over no-load losses (R). |
| `oil_exponent`, `winding_exponent` | The exponents x and y. |
| `oil_minutes`, `winding_minutes` | The time constants. |
| `k11`, `k21`, `k22` | The model's constants for the kind of cooling. With 1 for each, the oil and the winding are simple lags. |
| `paper` | `"kraft"` or `"upgraded"`. |

[NOTES.md](NOTES.md) has the rules that must always hold, and the finer ones.

## How long it takes

Time and memory grow in step with a study's length, which has no cap. A year of three outages a day
on 20 feeders takes about two seconds and 70 MB, and longer if feeders spend much of it waiting.
With a gap of 5 minutes it takes about 40 seconds, since each minute of each wait needs a whole
look-ahead to find its cause. So with a gap, the time grows with `look_ahead_minutes`, and a
look-ahead of a day takes a minute or more.

## How sure it is

`stet prove --thorough` checks the proofs, and `stet test --thorough --scripts` runs the tests.

These are proved for every study:
- The transformer's load in each minute is that of the timetable. Each feeder that's on adds its
  normal load times its surge, once, and one that's off adds nothing. The surge goes by the whole
  time off, and by what was left of the surge before.
- From each reconnection to the end of its look-ahead, the transformer stays under its temperature
  limit and breaks no overload limit, whatever the timetable reconnects later and whichever timers
  close. Outside those look-aheads, it may break a limit.
- A feeder on a timer is off for exactly its scheduled minutes, so it has no extra minutes for any
  cause. Every other feeder comes back only by a reconnection.
- Among waiting feeders that fit, an essential one is reconnected first, then the one that's been
  off longest, and then the one that's listed first.
- Reconnections are never closer than the gap, and only the gap keeps a feeder waiting when it fits.
- In "All at once", each feeder is off for exactly its scheduled minutes.
- No feeder comes back during one of its scheduled outages. Joining outages that touch or overlap
  neither adds a minute to them nor loses one.
- The timetable accounts for every minute that a feeder is off, exactly once. The extra minutes, in
  each row and in a feeder's total, are exactly the minutes off that weren't scheduled.
- Each extra minute is put down to load, heat or switching as "Reading the report" describes, and a
  feeder's three causes add up to exactly its extra minutes.
- The peak temperatures are the highest of any minute, and every minute that isn't under the
  temperature limit is found. A temperature at or over its limit never counts as under it.
- The life used is the sum of each minute's aging, for the study's paper.
- The peak load is the highest of the study's minutes, and its time is the first that has it. The
  minutes that break an overload limit are counted exactly, and the first is found, with the first
  listed limit that it breaks. A load that's at or over a limit always counts as reaching it.
- If a closing's surge goes by more whole minutes than its rebound's last point, the report has a
  note on that rebound, with the longest such outage. Rounding down to those minutes is only tested.
- The search for the last closing before a given time answers with a timer's just when that is the
  last. Giving it each warning's time, and printing the answer, are only tested.
- The report is made from this timetable, "All at once" and the study, and from nothing else.
- Apart from `--help` or a wrong command line, exit code 0 means that during the study the
  temperature limit isn't reached and no overload limit is broken, and that every feeder is on in
  its last minute. Exit code 1 means that one of those isn't so, and the report has at least one
  warning. With either, the whole report was written.

The proofs start from the study once it has been read, and end at the figures that go into the
report. They use the program's own equations, so they don't show that those are right. They also
don't show that a run ends, or that it doesn't crash.

These are only tested:
- The thermal, aging and surge equations, the daily load and the starting temperature, against
  closed forms and figures that were worked out separately. They haven't been compared with a real
  transformer.
- That a load under an overload limit, or under the peak, only counts as reaching it when the
  difference is the arithmetic's rounding. Likewise, that a temperature counts as a figure just when
  it's short of it by less than a billionth of a kelvin.
- Reading the command line and the file, and accepting those that are valid.
- Counting the "Minutes at or over the limit", and picking the first of them for the warning.
- Rounding each figure and printing it in its place, and the order of the rows.
- That heat, overload and each feeder left off get a warning of their own, the wording of the
  warnings and notes, and when the other notes are given. That no rebound gets a needless note or a
  second one, and the order of those notes.
- That a study's time grows in step with its length.
- That both restorations agree with a separate, plain model, on generated studies with many
  transformers, papers, rebounds, overload limits, gaps and timers. The printed timetable, totals,
  causes, comparison, warnings and notes are read back and compared with the model's too.

These are checked on every run: the file's ranges as it's read, and that the temperatures and the
aging don't overflow. A study that fails either is refused.
