// The report that the engineer reads.
import printf
import unicode
import ./outcome { Interruption, Outcome }
import ./overload { reaches }
import ./overrun { Overrun }
import ./study { Study }
import ./thermal { is_under }

pub fn render(study: Study, staged: Outcome, at_once: Outcome) -> Text {
  claim if not staged.is_sound() { result.contains("WARNING") }
  claim every it in staged.overruns { result.contains(note_on(it)) }

  [
    "Switching timetable\n{timetable(study, staged)}",
    "Extra outage\n{extra_outage(study, staged)}",
    "Heat and aging\n{comparison(study, staged, at_once)}",
    verdict(study, staged, at_once),
  ].join("\n")
}

// Within a minute, the rows come in this order.
type Switch = off | timer | on

type Switching { minute: Size, switch: Switch, interruption: Interruption }

// Cuts and timers go by their feeders' places in the study. Reconnections in one minute all rank
// the same, so a stable sort leaves them in the order that they were made.
fn Switching.rank(self) -> (Size, Int, Size) {
  (@minute, Int(@switch), if @switch is :on { 0 } else { @interruption.feeder })
}

fn switchings(interruptions: [Interruption]) -> List<Switching> {
  var all = List<Switching>()
  for interruption in interruptions {
    all.push(Switching { minute: interruption.off_at, switch: :off, interruption })
    minute = interruption.on_at else continue
    switch: Switch = if interruption.by_timer { :timer } else { :on }
    all.push(Switching { minute, switch, interruption })
  }

  all.sort_by(it => it.rank())
  all
}

fn timetable(study: Study, staged: Outcome) -> Text {
  if staged.interruptions.is_empty() { return "No outage is scheduled.\n" }

  var rows: List<List<Text>> = [
    [
      "Time", "Switch", "Feeder", "Load kVA", "Oil °C", "Winding °C", "Minutes off",
      "Extra minutes",
    ],
  ]
  for it in switchings(staged.interruptions) { rows.push(it.cells(study, staged)) }
  unicode.format_table(rows, [:left, :left, :left, :right, :right, :right, :right, :right])
}

fn Switching.cells(self, study: Study, staged: Outcome) -> List<Text> {
  heat = staged.heats[@minute]
  var cells: List<Text> = [
    "{study.start.plus(@minute)}",
    @switch.name,
    study.feeders[@interruption.feeder].name,
    whole_kva(staged.loads[@minute]),
    degrees(heat.oil),
    degrees(heat.winding()),
  ]
  if @switch is not :off {
    cells.append(["{@minute - @interruption.off_at}", "{@interruption.extra_minutes}"])
  }

  cells
}

fn extra_outage(study: Study, staged: Outcome) -> Text {
  var rows: List<List<Text>> = [
    ["Feeder", "Essential", "Extra minutes", "For load", "For heat", "For switching"],
  ]
  for index, feeder in study.feeders {
    essential = if feeder.is_essential { "yes" } else { "no" }
    delay = staged.delays[index]
    rows.push([
      feeder.name,
      essential,
      "{staged.extra_minutes(index)}",
      "{delay.load}",
      "{delay.heat}",
      "{delay.switching}",
    ])
  }

  unicode.format_table(rows, [:left, :left, :right, :right, :right, :right])
}

const measures = [
  "Peak winding °C",
  "  reached at",
  "Peak oil °C",
  "  reached at",
  "Minutes at or over the limit",
  "Insulation life used, hours",
  "Peak load kVA",
  "  reached at",
  "Minutes past an overload limit",
]

// Returns a cell for each of `measures`.
fn measure(study: Study, outcome: Outcome) -> List<Text> {
  [
    degrees(outcome.winding_peak.value),
    "{study.start.plus(outcome.winding_peak.minute)}",
    degrees(outcome.oil_peak.value),
    "{study.start.plus(outcome.oil_peak.minute)}",
    "{outcome.hot_minutes()}",
    (outcome.life_used_minutes / 60.0).to_fixed(2),
    whole_kva(outcome.load_peak.value),
    "{study.start.plus(outcome.load_peak.minute)}",
    "{outcome.breaches.size}",
  ]
}

fn comparison(study: Study, staged: Outcome, at_once: Outcome) -> Text {
  staged_cells = measure(study, staged)
  at_once_cells = measure(study, at_once)
  var rows: List<List<Text>> = [["", "This timetable", "All at once"]]
  for row, label in measures { rows.push([label, staged_cells[row], at_once_cells[row]]) }
  unicode.format_table(rows, [:left, :right, :right])
}

fn verdict(study: Study, staged: Outcome, at_once: Outcome) -> Text {
  claim result.starts_with("WARNING: this timetable") == not staged.overheated_at.is_empty()
  claim if not staged.is_sound() { result.contains("WARNING") }
  claim every it in staged.overruns { result.contains(note_on(it)) }

  var limit = "winding {study.limit.winding} °C"
  if study.limit.oil is some(oil) { limit.add(", oil {oil} °C") }

  var text = if staged.overheated_at.first() is some(minute) {
    cause = line_on_timer(study, staged.timer_before_heat(minute))
      else "That's outside every look-ahead, and comes from feeders that are already on.\n"
    "WARNING: this timetable first reaches the limit ({limit}) at {study.start.plus(minute)}.\n"
      + cause
  } else {
    "This timetable stays under the limit ({limit}).\n"
  }

  if staged.breaches.first() is some(breach) {
    broken = study.overloads[breach.limit]
    text.add("WARNING: this timetable first breaks an overload limit ")
    text.add("({broken.kva} kVA, {broken.minutes} min) at {study.start.plus(breach.minute)}.\n")
    if line_on_timer(study, staged.timer_before_load(breach.minute)) is some(line) {
      text.add(line)
    }
  } else if not study.overloads.is_empty() {
    text.add("This timetable keeps to its overload limits.\n")
  }

  for interruption in staged.still_off() {
    name = printf.replace_control_chars(study.feeders[interruption.feeder].name)
    text.add("WARNING: {name} is still off when the study ends, ")
    text.add("at {study.start.plus(study.minutes)}.\n")
  }

  if staged.looked_ahead_to_a_cut {
    text.add("A look-ahead counted on a later cut. If a cut is late or canceled, plan again.\n")
  }

  if staged.ends_too_soon or at_once.ends_too_soon {
    text.add("The study ends too soon, so the peaks and aging may miss some surge.\n")
  }

  for it in staged.overruns { text.add(note_on(it)) }

  text
}

fn note_on(it: Overrun) -> Text {
  name = printf.replace_control_chars(it.rebound_name)
  "The surge may be too low: rebound \"{name}\" ends at {it.ends_at} minutes, "
    + "but is used for {it.used_for}.\n"
}

// A warning's second line, if the last closing before it is a timer's.
fn line_on_timer(study: Study, closed_at: Size?) -> Text? {
  "That follows a timer's closing at {study.start.plus(try closed_at)}.\n"
}

// This rounds down, so that a temperature that's just under the limit isn't shown as the limit.
fn degrees(celsius: F64) -> Text {
  tenths = (celsius * 10.0).floor()
  next = (tenths + 1.0) / 10.0
  (if is_under(celsius, next) { tenths / 10.0 } else { next }).to_fixed(1)
}

// This rounds down too, unless the load only misses the next whole kVA by the arithmetic's
// rounding.
fn whole_kva(kva: F64) -> Text {
  (if reaches(kva, kva.ceil()) { kva.ceil() } else { kva.floor() }).to_fixed(0)
}
