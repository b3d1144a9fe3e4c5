// The report that the engineer reads.
import printf
import unicode
import ./downtime { Interruption }
import ./last_closing { timer_before_heat, timer_before_load }
import ./outcome { Outcome }
import ./rounding { is_under, reaches }
import ./short_rebound { ShortRebound }
import ./study { Study }

pub fn render(study: Study, staged: Outcome, at_once: Outcome) -> Text {
  claim if not staged.is_sound() { result.contains("WARNING") }
  claim every it in staged.short_rebounds { result.contains(short_rebound_note(it)) }

  [
    "Switching timetable\n{timetable(study, staged)}",
    "Extra outage\n{extra_outage(study, staged)}",
    "Heat and aging\n{comparison(study, staged, at_once)}",
    verdict(study, staged, at_once),
  ].join("\n")
}

// Within a minute, the rows come in this order.
type Switch = off | timer | on

type Switching { minute: Size, switch: Switch, interruption: Interruption }

// Cuts and timers go by their feeders' places in the study. Reconnections in one minute all rank
// the same, so a stable sort leaves them in the order that they were made.
fn Switching.rank(self) -> (Size, Int, Size) {
  (@minute, Int(@switch), if @switch is :on { 0 } else { @interruption.feeder })
}

fn switchings(interruptions: [Interruption]) -> List<Switching> {
  var all = List<Switching>()
  for interruption in interruptions {
    all.push(Switching { minute: interruption.off_at, switch: :off, interruption })
    minute = interruption.on_at else continue
    switch: Switch = if interruption.by_timer { :timer } else { :on }
    all.push(Switching { minute, switch, interruption })
  }

  all.sort_by(it => it.rank())
  all
}

fn timetable(study: Study, staged: Outcome) -> Text {
  if staged.downtime.interruptions.is_empty() { return "No outage is scheduled.\n" }

  var rows: List<List<Text>> = [
    [
      "Time", "Switch", "Feeder", "Load kVA", "Oil °C", "Winding °C", "Minutes off",
      "Extra minutes",
    ],
  ]
  for it in switchings(staged.downtime.interruptions) { rows.push(it.cells(study, staged)) }
  unicode.format_table(rows, [:left, :left, :left, :right, :right, :right, :right, :right])
}

fn Switching.cells(self, study: Study, staged: Outcome) -> List<Text> {
  heat = staged.heating.heats[@minute]
  var cells: List<Text> = [
    "{study.start.plus(@minute)}",
    @switch.name,
    study.feeders[@interruption.feeder].name,
    whole_kva(staged.loading.kva[@minute]),
    degrees(heat.oil),
    degrees(heat.winding()),
  ]
  if @switch is not :off {
    cells.append(["{@minute - @interruption.off_at}", "{@interruption.extra_minutes}"])
  }

  cells
}

fn extra_outage(study: Study, staged: Outcome) -> Text {
  var rows: List<List<Text>> = [
    ["Feeder", "Essential", "Extra minutes", "For load", "For heat", "For switching"],
  ]
  for index, feeder in study.feeders {
    essential = if feeder.is_essential { "yes" } else { "no" }
    delay = staged.downtime.delays[index]
    rows.push([
      feeder.name,
      essential,
      "{staged.downtime.extra_minutes(index)}",
      "{delay.load}",
      "{delay.heat}",
      "{delay.switching}",
    ])
  }

  unicode.format_table(rows, [:left, :left, :right, :right, :right, :right])
}

// The comparison's rows, in their order.
table Measure        | label: Str {
  winding_peak       | "Peak winding °C"
  winding_peak_time  | "  reached at"
  oil_peak           | "Peak oil °C"
  oil_peak_time      | "  reached at"
  hot_minutes        | "Minutes at or over the limit"
  life_used          | "Insulation life used, hours"
  load_peak          | "Peak load kVA"
  load_peak_time     | "  reached at"
  overloaded_minutes | "Minutes past an overload limit"
}

fn Measure.cell(self, study: Study, outcome: Outcome) -> Text {
  match self {
    :winding_peak => degrees(outcome.heating.winding_peak.value)
    :winding_peak_time => "{study.start.plus(outcome.heating.winding_peak.minute)}"
    :oil_peak => degrees(outcome.heating.oil_peak.value)
    :oil_peak_time => "{study.start.plus(outcome.heating.oil_peak.minute)}"
    :hot_minutes => "{outcome.heating.hot_minutes()}"
    :life_used => (outcome.heating.life_used_minutes / 60.0).to_fixed(2)
    :load_peak => whole_kva(outcome.loading.peak.value)
    :load_peak_time => "{study.start.plus(outcome.loading.peak.minute)}"
    :overloaded_minutes => "{outcome.loading.breaches.size}"
  }
}

fn comparison(study: Study, staged: Outcome, at_once: Outcome) -> Text {
  var rows: List<List<Text>> = [["", "This timetable", "All at once"]]
  for measure in Measure.all {
    rows.push([measure.label, measure.cell(study, staged), measure.cell(study, at_once)])
  }

  unicode.format_table(rows, [:left, :right, :right])
}

// The report's last lines: how the timetable stands against each limit, and then the notes.
fn verdict(study: Study, staged: Outcome, at_once: Outcome) -> Text {
  claim result.starts_with("WARNING: this timetable") == not staged.heating.overheated_at.is_empty()
  claim if not staged.is_sound() { result.contains("WARNING") }
  claim every it in staged.short_rebounds { result.contains(short_rebound_note(it)) }

  var text = heat_verdict(study, staged) + overload_verdict(study, staged)
  for it in staged.downtime.still_off() { text.add(still_off_warning(study, it.feeder)) }
  if staged.looked_ahead_to_a_cut { text.add(later_cut_note) }
  if staged.ends_too_soon or at_once.ends_too_soon { text.add(early_end_note) }
  for it in staged.short_rebounds { text.add(short_rebound_note(it)) }
  text
}

fn heat_verdict(study: Study, staged: Outcome) -> Text {
  claim result.starts_with(
    if staged.heating.overheated_at.is_empty() { "This" } else { "WARNING: this timetable" }
  )

  var limit = "winding {study.limit.winding} °C"
  if study.limit.oil is some(oil) { limit.add(", oil {oil} °C") }

  time = staged.heating.overheated_at.first()
    else return "This timetable stays under the limit ({limit}).\n"
  cause = timer_line(study, timer_before_heat(staged.downtime.interruptions, time))
    else "That's outside every look-ahead, and comes from feeders that are already on.\n"
  "WARNING: this timetable first reaches the limit ({limit}) at {study.start.plus(time)}.\n" + cause
}

fn overload_verdict(study: Study, staged: Outcome) -> Text {
  breach = staged.loading.breaches.first() else {
    return if study.overloads.is_empty() {
      ""
    } else {
      "This timetable keeps to its overload limits.\n"
    }
  }

  broken = study.overloads[breach.limit]
  cause = timer_line(study, timer_before_load(staged.downtime.interruptions, breach.minute)) else ""
  "WARNING: this timetable first breaks an overload limit "
    + "({broken.kva} kVA, {broken.minutes} min) at {study.start.plus(breach.minute)}.\n"
    + cause
}

// A warning's second line, if the last closing before it is a timer's.
fn timer_line(study: Study, closed_at: Size?) -> Text? {
  "That follows a timer's closing at {study.start.plus(try closed_at)}.\n"
}

fn still_off_warning(study: Study, feeder: Size) -> Text {
  name = printf.replace_control_chars(study.feeders[feeder].name)
  "WARNING: {name} is still off when the study ends, at {study.start.plus(study.minutes)}.\n"
}

const later_cut_note =
  "A look-ahead counted on a later cut. If a cut is late or canceled, plan again.\n"

const early_end_note = "The study ends too soon, so the peaks and aging may miss some surge.\n"

fn short_rebound_note(it: ShortRebound) -> Text {
  name = printf.replace_control_chars(it.rebound_name)
  "The surge may be too low: rebound \"{name}\" ends at {it.ends_at} minutes, "
    + "but is used for {it.used_for}.\n"
}

// This rounds down, so that a temperature that's just under the limit isn't shown as the limit.
fn degrees(celsius: F64) -> Text {
  tenths = (celsius * 10.0).floor()
  next = (tenths + 1.0) / 10.0
  (if is_under(celsius, next) { tenths / 10.0 } else { next }).to_fixed(1)
}

// This rounds down too, unless the load only misses the next whole kVA by the arithmetic's
// rounding.
fn whole_kva(kva: F64) -> Text {
  (if reaches(kva, kva.ceil()) { kva.ceil() } else { kva.floor() }).to_fixed(0)
}
