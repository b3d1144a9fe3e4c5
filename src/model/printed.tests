// Reads a printed report back, and checks each of its figures and lines against the model's.
import ../study { Study }
import ./plain { Model, Run, clock, highest, verdict }

// The runs are the model's for the report's timetable, and then for its comparison.
pub fn check_printed(report: Str, study: Study, runs: [Run]) {
  sections = report.split_text("\n\n").map(it => it.lines())
  check_printed_timetable(sections[0], runs[0].model)
  check_printed_totals(sections[1], study, runs[0])
  for column, run in runs { check_printed_column(sections[2], column, run) }
  expect sections[3].join("\n") == verdict(study, runs).join("\n")
}

fn is_rounded_down(printed: Str, celsius: F64) -> Bool {
  printed.to_float() is some(shown) and -1e-6 <= celsius - shown <= 0.1 + 1e-6
}

fn whole(kva: F64) -> Text { "{(kva + 1e-9).floor()}" }

fn check_printed_timetable(lines: [Str], model: Model) {
  rows = lines[2..]  // after the title, and the headings or the words for an empty timetable
  expect rows.size == model.switchings.size
  for i, it in model.switchings {
    cells = rows[i].words().list()
    expect cells[..4].join(" ") == "{clock(it.at)} {it.action} F{it.feeder}"
    expect cells[4] == whole(model.loads[it.at])
    expect is_rounded_down(cells[5], it.oil) and is_rounded_down(cells[6], it.winding)
    expect cells[7..].join(" ") == it.minutes.map(minutes => "{minutes}").join(" ")
  }
}

fn check_printed_totals(lines: [Str], study: Study, run: Run) {
  expect lines[2..].map(line => line.words().list().join(" "))
    == List.filled_by(study.feeders.size, i => {
      essential = if study.feeders[i].is_essential { "yes" } else { "no" }
      causes = ["load", "heat", "nothing"].map(obstacle => {
        "{run.waits.count(it => it.0 == i and it.1 == obstacle)}"
      })

      "F{i} {essential} {run.model.breakers[i].extra} {causes.join(" ")}"
    })
}

fn check_printed_column(lines: [Str], column: Size, run: Run) {
  cells = lines[2..].map(line => {
    row = line.split_text("  ").map(cell => cell.trim()).filter(cell => not cell.is_empty())
    "{row[1 + column]}"
  })

  check_printed_peak(cells[0], cells[1], run.windings)
  check_printed_peak(cells[2], cells[3], run.oils)
  expect cells[4] == "{run.hot_times.count(time => time > 0)}"
  hours = run.life / 60.0
  expect cells[5].to_float() is some(shown) and shown.is_near(hours, 0.005 + hours * 1e-6)
  peak_kva = highest(run.model.loads)
  expect cells[6] == whole(peak_kva)
  expect run.model.loads.find_where(kva => kva > peak_kva - 1e-9).map(at => clock(at)) == cells[7]
  expect cells[8] == "{run.broken.size}"
}

// Rounding decides which minute of a level stretch is the highest, so any of them will do.
fn check_printed_peak(celsius: Str, reached_at: Str, temperatures: [F64]) {
  peak = highest(temperatures)
  expect is_rounded_down(celsius, peak)
  expect any time, it in temperatures { it.is_near(peak, 1e-6) and clock(time) == reached_at }
}
