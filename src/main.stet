// restoration-heat [FILE]
//
// Reads a study from the named file, or from standard input, and prints its report.
import cli
import io
import system
import ./heating { Overflow }
import ./outcome { Outcome, is_safe_and_restored }
import ./report
import ./restoration
import ./study_file

// Plans the order in which to reconnect feeders after scheduled outages, so that the transformer
// keeps to its temperature and overload limits. Reads a study in JSON from FILE, or from standard
// input. Exits with 1 if the timetable doesn't keep to them anyway, or leaves a feeder off.
data Options { file: cli.File? }

Options is cli.Cli { file as "FILE" }

table Exit    | code: u8 {
  sound       | 0
  warned      | 1
  bad_input   | 2
  output_lost | 3
}

data Answer { report: Text, exit: Exit }

fn answer(source: [u8]) -> Answer {
  claim if succeeds and study_file.parse(source) returns study {
    result.exit == if is_safe_and_restored(restoration.staged(study)) { :sound } else { :warned }
  }

  claim if succeeds and result.exit is :warned { result.report.contains("WARNING") }

  // The report is of the study that was read, with each restoration in its own column.
  claim if succeeds and study_file.parse(source) returns study {
    Outcome.of(restoration.staged(study)) returns staged
      and Outcome.of(restoration.all_at_once(study)) returns at_once
      and result.report == report.render(study, staged, at_once)
  }

  study = study_file.parse(source)
  staged = Outcome.of(restoration.staged(study))
  at_once = Outcome.of(restoration.all_at_once(study))
  Answer {
    report: report.render(study, staged, at_once),
    exit: if staged.is_sound() { :sound } else { :warned },
  }
}

fn complain(exit: Exit, message: Str) -> u8 {
  io.report(exit.code, "restoration-heat: {system.unquoted_line(message)}")
}

fn main() -> u8 {
  // The numbers are written out, since scripts rely on them. `--help` exits with 0 too.
  claim result > 1 or cli.read failed _ or any answer(_) returned answered {
    (result == 0) == (answered.exit is :sound) and io.printed() == answered.report.bytes
  }

  options = cli.read<Options>("restoration-heat") catch e { return cli.report(e) }
  answered = answer(io.reader_or_stdin(options.file?.path()).read_all()) catch e {
    return complain(:bad_input, match e {
      io.Error(error) => "{error}"
      study_file.Invalid(invalid) => invalid.message
      Overflow(_) => "the temperatures are too high to work out; check the units"
    })
  }

  io.with_stdout(print => print(answered.report)) catch e {
    return complain(:output_lost, "the report is incomplete: {e}")
  }

  answered.exit.code
}
