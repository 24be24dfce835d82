// The command: reads the files, and prints the report. No other module uses a port.
import cli
import io
import system
import ./logs/collector { Collector }
import ./mistake { Invalid, Mistake, Place }
import ./plan { Plan }
import ./report { report }
import ./style { Style }

// Totals each planting's warmth, chill and light, and dates its milestones.
// PLAN lists the plantings. READINGS are the sensors' CSV files, or - for standard input.
data Options {
  plan: cli.File,
  readings: ReadingFiles,
  fahrenheit: Bool,  // show warmth in F-days and not C-days
  daily: Bool,       // also list each day's warmth, chill and light
}

type ReadingFiles = List<cli.FileOrDash> where it.size > 0

Options is cli.Cli {
  plan as "PLAN", readings as "READINGS", fahrenheit as "-f --fahrenheit", daily as "-d --daily"
}

fn decode(file: Str, bytes: [u8]) -> Str {
  if bytes.utf8() is some(text) { return text }
  for index, line in bytes.split('\n') {
    if line.utf8() is none {
      fail Place { file, line: index + 1 }.mistake("this isn't UTF-8 text")
    }
  }

  panic("lines of UTF-8 make a file of UTF-8")
}

fn run(options: Options) -> Text {
  plan_bytes = io.read(options.plan.path())
  plan = Plan.parse(options.plan.text(), decode(options.plan.text(), plan_bytes))

  var collector = Collector(plan.error_values)
  for file in options.readings {
    bytes = io.reader_or_stdin(file.path()).read_all()
    collector.add_file(file.text(), decode(file.text(), bytes), plan.clocks)
  }

  readings = collector.readings(plan.gap_limit)
  latest = readings.latest() else fail Invalid("there are no readings")
  style = Style {
    clocks: plan.clocks,
    warmth_unit: if options.fahrenheit { :fahrenheit_days } else { :celsius_days },
    lists_days: options.daily,
  }

  report(plan, readings, latest, style)
}

fn report_error(exit_code: u8, message: Str) -> u8 {
  io.report(exit_code, "warmth: {system.unquoted_line(message)}")
}

fn main() -> u8 {
  options = cli.read<Options>("warmth") catch e { return cli.report(e) }
  text = run(options) catch failure {
    return match failure {
      Mistake(e) => report_error(1, e.text())
      Invalid(e) => report_error(1, e.message)
      io.Error(e) => report_error(2, "{e.unquoted()}")
    }
  }

  io.with_stdout(add => add(text)) catch e {
    return report_error(3, "the output is incomplete: {e}")
  }

  0
}
