// tastetest [FILE]
//
// Reads a taste panel's scores, and reports which attributes tell the recipes apart.
import cli
import cores
import io
import system
import ./arrangement
import ./findings { Alpha }
import ./panel { BadPanel, Panel }
import ./report
import ./study { Study }
import ./threads { ThreadCount }
import ./walk

// Tests whether tasters really told recipes apart, by rearranging each taster's scores.
data Options {
  file: cli.FileOrDash?,  // CSV with the columns taster, recipe and one for each attribute
  alpha: Alpha = 0.05,    // the accepted chance of reporting any difference that isn't there
  threads: ThreadCount?,  // how many threads to use, if not one for each core
}

Options is cli.Cli { file as "FILE" }

fn read_panel(file: cli.FileOrDash?) -> Panel {
  bytes = io.reader_or_stdin(file?.path()).read_all()
  text = bytes.utf8() else fail BadPanel { message: "the file isn't UTF-8" }
  Panel.parse(text)
}

fn run(options: Options) -> Text {
  panel = read_panel(options.file)
  study = Study.new(panel)
  total = arrangement.count(study.taster_count, study.recipe_count)
    else fail BadPanel { message: "there are too many arrangements to number" }
  thread_count = options.threads else cores.count()
  tally =
    threads.count_in_ranges(total, thread_count, (start, end) => walk.count(study, start, end))
  report.report(panel, study, tally, options.alpha)
}

fn report_error(exit_code: u8, message: Str) -> u8 {
  io.report(exit_code, "tastetest: {system.unquoted_line(message)}")
}

fn main() -> u8 {
  options = cli.read<Options>("tastetest") catch e { return cli.report(e) }
  output = run(options) catch e {
    return match e {
      BadPanel(problem) => report_error(1, problem.message)
      io.Error(problem) => report_error(2, "{problem}")
    }
  }

  io.with_stdout(add => add(output)) catch e {
    return report_error(3, "the output is incomplete: {e}")
  }

  0
}
