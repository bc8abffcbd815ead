// tastetest [FILE]
//
// Reads a taste panel's scores, and reports which attributes tell the recipes apart.
import cli
import cores
import io
import system
import ./analysis { Results, Settings }
import ./findings { Alpha }
import ./method { Count, Request, TooManyArrangements }
import ./pairs { Choice, UnknownRecipe }
import ./panel { BadPanel, Panel }
import ./report
import ./scale { End, Scale }
import ./scope { Scope }
import ./spreadsheet
import ./study { Study }
import ./threads { ThreadCount }

// Tests whether tasters really told recipes apart, by rearranging each taster's scores.
data Options {
  file: cli.FileOrDash?,  // CSV with the columns taster, recipe and one for each attribute
  min: End?,              // the lowest allowed score, for every attribute
  max: End?,              // the highest allowed score, for every attribute
  control: Text?,         // compare each other recipe against this one
  pairs: Bool,            // compare every two recipes
  csv: Bool,              // print just the table, as CSV for a spreadsheet
  alpha: Alpha = 0.05,    // the accepted chance of reporting any difference that isn't there
  exact: Bool,            // visit every arrangement, even if there are over ten billion
  samples: Count?,        // estimate from this many random arrangements
  seed: Int = 1,          // which random arrangements an estimate uses
  threads: ThreadCount?,  // how many ways to split the work, if not 16 for each core
}
  where not exact or samples is none, "--exact and --samples can't be used together",
    not pairs or control is none, "--control and --pairs can't be used together",
    if min is some(low) and max is some(high) { low.is_below(high) }, "--min has to be below --max"

Options is cli.Cli {
  file as "FILE", min as "--min N", max as "--max N", control as "--control NAME"
}

fn Options.request(self) -> Request {
  if @samples is some(samples) { :samples(samples) } else if @exact { :exact } else { :automatic }
}

fn Options.scale(self) -> Scale {
  Scale { lowest: @min?.billionths(), highest: @max?.billionths() }
}

// Returns none if the panel is to be tested as a whole.
fn Options.choice(self) -> Choice? {
  if @control is some(name) { :against(name) } else if @pairs { :every_two } else { none }
}

fn Options.settings(self) -> Settings {
  claim result.alpha == @alpha and result.seed == @seed and (result.request == :exact) == @exact
  claim every count: Count { (result.request == :samples(count)) == (@samples == count) }

  thread_count = @threads else threads.default_count(cores.count())
  Settings { request: @request(), seed: @seed, alpha: @alpha, thread_count }
}

fn read_panel(file: cli.FileOrDash?, scale: Scale) -> Panel {
  bytes = io.reader_or_stdin(file?.path()).read_all()
  text = bytes.utf8() else fail BadPanel { message: "the file isn't UTF-8" }
  Panel.parse(text, scale)
}

fn run(options: Options) -> Text {
  // What's tested is the panel that was read, in the way that was asked for.
  claim before analysis.analyze(source, tested, settings) {
    last read_panel returned read_one
      and last Scope.new(listed, choice) returned wanted
      and last Options.settings(given) returned asked
      and (identical(source, read_one) and identical(listed, read_one))
      and (choice == options.choice() and tested == wanted)
      and (identical(given, options) and settings == asked)
  }

  // The output has just those results, and is CSV just when that was asked for.
  claim before report.write(shown, found) { were_found(shown, found) and not options.csv }
  claim before spreadsheet.write(shown, found) { were_found(shown, found) and options.csv }

  // It never refuses a panel for a reason of its own.
  claim if fails {
    read_panel failed _ or Study.new failed _ or method.choose failed _ or pairs.list failed _
  }

  panel = read_panel(options.file, options.scale())
  scope = Scope.new(panel, options.choice())
  results = analysis.analyze(panel, scope, options.settings())
  if options.csv { spreadsheet.write(panel, results) } else { report.write(panel, results) }
}

spec fn were_found(panel: Panel, results: Results) -> Bool {
  last analysis.analyze(source, _, _) returned made
    and identical(source, panel)
    and identical(made, results)
}

fn print(text: Str) {
  claim if succeeds { io.printed() == text.bytes }

  io.with_stdout(add => add(text))
}

fn report_error(exit_code: u8, message: Str) -> u8 {
  io.report(exit_code, "tastetest: {system.unquoted_line(message)}")
}

spec fn is_on_given_scale(panel: Panel) -> Bool {
  last cli.read<Options> returned options and panel.is_on(options.scale())
}

fn main() -> u8 {
  // A panel that's refused never gets an answer.
  claim before io.with_stdout { run returned _ and Panel.parse never failed }
  claim never uses Stdout except [print, cli.read, cli.report]

  // A panel with a score off the scale that was given is never counted, and never gets a report.
  claim before Study.new(counted) { is_on_given_scale(counted) }
  claim before analysis.analyze(whole, _, _) { is_on_given_scale(whole) }
  claim before spreadsheet.write(shown, _) { is_on_given_scale(shown) }
  claim before report.write(shown, _) { is_on_given_scale(shown) }

  // What's printed is the report, whole and unchanged, and a run that loses it doesn't succeed.
  claim if result == 0 { print returned _ or cli.report called }
  claim before print(text) { last run returned made and text == made }

  options = cli.read<Options>("tastetest") catch e { return cli.report(e) }
  output = run(options) catch e {
    return match e {
      BadPanel(problem) => report_error(1, problem.message)
      TooManyArrangements(_) => report_error(2, "there are too many arrangements for --exact")
      UnknownRecipe(problem) => report_error(2, "no recipe is named {problem.name}")
      io.Error(problem) => report_error(2, "{problem}")
    }
  }

  print(output) catch e { return report_error(3, "the output is incomplete: {e}") }

  0
}
