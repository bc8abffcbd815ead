// tastetest [FILE]
//
// Reads a taste panel's scores, and reports which attributes tell the recipes apart.
import cli
import cores
import io
import system
import ./arrangement
import ./findings { Alpha }
import ./method { Count, Request, TooManyArrangements }
import ./numbering
import ./pairs { Choice, UnknownRecipe }
import ./panel { BadPanel, Panel }
import ./report { Format }
import ./scale { End, Scale }
import ./study { Study }
import ./threads { ThreadCount }

// Tests whether tasters really told recipes apart, by rearranging each taster's scores.
data Options {
  file: cli.FileOrDash?,  // CSV with the columns taster, recipe and one for each attribute
  min: End?,              // the lowest allowed score, for every attribute
  max: End?,              // the highest allowed score, for every attribute
  control: Text?,         // compare each other recipe against this one
  pairs: Bool,            // compare every two recipes
  csv: Bool,              // print just the table, as CSV for a spreadsheet
  alpha: Alpha = 0.05,    // the accepted chance of reporting any difference that isn't there
  exact: Bool,            // visit every arrangement, even if there are over ten billion
  samples: Count?,        // estimate from this many random arrangements
  seed: Int = 1,          // which random arrangements an estimate uses
  threads: ThreadCount?,  // how many ways to split the work, if not 16 for each core
}
  where not exact or samples is none, "--exact and --samples can't be used together",
    not pairs or control is none, "--control and --pairs can't be used together",
    if min is some(low) and max is some(high) { low.is_below(high) }, "--min has to be below --max"

Options is cli.Cli {
  file as "FILE", min as "--min N", max as "--max N", control as "--control NAME"
}

fn Options.request(self) -> Request {
  if @samples is some(samples) { :samples(samples) } else if @exact { :exact } else { :automatic }
}

fn Options.scale(self) -> Scale {
  Scale { lowest: @min?.billionths(), highest: @max?.billionths() }
}

// Returns none if the panel is to be tested as a whole.
fn Options.choice(self) -> Choice? {
  if @control is some(name) { :against(name) } else if @pairs { :every_two } else { none }
}

fn Options.format(self) -> Format {
  if @csv { :csv } else { :text }
}

fn Options.thread_count(self) -> ThreadCount { @threads else threads.default_count(cores.count()) }

fn read_panel(file: cli.FileOrDash?, scale: Scale) -> Panel {
  bytes = io.reader_or_stdin(file?.path()).read_all()
  text = bytes.utf8() else fail BadPanel { message: "the file isn't UTF-8" }
  Panel.parse(text, scale)
}

fn run(options: Options) -> Text {
  // The report is on the panel that was read, by the method and at the alpha that were asked for.
  claim before report.report(shown, counted, used, _, alpha, _) {
    last read_panel returned read_one
      and identical(read_one, shown)
      and last Study.new(source) returned made
      and identical(source, shown)
      and identical(made, counted)
      and alpha == options.alpha
      and (not options.exact or used is :exact(_))
      and if options.samples is some(samples) { used == :sampled(samples, options.seed) }
  }

  // Its counts are that study's, just as they were counted.
  claim before report.report(_, shown, _, figures, _, _) {
    last method.Method.count(_, counted, _) returned found
      and identical(counted, shown)
      and identical(found, figures)
  }

  // It never refuses a panel for a reason of its own, or samples a small one unasked.
  claim if fails {
    read_panel failed _ or Study.new failed _ or method.choose failed _ or pairs.list failed _
  }

  claim before report.report(shown, _, used, _, _, _) {
    if options.samples is none
        and numbering.total(shown.tasters.size, shown.recipes.size) <= 10_000_000_000 {
      used is :exact(_)
    }
  }

  // The same goes for a report on pairs, which has just the ones that were asked for.
  claim before report.pairs_report(shown, used, compared, alpha, _) {
    last read_panel returned read_one
      and identical(read_one, shown)
      and last pairs.list(listed, choice) returned wanted
      and identical(listed, shown)
      and options.choice() == choice
      and last pairs.compare(source, asked, how, level, _) returned made
      and identical(source, shown)
      and (asked == wanted and how == used and level == alpha and made == compared)
      and alpha == options.alpha
  }

  claim before report.pairs_report(shown, used, _, _, _) {
    if options.samples is some(samples) {
      used == :sampled(samples, options.seed)
    } else if options.exact or numbering.total(shown.tasters.size, 2) <= 10_000_000_000 {
      used is :exact(_)
    }
  }

  // Either one is CSV just when that was asked for.
  claim before report.report(_, _, _, _, _, format) { (format == :csv) == options.csv }
  claim before report.pairs_report(_, _, _, _, format) { (format == :csv) == options.csv }

  panel = read_panel(options.file, options.scale())
  if options.choice() is some(choice) { return run_pairs(panel, choice, options) }

  study = Study.new(panel)
  arrangements = arrangement.count(study.taster_count, study.recipe_count)
  chosen = method.choose(options.request(), arrangements, options.seed)
  tally = chosen.count(study, options.thread_count())
  report.report(panel, study, chosen, tally, options.alpha, options.format())
}

fn run_pairs(panel: Panel, choice: Choice, options: Options) -> Text {
  asked = pairs.list(panel, choice)
  pairs.check_sizes(panel, asked)
  chosen = method.choose(options.request(), arrangement.count(panel.tasters.size, 2), options.seed)
  compared = pairs.compare(panel, asked, chosen, options.alpha, options.thread_count())
  report.pairs_report(panel, chosen, compared, options.alpha, options.format())
}

fn print(text: Str) {
  claim if succeeds { io.printed() == text.bytes }

  io.with_stdout(add => add(text))
}

fn report_error(exit_code: u8, message: Str) -> u8 {
  io.report(exit_code, "tastetest: {system.unquoted_line(message)}")
}

spec fn is_on_given_scale(panel: Panel) -> Bool {
  last cli.read<Options> returned options and panel.is_on(options.scale())
}

fn main() -> u8 {
  // A panel that's refused never gets an answer.
  claim before io.with_stdout { run returned _ and Panel.parse never failed }
  claim never uses Stdout except [print, cli.read, cli.report]

  // A panel with a score off the scale that was given is never counted, and never gets a report.
  claim before Study.new(counted) { is_on_given_scale(counted) }
  claim before pairs.compare(whole, _, _, _, _) { is_on_given_scale(whole) }
  claim before report.report(shown, _, _, _, _, _) { is_on_given_scale(shown) }
  claim before report.pairs_report(shown, _, _, _, _) { is_on_given_scale(shown) }

  // What's printed is the report, whole and unchanged, and a run that loses it doesn't succeed.
  claim if result == 0 { print returned _ or cli.report called }
  claim before print(text) { last run returned made and text == made }

  options = cli.read<Options>("tastetest") catch e { return cli.report(e) }
  output = run(options) catch e {
    return match e {
      BadPanel(problem) => report_error(1, problem.message)
      TooManyArrangements(_) => report_error(2, "there are too many arrangements for --exact")
      UnknownRecipe(problem) => report_error(2, "no recipe is named {problem.name}")
      io.Error(problem) => report_error(2, "{problem}")
    }
  }

  print(output) catch e { return report_error(3, "the output is incomplete: {e}") }

  0
}
