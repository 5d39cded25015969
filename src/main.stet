// The command line. This is the only module that writes anything.
import cli
import io
import printf
import system
import ./choices { Choices, Grouping }
import ./column
import ./dates
import ./numbers
import ./periods
import ./picture
import ./problems { Problem }
import ./replacing
import ./separators { Separator }
import ./story
import ./totals

// The only change to any file is the save in `run`.
claim never uses files except [files.read, io.save_or_print]
claim never uses io.save_or_print except [run]

// Turns a CSV column into an embroidered dune, where a sidewinder prints one track per row and
// falls over whatever is odd.
data Options {
  file: cli.FileOrDash?,          // the CSV file (standard input if it's left out)
  out: cli.File?,                 // save to this file instead of printing
  letters: Bool,                  // write the letters and their causes as text, instead of an SVG
  column: Text?,                  // the column to stitch, by its name or its number from 1
  label: Text?,                   // the column that labels the rows
  header: Answer?,                // whether the first row names the columns
  separator: Separator?,          // what separates the cells
  decimal: numbers.DecimalMark?,  // the stitched column's decimal mark
  unit: periods.Unit?,            // stitch one total for each period, by the dates in the labels
  dates: dates.Order?,            // with --by, how to read a date whose year is last
  average: Bool,                  // with --by, stitch each period's mean instead of its total
  zeros: Bool,                    // with --by, stitch a period with no rows as 0 instead of a dent
}
  where not (zeros and average), "--zeros goes with --by, but not with --average",
    unit is not none or dates is none, "--dates needs --by",
    unit is not none or not average, "--average needs --by",
    unit is not none or not zeros, "--zeros needs --by"

Options is cli.Cli {
  file as "FILE",
  out as "-o --out FILE",
  column as "-c --column COLUMN",
  label as "-l --label COLUMN",
  header as "--header",
  separator as "--separator",
  decimal as "--decimal",
  unit as "--by",
  dates as "--dates"
}

type Answer = yes | no

fn Options.choices(self) -> Choices {
  summary: totals.Summary = if @average {
    :average
  } else if @zeros {
    :total_or_zero
  } else {
    :total
  }

  Choices {
    values: @column,
    labels: @label,
    has_header: @header.map(answer => answer is :yes),
    separator: @separator,
    decimal_mark: @decimal,
    grouping: @unit.map(unit => Grouping { unit, date_order: @dates, summary }),
  }
}

type Failure = bad_data(Problem) | read_failed(io.Error) | write_failed(io.Error)

fn run(options: Options) {
  // Nothing is saved until the output has been found not to be the file that was named.
  claim before io.save_or_print(saved_at, _) {
    if options.file?.path() is some(source) and saved_at is some(target) {
      io.is_same_file(source, target) returned false
    }
  }

  // Nor until it has been found not to hold the data that's stitched.
  claim before io.save_or_print(saved_at, _) {
    if saved_at is some(target) {
      any column.read(bytes, _) returned _ { replacing.holds_input(target, bytes) returned false }
    }
  }

  // Nor until it has been found to hold nothing else of the user's.
  claim before io.save_or_print(saved_at, _) {
    if saved_at is some(target) { last replacing.is_replaceable(target) returned true }
  }

  (input, output) = (options.file?.path(), options.out?.path())
  replacing.check_before_reading(input, output) catch io.Error(e) { fail Failure.read_failed(e) }
  file = io.reader_or_stdin(input).read_all() catch e { fail Failure.read_failed(e) }
  chosen = column.read(file, options.choices()) catch e { fail Failure.bad_data(e) }
  tale = story.tell(chosen)

  result = if options.letters { as_plain_text(tale) } else { picture.embroider(tale) }
  replacing.check_before_saving(file, output) catch io.Error(e) { fail Failure.write_failed(e) }
  io.save_or_print(output, add => add(result)) catch e { fail Failure.write_failed(e) }

  // Unlike the picture, the letters have no title to give a wrong guess away.
  if options.letters and tale.column.is_guessed {
    title = system.unquoted_line(tale.column.title)
    Log.line("sidewinder: stitched '{title}'; choose another with --column")
  }
}

fn as_plain_text(tale: story.Story) -> Text {
  tale.lines().map(line => "{printf.replace_control_chars(line)}\n").join("")
}

fn report_error(exit_code: u8, message: Str) -> u8 {
  io.report(exit_code, "sidewinder: {system.unquoted_line(message)}")
}

fn main() -> u8 {
  options = cli.read<Options>("sidewinder") catch e { return cli.report(e) }
  run(options) catch failure {
    return match failure {
      Failure(:bad_data(problem)) => report_error(1, problem.message())
      replacing.Refusal(refusal) => report_error(2, refusal.message())
      Failure(:read_failed(e)) => report_error(2, "{e}")
      Failure(:write_failed(e)) => report_error(3, "couldn't write the output: {e}")
    }
  }

  0
}
