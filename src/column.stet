// Reads one column out of a CSV file. `read` takes the steps in order, and each has its own module.
import ./choices { Choices, Grouping }
import ./numbers
import ./picking { Picks }
import ./problems { Problem }
import ./records { Record }
import ./separators
import ./trail { Track, Trail }

pub type Column {
  pub readonly title: Text,
  pub readonly is_guessed: Bool,  // The file has other columns, and the user didn't choose.
  pub readonly row_count: Size,   // The file's rows of data, however many tracks they make.
  pub readonly tracks: List<Track>,
  pub readonly series: numbers.Series,
  pub readonly grouping: Grouping?,
}
  claim @tracks.size == @series.values.size

pub fn read(file: [u8], choices: Choices) -> Column {
  text = (file.utf8() else fail Problem.not_utf8).trim_prefix("\u{feff}")
  separator = (choices.separator else separators.guess(text)) catch doubt {
    fail Problem.rival_separator(doubt.rival)
  }

  all = records.split(text, separator)
  first = all.first() else fail Problem.no_rows
  picks = picking.pick(all, choices)
  rows = all[if picks.has_header { 1 } else { 0 }..]
  if rows.is_empty() { fail Problem.no_rows }

  values = read_values(rows, picks, separator.usual_mark, choices.decimal_mark)
  Trail { tracks, series } = match choices.grouping {
    some(grouping) => trail.by_period(rows, picks, values, grouping)
    none => trail.by_row(rows, picks, values)
  }

  Column {
    title: title_of(first, picks),
    is_guessed: choices.values is none and first.cells.size > 1,
    row_count: rows.size,
    tracks,
    series,
    grouping: choices.grouping,
  }
}

fn read_values(
  rows: [Record],
  picks: Picks,
  usual_mark: numbers.DecimalMark,
  chosen_mark: numbers.DecimalMark?,
) -> numbers.Series {
  cells = rows.map(row => copy row.cell(picks.value_at))
  numbers.read_series(cells, usual_mark, chosen_mark) catch e {
    match e {
      numbers.OutOfRange(cell) => fail Problem.out_of_range(rows[cell.at].number)
      numbers.Ambiguous(cell) => fail Problem.ambiguous(rows[cell.at].number)
    }
  }
}

fn title_of(first: Record, picks: Picks) -> Text {
  name = first.cell(picks.value_at)
  if picks.has_header and not name.is_empty() {
    name.shown()
  } else {
    "Column {picks.value_at + 1}"
  }
}
