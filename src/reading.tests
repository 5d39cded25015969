// Helpers for the tests of reading a file, which all go through `column.read`.
import ./choices { Choices }
import ./column

// The title, and then each track's label and value.
pub fn summary(file: Str, choices: Choices = Choices {}) -> Text {
  found = column.read(file, choices)
  "{found.title}: " + found.tracks.map(track => "{track.label}={track.value_text}").join(" ")
}

// All that's made of a file, but for how its cells are written.
pub fn outcome(file: Str, choices: Choices = Choices {}) -> Text {
  found = column.read(file, choices) catch problem { return problem.message() }
  values = found.series.values.map(value => value.map(units => units.decimal()) else "_")
  "{found.title} {found.tracks.map(track => (track.source, track.label))} {values}"
}

// Small numbers are also the numbers of columns.
pub type Digit = Int where 0 <= it <= 4
pub type Square = digit(Digit) | empty | na | dash
pub type Sheet = List<[Square; 3]> where it.size > 0

pub fn Square.written(self) -> Text {
  match self {
    :digit(digit) => "{digit}"
    :empty => ""
    :na => "NA"
    :dash => "-"
  }
}

pub fn file_of(sheet: Sheet) -> Text {
  sheet.map(row => row.map(cell => cell.written()).join(",") + "\n").join("")
}

// What may stand between two rows.
pub type Padding = nothing | empty_line | spaces | no_break_space

pub fn Padding.written(self, ending: Str) -> Text {
  match self {
    :nothing => ""
    :empty_line => "{ending}"
    :spaces => "  {ending}"
    :no_break_space => "\u{a0}{ending}"
  }
}
