# Notes

## Rules that must always hold
1. Every row leaves exactly one mark, in the file's order. With `--by`, every period from the earliest
   date's to the latest's does instead, in calendar order, and rules 2 to 5 hold with periods in place
   of rows.
2. Every accident has a real cause, and a row that has a cause is never a plain J. A missing value
   leaves a dent and no stem.
3. Each row that isn't a J is one mishap, so ZZZ is three. Every mishap is explained in the border,
   with its row's label, and the snake wears one bandage for it.
4. All stems share one scale, and negatives hang below the ridge.
5. Tracks never hide one another, and the snake lies on none of them.
6. Nothing in the file can break the picture.
7. Saving never replaces the file that was named as the input, one that holds exactly what was read, or
   any other that has something in it and doesn't look like this tool's own picture or letters.
8. Without `--separator`, a file is never split at commas if every row has a semicolon outside quotes,
   or every row has a tab, or every row has a bar.
9. The column that `--label` names is stitched only if `--column` names it too.
10. Unless `--decimal` is given, a cell that could be two different numbers is read by the file's usual
    mark, or the file is refused.
11. Digits that a line break, a tab or a run of spaces keeps apart are never stitched as one number.
12. The order of a date's day and month is never guessed, even in `3/3/2026`.
13. With `--by`, every row counts exactly once, in the period that holds its date, and no stem stands
    for a period with a row left out.
14. With `--zeros`, a period with no rows gets the same letter and stem as if it had one row of 0.

## Other rules

### Rows and cells
- The file has to be UTF-8, and to have a row of data.
- In looking for a semicolon, tab or bar in every row, a quote opens a cell at the start of a row, or
  after any of the four separators. Any other, as in `5" nail`, hides nothing. If several are in every
  row, the refusal names the first in that order.
- A blank line between the rows of a one-column file is a missing value. Other blank lines are
  skipped. A line of spaces is blank.
- A short row's last cells are empty. A row with more filled cells than the first row has room for is
  refused, since it's often an unquoted 1,200.

### The header and the columns
- The first row is a header if `--column` or `--label` gives anything but a column's number, or if
  the stitched column starts with a word. A word for a missing value, such as NA, only counts if
  another column of numbers starts with an ordinary one. With `--by`, no word counts if its row's label
  is a date.
- Under a header, a column's name is matched exactly, then in any case, and only then taken for a
  number. With no header, the number comes first. Of two columns with one name, the first is used.
- The default column is the first, after column 1, in which at least half of the filled cells are
  numbers, or else column 1. A word for a missing value doesn't count as filled.
- Labels come from column 1, or from the first column of words if the values are in column 1. A row
  with no label is called by its number, as a spreadsheet shows it.
- In these guesses, a cell is a number if it fits either decimal mark, whatever `--decimal` says. A
  cell with parted digits is an ordinary word.
- A file has several columns if its first row has several cells, even empty ones. The line that names
  a guessed column comes after the letters have been written, with `--out` too.

### Numbers
- A number may have an exponent, a currency symbol, a percent sign, groups of three digits, or
  brackets for a negative. The symbol may be on either side of the sign or the brackets. 12% is
  stitched as 12.
- One hyphen and one currency symbol, in either order and with any spaces, is zero, in the guesses
  too. It's shown as written. `$ - €` and `$ –` aren't numbers.
- The words for a missing value include NA, null and a bare `-`, and a spreadsheet's `#N/A`, `#DIV/0!`,
  `#VALUE!`, `#REF!`, `#NAME?`, `#NUM!` and `#NULL!`, in any case.
- A vertical tab, a form feed, U+0085, U+2028 and U+2029 part digits as a line break does. So does a CR
  that doesn't end its row.
- Numbers are exact. One with a digit over 1,000 places from the decimal mark is refused.
- Where the quartiles are equal, any other value is an O, even one 7.01 among 7s.

### Dates and periods
- `--dates` and `--average` are wrong options without `--by`.
- The file is refused at its first row whose label can't be read as a date, whatever the reason. A
  file with no column of labels has no dates.
- `2026/3` and `2026.03` are months, as `2026-03` is. `2026.1` is refused, since it's also what a
  spreadsheet makes of `2026.10`. `3/2026` isn't a date.
- After a date's space or `T`, a digit of any script will do. `2026-03-09T` has none, so it isn't a date.
- Of several rows with the earliest or the latest date, a refusal names the first. There `2026-03`
  counts as 1 March.
- A mean's places come from every number in the column, even one in a period that leaves a dent. The
  letters and stems follow the rounded mean.
- The counts in a note's heading and under the title have no commas, as in 2693 rows. Periods that
  leave a dent count among the "12 monthly totals".
- With `--zeros`, a period with no rows is written as `0`. Its heading says "no rows", and it adds none
  to the count of rows under the title.

### The picture
- The scale is linear and starts at zero, so a huge outlier makes the other stems short.
- The foot of a hanging stem is its lower end, so a W never turns into an M.
- The label and value under a track are cut to 11 characters, and shown whole on hover. The border
  never cuts a label.
- A control character in a label, a value or the column's name is shown as U+FFFD. One that sets the
  direction of the text after it, such as U+202E, is left out.
- A line of text with a character beyond ASCII is stretched or squeezed to its monospace length.
- The snake's face shows its last mishap, and each bandage has the color of its letter.
- A column's name is set in type if it's too long to cross-stitch, or has a character that
  src/alphabet.txt lacks.

### Saving
- `--out` refuses a file that it may not read, or whose first line is blank. A file's lines end at LF
  alone, so letters that were saved again with CR LF are refused too.
- `-o /dev/stdout` and `-o /dev/stderr` write to the stream, even if the shell sends that to a file.
