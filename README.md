# The Snake Trips on Outliers

This command shows you what's odd in a column of numbers. It reads a CSV file, and draws one column as
an embroidered dune, which it saves as an SVG picture. A sidewinder crosses the dune and prints one
track for each row, with a stem as long as the value. An ordinary value leaves a J. At an odd one the
snake has a mishap, and leaves another mark:

| Mark | Cause |
|-|-|
| dent | The cell is empty, or isn't a number. There's no stem. |
| O | The value is beyond a quartile by over 1.5 times the distance between the quartiles, which are those of a spreadsheet's QUARTILE. |
| W | The value moves against three or more moves the other way, and the next move doesn't take the old trend up again. Equal values aren't moves. |
| Z | The value is one of three or more equal ones in a row. |
| J | None of those. |

The first line of the table that fits wins, and a dent ends a trend or a repeat. The picture's border
explains each mishap, and the snake lies at the far end with a bandage for each.

## Running it
The file examples/sales.csv has a year of sales:

    month,sales
    Jan,110
    Feb,135
    Mar,150
    Apr,170
    May,170
    Jun,170
    Jul,195
    Aug,420
    Sep,160
    Oct,
    Nov,-60
    Dec,125

From this folder, build the tool and make the picture. Then open tmp/sales.svg in a browser.

    stet build
    tmp/main examples/sales.csv -o tmp/sales.svg

A gold knot marks each stem's tip, and negative values hang below the ridge. Past about a month of
rows, the tracks wrap onto further ridges.

With `--letters`, the tool writes the same marks as text, with `_` for a dent, and then their causes:

    $ tmp/main examples/sales.csv --column sales --letters
    JJJZZZJOW_OJ
    Z Apr (row 5): Dozed off: it's 170 for 3 rows running, Apr to Jun.
    Z May (row 6): Dozed off: it's 170 for 3 rows running, Apr to Jun.
    Z Jun (row 7): Dozed off: it's 170 for 3 rows running, Apr to Jun.
    O Aug (row 9): Startled by 420: anything over 230 is an outlier here.
    W Sep (row 10): Skidded down to 160, after climbing from 110 (Jan) to 420.
    _ Oct (row 11): Fell flat on its face: the value is missing.
    O Nov (row 12): Startled by -60: anything under 70 is an outlier here.

Without a file it reads standard input, and without `-o` it prints, so it also works in a pipe. It
exits with 1 for data that it can't stitch, with 2 for a wrong option or a file that it can't read or
won't replace, and with 3 if it can't write.

## By day, week, month, quarter or year
For an export with a row for each order, `--by` stitches one total for each period:

    $ tmp/main examples/orders.csv --column amount --by month --letters
    JJJ_JJ_O
    _ 2026-04 (3 rows): Fell flat on its face: row 11 has no number.
    _ 2026-07 (no rows): Fell flat on its face: nothing is dated then.
    O 2026-08 (1 row): Startled by 40: anything under 278.15625 is an outlier here.

The rows may come in any order. Every period from the earliest date's to the latest's has a track, and
the table of marks applies with periods in place of rows. A period leaves a dent if it has no rows, or
if one of them has no number. Weeks are ISO weeks, which start on Monday, so 1 January 2027 is in
`2026-W53`.

Totals are exact. For readings such as temperatures, `--average` gives the mean instead, to two more
decimal places than any number in the column needs, with halves rounded away from zero.

If a period with no rows means that you took nothing, `--zeros` gives it a total of 0 in place of its
dent:

    $ tmp/main examples/orders.csv --column amount --by month --zeros --letters
    JJJ_JJJJ
    _ 2026-04 (3 rows): Fell flat on its face: row 11 has no number.

That 0 is a total like any other, as if you had typed in a row for it. It counts in trends, repeats
and the quartiles, so with July at 0, August is no longer an outlier. A row with no number still
leaves a dent, even if it's the only one in its period, since its amount isn't known. `--zeros` needs
`--by`, and doesn't go with `--average`, since a day with no reading wasn't 0 degrees.

The dates are the labels, so `--label` chooses their column.

| Date | How it's read |
|-|-|
| `2026-03-09`, `2026/3/9` or `2026.03.09` | Year, month, day. The year is from 1000 to 9999. |
| `2026-03-09T23:59-05:00` or `2026-03-09 9:30 AM` | The same. After any form of date, what follows a space or a `T` is ignored if it has a digit, as a time does. |
| `3/9/2026` | As `--dates dmy` or `--dates mdy` says. Without that, the file is refused. |
| `2026-03` | As that month. By day or week, the file is refused. |

Any other label, such as an empty one, `Total`, `2026-03-09 Total` or `2026-03-09 Mon`, refuses the
file, and so do more than 10,000 periods. The tool then says which row to look at, writes nothing and
exits with 1.

## How it reads your file
The tool guesses the separator, the header, the column, the labels and the decimal mark. The options
`--separator`, `--header`, `--column`, `--label` and `--decimal` override those guesses, as `--help`
explains. NOTES.md has the finer rules.

The column that `--label` names is never guessed to be the values, though `--column` may name it. If no
other column is mostly numbers, the file is refused. The picture's title names the stitched column.
The letters have no title, so when `--letters` succeeds without `--column` on a file of several
columns, one line on standard error names it:

    sidewinder: stitched 'sales'; choose another with --column

Without `--separator`, a file that has commas and would be split at them is refused if every row also
has a semicolon outside quotes, as `0,5;1,25` does. So is one with a tab in every row, or a bar. The
header counts as a row, and blank lines don't. Say which you mean, as with `--separator semicolon`.

A column has one decimal mark, and a cell that's no number under it leaves a dent. The usual mark is a
comma where semicolons separate the cells, and otherwise a point. The other mark is guessed if it
makes numbers of more cells. But if some cell is then a different number under each, as 1,200 is, the
file is refused with that cell's row. Say which you mean with `--decimal point` or `--decimal comma`.

A cell isn't a number, in the guesses either, if two of its digits are parted by a line break, a tab or
more than one space. It's still shown on one line, so 120 over 130 is `120 130`. One space of any kind
groups digits, as in `1 250`, and any spaces may stand at a cell's ends or beside its symbol.

## What it saves over
`--out`, or `-o`, replaces a file only if it's empty or looks like this tool's own output, and never if
it's the input. A picture begins with `<svg`. In letters, the first line has only J, O, W, Z and `_`,
and each later one begins with O, W, Z or `_` and a space. Any other file is left as it was, and the
tool exits with 2, so remove it or choose another name.

## Limits

### Files that it misreads
The separator and the column are still guesses, so look at the title, or at the line beside the
letters. These files are stitched, though perhaps not as you meant:

| File | How it's read | The way around it |
|-|-|-|
| An unquoted `Jan,1,200,` under `month,sales,note` | The sales are 1, and the note is 200. | Quote it as `"1,200"`, or write `1200`. |
| A lone column of `1,5` and `2,5`, with no header | It's two columns, and both values are 5. | `--separator semicolon` |
| A lone column of `70,5` and `99,4` under `Weight, kg` | The header's comma splits it too, so the values are 5 and 4. | `--separator semicolon` |
| Semicolons, tabs or bars that some row lacks, with commas in the header too | It may be split at its commas. | `--separator` |
| Other numbers before yours, as under `date,invoice,amount` | The invoice numbers are stitched. | `--column amount` |
| Two numbers with one space between them, such as `3 900` | It's one number, 3900. | Put a separator between them. |
| A header of numbers, such as `shop,2026` | It's a row of data. | `--header yes` |
| A blank first or last line in a one-column file | It's skipped, and leaves no dent. | Write `NA` or `""` on that line. |
| A one-column file whose lines all end in CR CR LF | A blank line follows each row, so every other track is a dent. | Save it with LF or CR LF. |
| Two lone quotes, such as ditto marks | They're the ends of one cell, which swallows the rows between them. | Write out what they stand for. |
| Different units, such as `50¢` among amounts such as `$2` | The units are dropped, so 50 is an outlier. | Use one unit, as in `$0.50`. |
| `50 kr`, `R$ 50`, `₹1,20,000`, `5-`, or `-5` after an unseen U+200E | They aren't numbers, so they leave dents, or another column is guessed. | Export plain numbers. |
| A column in which every cell fits both decimal marks, such as `1.200` and `950` | It has the usual mark, so with commas or tabs between the cells, 1.200 is 1.2. | `--decimal comma` or `--decimal point` |

With no header, a first value that's an unknown word, such as `#SPILL!`, is taken for the column's
name. Give `--header no` to have it leave a dent. With `--by`, a date beside it is enough.

### What counts as odd
One pair of outlier limits serves the whole column. So a value that's odd only for its season, or for
its place in steady growth, may be a J.

### With `--by`
- A subtotal whose label has a time or any other digit after its date, as `2026-03-09 0:00 Total` does,
  still counts as an order. Remove the subtotals.
- A two-digit year, as in `3/9/26`, is refused. Export the dates with all four digits.
- A first or last period that the export cuts short may trip the snake, as August does above, since
  its total is of fewer days. Export whole periods, or remove those rows.
- With `--zeros`, if over three quarters of the periods are quiet, with no rows, any total but 0 is an O.
  A longer period helps.

### Saving
`--out` replaces anyone's file that begins with `<svg`, even a drawing of your own, or one of this
tool's that you've edited. Keep those under another name.

### Size and speed
A row takes about 1 KB of SVG and a mishap 4 KB, and 100,000 rows take a few seconds. Empty columns
take no longer than it takes to read their commas.

Every Z's note repeats the first and last labels of its run, so a very long label can make a huge
picture.

## What's proved
`stet prove` checks the proofs, which hold for every input, and `stet test --scripts` runs the tests.

The proofs are about the numbers and dates that the tool has read. Finding those in your file is only
tested, so a wrong guess at the separator, header or column can stitch the wrong numbers with no
warning. Drawing the SVG and wording the notes are only tested too.

For any column of numbers:
- Each row gets exactly the letter that the table of marks gives it. So every accident has a cause, a
  row with a cause is never a J, and O comes before W, and W before Z. src/causes.stet spells the
  table out. Choosing the letters never crashes.
- The facts behind a note are right: the limit that an O is beyond, and the first and last rows of a
  Z's repeat or a W's trend.
- A value that over half of the numbers equal is never an O. A column that never falls, or never
  rises, has no W.
- Each row that isn't a J is listed as a mishap once, in order and under its own label. Given that
  list, the snake makes one bandage for each mishap, of the same letter.
- Every stem's length is its value on one scale, to a hundredth of a pixel, and keeps its sign. The
  stems are shrunk no more than it takes to fit the values and zero into 280 pixels.
- No two stems meet, and the space set aside for the snake is clear of every track's. All of those
  spaces are inside the dune. That the snake and its bandages fit their space is only tested.

With `--by`, those hold with periods in place of rows, and so do these:
- Every row counts exactly once, in the period that holds its date. The periods are the calendar's,
  and run in order from the earliest date's to the latest's, with none skipped.
- A period with no rows is 0 with `--zeros`, and leaves a dent without it.
- A period in which some row has no number leaves a dent, with or without `--zeros`.
- Any other period has the exact total of its rows. With `--average`, it has their mean, correctly
  rounded, with halves away from zero. How many decimal places it's rounded to is only tested.
- Adding up refuses rows that span more than 10,000 periods, and no others.

Once the file has been split into cells, and unless it's refused:
- The column that's picked for the values is the one that `--label` names only if `--column` names it
  too. Which column a name or a number stands for, and copying out its cells, are only tested.
- With `--decimal`, every cell in the column is read by that mark.
- Without it, a cell that's a number under both marks, such as `1,200`, is read by the usual one.

What number a cell is under each mark, which mark is usual and which files are refused are only tested.

When it saves:
- The tool changes no file but its output.
- It saves only after three checks have passed: that the output isn't the input file, that it doesn't
  hold the same bytes, and that anything already in it looks like the tool's own work.

That those checks give the right answers is only tested. Anyone's picture passes if it begins with
`<svg`, and they miss what another program writes between the checks and the save.

All of the proofs assume that Stet's libraries, such as `big` for exact numbers, keep their own claims.

## What's only tested
Tests check the following, and no proof does:
- The options, the CSV and its numbers are read as described, and the guesses and exit codes are right.
- Commas are refused just when every row has another separator. Digits that are kept apart are never
  one number, and a date followed by words alone is refused.
- A line beside the letters names a guessed column, and empty columns don't slow the guesses.
- Each date is read right and paired with its row's number, a period's label and value are written
  right, and a refusal names the right rows. test/periods.py compares whole answers with a model's.
- `--zeros` gives a whole file the same letters and stems as rows of 0 typed into it would.
- The checks before a save recognize the input under another name or as standard input, and refuse a
  file that doesn't look like the tool's own output.
- The notes are worded right, and the border shows all of each one, clear of the others.
- The SVG has each stem, foot and bandage. Each track starts on its ridge, no track's stitches reach
  another's, and all of it is inside the frame. Text beyond ASCII is held to its room by SVG's
  `textLength`, so a viewer that ignores that may draw it wider.
- The SVG is well formed, whatever the file holds.

## What's checked as it runs
Outside the choice of letters, the indexes and sums that the compiler couldn't prove safe are checked
at run time. If one failed, the tool would exit with 101 before it saved anything.

## Finding your way in the code
src/main.stet reads the options, and then takes four steps. Each module's tests are beside it.
1. `column` reads the file. It calls `separators`, `records`, `picking`, `numbers` and `trail` in that
   order, and `problems` words its refusals.
2. `story` tells what happened, with the letters that `accidents` chooses.
3. `picture` draws the story, from `banner`, `dune` and `sampler`.
4. `replacing` decides whether the result may be saved.
