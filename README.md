# The Snake Trips on Outliers

Turns a CSV column into an embroidered dune, saved as an SVG. A sidewinder prints one track per row,
with a stem as long as the value, and falls over whatever is odd. The border explains each mishap,
and the snake lies at the far end with a bandage for each.

    stet build
    tmp/main examples/sales.csv -o tmp/sales.svg    # open it in a browser
    tmp/main examples/sales.csv --letters           # JJJZZZJOW_OJ, and why
    seq -5 20 | tmp/main > tmp/calm.svg

It guesses the separator, the header, the column, the labels and the decimal mark. `--separator`,
`--header`, `--column`, `--label` and `--decimal` override those, as `--help` explains. It exits with
1 for data that it can't stitch, 2 for a wrong option or a file that it can't read or won't replace,
and 3 if it can't write.

A column has one decimal mark, and a cell that's no number under it leaves a dent. The usual mark is a
comma where semicolons separate the cells, and otherwise a point. The other mark is guessed if it
makes numbers of more cells. But if some cell is then a different number under each, as 1,200 is, the
file is refused with that cell's row. Say which you mean with `--decimal point` or `--decimal comma`.

`--out` replaces a file only if it's empty or looks like this tool's own output, and never if it's the
input. A picture begins with `<svg`. In letters, the first line has only J, O, W, Z and `_`, and each
later one begins with O, W, Z or `_` and a space. Any other file is left as it was, and the tool exits
with 2, so remove it or choose another name.

| Mark | Cause |
|-|-|
| dent | The cell is empty, or isn't a number. There's no stem. |
| O | The value is beyond a quartile by over 1.5 times the distance between the quartiles, which are those of a spreadsheet's QUARTILE. |
| W | The value moves against three or more moves the other way, and the next move doesn't take the old trend up again. Equal values aren't moves. |
| Z | The value is one of three or more equal ones in a row. |
| J | None of those. |

The first line that fits wins, and a dent ends a trend or a repeat. A gold knot marks each stem's
tip. Past about a month of rows, the tracks wrap onto further ridges. A row takes about 1 KB of SVG
and a mishap 4 KB, and 100,000 rows take a few seconds.

## Limits
These files are stitched with no warning, though perhaps not as you meant:

| File | How it's read | The way around it |
|-|-|-|
| An unquoted `Jan,1,200,` under `month,sales,note` | The sales are 1, and the note is 200. | Quote it as `"1,200"`, or write `1200`. |
| A lone column of `1,5` and `2,5`, with no header | It's two columns, and both values are 5. | `--separator semicolon` |
| A header of numbers, such as `shop,2026` | It's a row of data. | `--header yes` |
| A blank first or last line in a one-column file | It's skipped, and leaves no dent. | Write `NA` or `""` on that line. |
| A column in which every cell fits both decimal marks, such as `1.200` and `950` | It has the usual mark, so with commas or tabs between the cells, 1.200 is 1.2. | `--decimal comma` or `--decimal point` |

With no header, a first value that's an unknown word, such as `#SPILL!`, is taken for the column's
name. Give `--header no` to have it leave a dent.

## What's proved
These hold for any numbers, once they've been read:
- Each row gets exactly the letter that the table above gives it. So every accident has a cause, a
  row with a cause is never a J, and O comes before W, and W before Z. src/causes.stet spells the
  table out. Choosing the letters never panics.
- An O carries the fence of the column's own quartiles, a Z the whole of its run, and a W the whole
  of its trend. Putting those into words is only tested.
- A value that most of the numbers equal is never an O, and a column that never falls, or never
  rises, has no W.
- The list of mishaps has each row that isn't a J, once, in order and under its own label. Given that
  list, the snake makes one bandage for each, of the same letter.
- Every stem's length is its value on one scale, to a hundredth of a pixel, and keeps its sign. The
  scale is no coarser than it takes to fit the values and zero into 280 pixels.
- The dune's plan keeps the stems apart, and gives the snake a bed that's clear of every track. All
  of them lie inside the layout. That the snake and its bandages fit that bed is only tested.

The proofs stop at those letters, lengths and spaces, and none is about the SVG that's drawn from
them. They assume that `big` and the standard library keep their own claims.

Two things are proved of a column's cells, unless the file is refused. Given a decimal mark, each cell
is read by it. Given none, a cell that fits both marks is read by the usual one. What a cell means
under a mark, which mark is usual and which files are refused are only tested.

It's also proved that the tool changes no file but its output, and saves that only after three checks:
that it isn't the file that was named, that it doesn't hold the same bytes as the input, and that
it's safe to replace. They're made before the save, so they miss what another program writes there
in between.

## What's only tested
- Reading the options, the CSV and its numbers, the guesses, and the exit codes.
- That those checks recognize the input under another name or as standard input, and tell the tool's
  own output from any other file.
- The wording of the notes, and that the border shows all of each one, clear of the others.
- That the SVG has each stem, foot and bandage, that each track starts on its ridge, that no track's
  stitches reach another's, and that all of it is inside the frame. Text beyond ASCII is held to
  its room by SVG's `textLength`, so a viewer that ignores that may draw it wider.
- That the SVG is well formed, whatever the file holds.

## What's checked as it runs
Outside the choice of letters, the indexes and sums that the compiler couldn't prove safe are checked
at run time. If one failed, the tool would exit with 101 before it saved anything.
