# The Snake Trips on Outliers

Turns a CSV column into an embroidered dune, saved as an SVG. A sidewinder prints one track per row,
with a stem as long as the value, and falls over whatever is odd. The border explains each mishap,
and the snake lies at the far end with a bandage for each.

    stet build
    tmp/main examples/sales.csv -o tmp/sales.svg    # open it in a browser
    tmp/main examples/sales.csv --letters           # JJJZZZJOW_OJ, and why
    seq -5 20 | tmp/main > tmp/calm.svg

It guesses the separator, the header, the column and the labels. `--separator`, `--header`,
`--column` and `--label` override those, as `--help` explains. It exits with 1 for data that it can't
stitch, 2 for a wrong option or a file that it can't read, and 3 if it can't write.

| Mark | Cause |
|-|-|
| dent | The cell is empty, or isn't a number. There's no stem. |
| O | The value is beyond a quartile by over 1.5 times the distance between the quartiles, which are those of a spreadsheet's QUARTILE. |
| W | The value moves against three or more moves the other way, and the next move doesn't take the old trend up again. Equal values aren't moves. |
| Z | The value is one of three or more equal ones in a row. |
| J | None of those. |

The first line that fits wins, and a dent ends a trend or a repeat. A gold knot marks each stem's
tip. Past about a month of rows, the tracks wrap onto further ridges. A row takes about 1 KB of SVG
and a mishap 4 KB, and 100,000 rows take a few seconds.

## What's proved
These hold for any numbers, once they've been read:
- Each row gets one mark, which is a dent exactly when it has no number. A Z is in a run of three or
  more equal values. An O is beyond the fence found for it, and a W moves against rows that never
  moved its way.
- The list of mishaps has each row that isn't a J, once and under its own label, and the snake is
  given one bandage for each.
- Every stem's length is its value on one scale, to a hundredth of a pixel, and keeps its sign.
- The spaces that the layout gives to the tracks and the snake never overlap.

## What's only tested
- Reading the CSV and its numbers, and refusing to save over the file that was named.
- Where the fences stand, how many moves make a trend, and that no O, W or Z is overlooked. Those are
  compared with a plain model.
- The wording of the notes, and the SVG itself: that it's well formed whatever the file holds, that
  it has each stem, note and bandage, and that no track's stitches reach another's.
