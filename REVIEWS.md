# Reviews

## 2027-01-07, at d66049f

### What I tried
- 1,500 random exports with a header, under each separator, with and without `--by`, `--zeros` and
  `--average`. Their letters, stems, totals, and counts of notes and bandages matched a model of my own.
- 8,000 files of junk, such as stray quotes, lone CRs and control characters. None panicked or broke
  the SVG. I looked at one picture with odd labels and negatives in a browser.
- Commas in headers and labels, titles and subtotals, huge exponents, and the years 1000 and 9999.
- A file cut short, the same file twice, the tool's own output as input, and saving through links, to
  a folder and to a full disk.
- A million rows, 100,000 mishaps, 20,000 columns and a label of 1 MB. Each took under 3 seconds.

### Bugs
**1. A file with semicolons or tabs is split at the commas in its numbers, and their last digits are
stitched.** There's no warning, it exits with 0, and README.md's Limits lists none of these files.

    printf 'Time, s;Voltage, V\n0,5;1,25\n1,0;1,31\n1,5;9,28\n2,0;1,22\n2,5;1,27\n' | tmp/main --letters

- Right: `JJOJJ`, with an O at 9,28, as `--separator semicolon` gives. It's an ordinary export with
  decimal commas and units in its header. A refusal that names `--separator` would do too.
- Seen: `JJJJJ`. The picture's title is `V`, and its values are 25, 31, 28, 22 and 27, none of which
  is a number in the file. That breaks "the stem as long as the value", and hides the outlier.
  `--decimal comma` doesn't help, and tabs in place of the semicolons give the same.

Two files with no header go wrong in the same way. The second has a stray tab at the end of one row:

    printf 'Monday, March 2, 2026\t1,200\nTuesday, March 3, 2026\t1,300\nWednesday, March 4, 2026\t9,250\nThursday, March 5, 2026\t1,150\nFriday, March 6, 2026\t1,280\n' | tmp/main --letters
    printf 'Jan\t1,200\nFeb\t1,300\t\nMar\t9,250\nApr\t1,150\nMay\t1,280\n' | tmp/main --letters

- Right: `JJOJJ` for both, with an O at 9,250, as `--separator tab` gives.
- Seen: `JJJJJ` for both, with the values 200, 300, 250, 150 and 280.

**2. The column that `--label` names can be stitched as the values too, so `--by` adds up the dates.**

    printf 'shop,month,sales\nA,2026.01,50\nA,2026.02,60\nA,2026.03,900\nA,2026.04,55\nA,2026.05,58\n' | tmp/main --by month --label month --letters

- Right: `JJOJJ`, with an O at 900, as `--column sales` gives. The user has said that `month` holds
  the dates, the owner has settled that `2026.03` is a month, and `sales` is the only other column of
  numbers.
- Seen: `JJJJJ`, and exit 0. The monthly totals are 2026.01 to 2026.05, and two rows in January total
  4052.02. Without `--by`, `--label year` on `id,year,sales` likewise stitches the years.

This follows the letter of NOTES.md's rule for the default column, but no owner would want a sum of
dates. The picture's title gives it away, and the letters don't.

### For the owner to decide
Each of these is as README.md or NOTES.md says, or is valid CSV. I saw each, and it could hurt a user.
1. **A dated subtotal is counted as an order.** With `--by day`, rows of 5 and 6 and then
   `2026-03-09 Total,11` total 22, since whatever follows a date's space is ignored. A plain `Total` is
   refused. Should anything but a time be refused there too?
2. **`--out` replaces any file that begins with `<svg`.** I lost a hand-written logo.svg that way, and
   the edits to one of the tool's own pictures.
3. **The default column may be an order number.** `examples/orders.csv --by month --letters` adds up
   1001, 1002 and so on, and nothing in the letters says which column they're from.
4. **With `--zeros`, a day whose only order is blank keeps its dent,** though the ticket says "no
   numbers to add up". It's the open question in NOTES.md. The dent's note names the row.
5. **The files in README.md's Limits are misread with no warning,** as it says. The worst change the
   numbers: `Jan,1,200,` is 1, a lone column of `1,5` and `2,5` is 5 and 5, and `1.125` between
   semicolons is 1125. A lone column of `1,200`, `1,300` and `900` is 200, 300 and a dent.
6. **Units are dropped, even if they differ.** `50¢` among `$2` and `€3` is a high outlier.
7. **Two lone quotes swallow the rows between them.** With ditto marks, `a,1,"` and then `b,2,"` are
   one row, so b gets no track.

## 2027-01-07, a second look, at e585055
The code hasn't changed since the review above, so its two bugs and seven gaps still stand.

### What I tried
- 6,000 files built from a known answer, with every separator, line ending and way of quoting, and with
  separators, quotes and line breaks in the labels. With the options given, all were read right. With
  guesses, four were misread, all as in bug 1 above. About 800 were refused, such as those with a
  space before each quote, or with no header and a second separator in every row.
- Odd spaces and line breaks in numbers, mixed line endings, short rows, and other countries' amounts.
- About 30 ways to name the output, such as `..` after a link, a slash at the end, a loop of links and
  open descriptors, and 20 saves to one file at once. None replaced a file that it shouldn't have.
- Files of 100,000 rows that were flat, sorted, blank, full of quotes, or ranged from 1e-999 to 9e998.
  Each took under 6 seconds. Files that are both wide and long are bug 2.
- One picture in a browser, with two ridges and labels that run from right to left. It was sound.

### Bugs
**1. Separate numbers are joined into one, across a line break or a run of spaces.** There's no warning,
and it exits with 0. Here a spreadsheet's cell has two payments, one on each line:

    printf 'date,amount\n2026-03-02,125\n2026-03-03,"120\n130"\n2026-03-04,122\n2026-03-05,128\n2026-03-06,121\n' | tmp/main --by day --letters

- Right: `J_JJJ`, with "row 3 has no number", as it gives for a cell of 120 and 30. NOTES.md allows
  groups of three digits, but nobody groups them with a line break.
- Seen: `JOJJJ`, and "Startled by 120130". That amount isn't in the file, so the O has no real cause.
  Without `--by`, it's "Startled by 120 130", and the stem is as long as 120130.

The same happens to columns that are lined up with spaces, and to a header put on top of a file whose
lines end in CR:

    printf 'day  sales\n1    100\n2    110\n3    900\n4    105\n5    120\n' | tmp/main --letters
    printf 'sales\n100\r110\r900\r105\r120\r' | tmp/main --letters

- Right: `JJOJJ` for both, with an O at 900, or else a refusal, as `Jan 5` and `Feb 6` get.
- Seen: `JJJJJ` for the first, with the values 1100, 2110, 3900, 4105 and 5120, so the outlier is lost.
  The second is a single `J`, whose value is 100110900105120.

**2. A file of 65 KB takes nearly two minutes, if its values are in column 1 and many empty columns
follow.** A spreadsheet can export those when a row has been formatted out to its last column.

    { printf sales; printf ',%.0s' $(seq 16383); echo; seq 10000; } > tmp/wide.csv
    time tmp/main tmp/wide.csv --letters

- Right: a few seconds at most. README.md says that 100,000 rows take that long, and with
  `--column sales` this file takes 1 second.
- Seen: 112 seconds, with nothing printed until the end. With the empty cells on every row, 2,000 rows
  took 29 seconds. This is the lesser bug, since such a file is rare.

### For the owner to decide
I saw each of these, and each follows README.md or NOTES.md. They go on from the seven above.

8. **Amounts such as `50 kr` and `R$ 50` aren't numbers, so another column is stitched.** Under
   `month,sales,staff` that's the staff, and under `year,sales` it's the years. The letters were
   `JJJJJ` with sales of 900 among 50s, and nothing in them says which column they're from.
9. **A lone column of decimal commas is split even under a header, if that has a comma.** `Weight, kg`
   over `70,5` and `99,4` is stitched as 5 and 4. README.md's Limits only warns of this with no header.
10. **In a one-column file whose lines end in CR CR LF, every other track is a dent.** Python's `csv`
    module writes those on Windows, unless it's told not to. Three 5s are `_J_J_J` and not `ZZZ`.
11. **Some ways of writing a number leave a dent in just the rows that matter.** `₹95,000` is a number
    but `₹1,20,000` isn't. Nor is `5-`, or a `-5` after an unseen U+200E, as in a Hebrew export. Each
    gets a note, but the quartiles are then of the small or the positive values alone.
