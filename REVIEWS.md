# Reviews

## 2027-01-07, at d66049f

### What I tried
- 1,500 random exports with a header, under each separator, with and without `--by`, `--zeros` and
  `--average`. Their letters, stems, totals, and counts of notes and bandages matched a model of my own.
- 8,000 files of junk, such as stray quotes, lone CRs and control characters. None panicked or broke
  the SVG. I looked at one picture with odd labels and negatives in a browser.
- Commas in headers and labels, titles and subtotals, huge exponents, and the years 1000 and 9999.
- A file cut short, the same file twice, the tool's own output as input, and saving through links, to
  a folder and to a full disk.
- A million rows, 100,000 mishaps, 20,000 columns and a label of 1 MB. Each took under 3 seconds.

### Bugs
**1. A file with semicolons or tabs is split at the commas in its numbers, and their last digits are
stitched.** There's no warning, it exits with 0, and README.md's Limits lists none of these files.

    printf 'Time, s;Voltage, V\n0,5;1,25\n1,0;1,31\n1,5;9,28\n2,0;1,22\n2,5;1,27\n' | tmp/main --letters

- Right: `JJOJJ`, with an O at 9,28, as `--separator semicolon` gives. It's an ordinary export with
  decimal commas and units in its header. A refusal that names `--separator` would do too.
- Seen: `JJJJJ`. The picture's title is `V`, and its values are 25, 31, 28, 22 and 27, none of which
  is a number in the file. That breaks "the stem as long as the value", and hides the outlier.
  `--decimal comma` doesn't help, and tabs in place of the semicolons give the same.

Two files with no header go wrong in the same way. The second has a stray tab at the end of one row:

    printf 'Monday, March 2, 2026\t1,200\nTuesday, March 3, 2026\t1,300\nWednesday, March 4, 2026\t9,250\nThursday, March 5, 2026\t1,150\nFriday, March 6, 2026\t1,280\n' | tmp/main --letters
    printf 'Jan\t1,200\nFeb\t1,300\t\nMar\t9,250\nApr\t1,150\nMay\t1,280\n' | tmp/main --letters

- Right: `JJOJJ` for both, with an O at 9,250, as `--separator tab` gives.
- Seen: `JJJJJ` for both, with the values 200, 300, 250, 150 and 280.

**2. The column that `--label` names can be stitched as the values too, so `--by` adds up the dates.**

    printf 'shop,month,sales\nA,2026.01,50\nA,2026.02,60\nA,2026.03,900\nA,2026.04,55\nA,2026.05,58\n' | tmp/main --by month --label month --letters

- Right: `JJOJJ`, with an O at 900, as `--column sales` gives. The user has said that `month` holds
  the dates, the owner has settled that `2026.03` is a month, and `sales` is the only other column of
  numbers.
- Seen: `JJJJJ`, and exit 0. The monthly totals are 2026.01 to 2026.05, and two rows in January total
  4052.02. Without `--by`, `--label year` on `id,year,sales` likewise stitches the years.

This follows the letter of NOTES.md's rule for the default column, but no owner would want a sum of
dates. The picture's title gives it away, and the letters don't.

### For the owner to decide
Each of these is as README.md or NOTES.md says, or is valid CSV. I saw each, and it could hurt a user.
1. **A dated subtotal is counted as an order.** With `--by day`, rows of 5 and 6 and then
   `2026-03-09 Total,11` total 22, since whatever follows a date's space is ignored. A plain `Total` is
   refused. Should anything but a time be refused there too?
2. **`--out` replaces any file that begins with `<svg`.** I lost a hand-written logo.svg that way, and
   the edits to one of the tool's own pictures.
3. **The default column may be an order number.** `examples/orders.csv --by month --letters` adds up
   1001, 1002 and so on, and nothing in the letters says which column they're from.
4. **With `--zeros`, a day whose only order is blank keeps its dent,** though the ticket says "no
   numbers to add up". It's the open question in NOTES.md. The dent's note names the row.
5. **The files in README.md's Limits are misread with no warning,** as it says. The worst change the
   numbers: `Jan,1,200,` is 1, a lone column of `1,5` and `2,5` is 5 and 5, and `1.125` between
   semicolons is 1125. A lone column of `1,200`, `1,300` and `900` is 200, 300 and a dent.
6. **Units are dropped, even if they differ.** `50¢` among `$2` and `€3` is a high outlier.
7. **Two lone quotes swallow the rows between them.** With ditto marks, `a,1,"` and then `b,2,"` are
   one row, so b gets no track.
