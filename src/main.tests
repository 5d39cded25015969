// These tests run the real main on a simulated machine.
import csv
import file_details
import server/scenarios {
  CommandResult, main_host, read_file, read_file_bytes, run_command, write_file,
}

const sales = "month,sales,cost\nJan,5,1\nFeb,,2\nMar,6,3\n"
const sales_letters = "J_J\n_ Feb (row 3): Fell flat on its face: the value is missing.\n"

fn with_tool(scene: fn()) {
  scenarios.run(main, autostart: false, files: [("sales.csv", sales)], scene)
}

fn refusal(exit_code: Int, message: Str) -> CommandResult {
  CommandResult { exit_code, stderr: "sidewinder: {message}\n" }
}

fn guessed(title: Str) -> Text {
  "sidewinder: stitched '{title}'; choose another with --column\n"
}

fn not_replaced(name: Str) -> CommandResult {
  refusal(2, "'{name}' doesn't look like this tool's output; remove it or choose another name")
}

fn no_date_in(row: Int) -> Text {
  "row {row} has no date such as 2026-03-09; mend it, or choose the dates' column with --label"
}

// Expects just these lines from --letters. `named` is the column that standard error says was
// guessed, if any.
fn expect_letters(options: Str, input: Str, named: Str?, lines: List<Text>) {
  stderr = named.map(title => guessed(title)) else ""
  with_tool(() => {
    expect run_command("{options} --letters", input: input)
      == CommandResult { stdout: lines.join("\n") + "\n", stderr }
  })
}

// Expects the data to be refused, with nothing printed or saved.
fn expect_refused(options: Str, input: Str, message: Str) {
  with_tool(() => {
    output = each("--letters", "-o out", "--letters -o out")
    expect run_command("{options} {output}", input: input) == refusal(1, message)
    expect read_file("out") is none
  })
}

// ---- Input, options and exit codes ----

test "it reads a file or standard input" with scenarios {
  with_tool(() => {
    stitched = CommandResult { stdout: sales_letters, stderr: guessed("sales") }
    expect run_command("--letters sales.csv") == stitched
    expect run_command("--letters", input: sales) == stitched
    expect run_command("--letters -", input: sales) == stitched
  })
}

test "a lone column's rows are called by their numbers" with scenarios {
  expect_letters("", "10\n12\n14\n16\n16\n16\n18\n90\n20\n", named: none, [
    "JJJZZZJOW",
    "Z row 4: Dozed off: it's 16 for 3 rows running, row 4 to row 6.",
    "Z row 5: Dozed off: it's 16 for 3 rows running, row 4 to row 6.",
    "Z row 6: Dozed off: it's 16 for 3 rows running, row 4 to row 6.",
    "O row 8: Startled by 90: anything over 24 is an outlier here.",
    "W row 9: Skidded down to 20, after climbing from 10 (row 1) to 90.",
  ])
}

test "the options override each guess" with scenarios {
  with_tool(() => {
    expect run_command("--letters sales.csv -c cost").stdout == "JJJ\n"
    expect run_command("--letters sales.csv -l cost").stdout.contains("_ 2 (row 3)")
    expect run_command("--letters sales.csv -c cost --header no").stdout.starts_with("_JJJ\n")
    expect run_command("--letters --separator semicolon", input: "1,5\n2,5\n3,5\n1,5\n").stdout
      == "JJJJ\n"
  })
}

test "each kind of failure has its exit code" with scenarios {
  with_tool(() => {
    expect run_command("sales.csv -c profit -o out")
      == refusal(1, "there's no column 'profit'; the first row has: month, sales, cost")
    expect read_file("out") is none
    expect run_command("x") == refusal(2, "\"x\": no such file or folder")
    expect run_command("sales.csv -o nowhere/out").exit_code == 3
  })
}

test "a label can't send commands to the terminal" with scenarios {
  with_tool(() => {
    printed = run_command("--letters", input: "k,v\n\u{1b}[2J\u{202e},\nb,1\n").stdout
    expect printed.contains("[2J")
    expect not printed.contains("\u{1b}") and not printed.contains("\u{202e}")
  })
}

// ---- Separators and lines ----

test "a file with semicolons or tabs isn't split at its commas" with scenarios {
  (separator, input) = each(
    ("semicolon", "Time, s;Voltage, V\n0,5;1,25\n1,0;1,31\n1,5;9,28\n2,0;1,22\n2,5;1,27\n"),
    ("tab", "Jan\t1,200\nFeb\t1,300\t\n\nMar\t9,250\nApr\t1,150\nMay\t1,280\n"),
    (
      "tab",
      "Monday, March 2, 2026\t1,200\nTuesday, March 3, 2026\t1,300\nWednesday, March 4, 2026\t9,250\n"
        + "Thursday, March 5, 2026\t1,150\nFriday, March 6, 2026\t1,280\n",
    ),
  )

  expect_refused(
    "",
    input,
    "every row has a {separator}; choose with --separator {separator} or --separator comma",
  )
  with_tool(() => {
    expect run_command("--letters --separator {separator}", input: input).stdout
      .starts_with("JJOJJ\n")
  })
}

test "a semicolon in quotes separates nothing" with scenarios {
  input = "\"red;big\",50\nred;small,60\nblue;big,900\nblue;small,55\nred;big,58\n"
  expect_letters("", input, named: "Column 2", [
    "JJOJJ",
    "O blue;big (row 3): Startled by 900: anything over 67.5 is an outlier here.",
  ])
}

test "a blank line inside a lone column leaves a dent, and one after it doesn't" with scenarios {
  expect_letters("", "\u{feff}rain\r\n4\r\n\r\n6\r\n\r\n", named: none, [
    "J_J",
    "_ row 3: Fell flat on its face: the value is missing.",
  ])
}

// ---- The header and the columns ----

test "NA names a column if EU names another" with scenarios {
  expect_letters("", "month,NA,EU\nJan,5,6\nFeb,7,8\n", named: "NA", ["JJ"])
}

test "a dated first row with a word for its value leaves a dent" with scenarios {
  input = "2026-01-31,pending\n2026-01-05,5\n2026-02-01,6\n"
  expect_letters("--by month", input, named: "Column 2", [
    "_J",
    "_ 2026-01 (2 rows): Fell flat on its face: row 1 has no number.",
  ])
}

test "under a header, --label 2 is the column that's called 2" with scenarios {
  expect_letters("--label 2", "k,v,2\na,5,6\nb,,7\n", named: "v", [
    "J_",
    "_ 7 (row 3): Fell flat on its face: the value is missing.",
  ])
}

test "labels are found past an empty column, and a short row has none" with scenarios {
  expect_letters("", "sales,,month\n5,,Jan\n,,Feb\nNA\n7,,Apr\n", named: "sales", [
    "J__J",
    "_ Feb (row 3): Fell flat on its face: the value is missing.",
    "_ row 4: Fell flat on its face: “NA” isn't a number.",
  ])
}

test "a spreadsheet's error in the first row leaves a dent" with scenarios {
  expect_letters("", "Jan,#DIV/0!\nFeb,5%\nMar,#REF!\nApr,7%\n", named: "Column 2", [
    "_J_J",
    "_ Jan (row 1): Fell flat on its face: “#DIV/0!” isn't a number.",
    "_ Mar (row 3): Fell flat on its face: “#REF!” isn't a number.",
  ])
}

test "the labels aren't totaled in place of the sales" with scenarios {
  input =
    "shop,month,sales\nA,2026.01,50\nA,2026.02,60\nA,2026.03,900\nA,2026.04,55\nA,2026.05,58\n"
  expect_letters("--by month --label month", input, named: "sales", [
    "JJOJJ",
    "O 2026-03 (1 row): Startled by 900: anything over 67.5 is an outlier here.",
  ])
}

test "the letters don't let invoice numbers pass for amounts" with scenarios {
  input = """
    date,invoice,amount
    2026-01-05,1001,50
    2026-02-05,1002,60
    2026-03-05,1003,900
    2026-04-05,1004,55
    2026-05-05,1005,58

    """

  expect_letters("--by month", input, named: "invoice", ["JJJJJ"])
}

test "a guess among several columns is named just when the letters don't have a title"
    with scenarios {
  (input, title, has_several) = each(
    ("k,v\n2026-01,5\n", "v", true),
    ("2026-01,5\n", "Column 2", true),
    ("k,\" net\n\u{1b}é \"\n2026-01,5\n", "net \u{fffd}é", true),
    ("v\n5\n", "v", false),
  )

  (by, column) = if has_several { (each("", "--by year"), "2") } else { ("", "1") }
  (is_letters, is_chosen) = (each(true, false), each(true, false))
  options = [
    by,
    each("", "-o out"),
    if is_letters { "--letters" } else { "" },
    if is_chosen { "--column {column}" } else { "" },
  ].join(" ")

  with_tool(() => {
    outcome = run_command(options, input: input)
    is_named = is_letters and has_several and not is_chosen
    expect outcome.exit_code == 0 and outcome.stderr == if is_named { guessed(title) } else { "" }

    written = read_file("out") else outcome.stdout
    expect if is_letters { written == "J\n" } else { written.contains("<title>{title}</title>") }
  })
}

// ---- Numbers ----

const mistyped_sales = """
  month,sales
  Jan,"1,200"
  Feb,"1,15"
  Mar,950
  Apr,"1,100"
  May,"1,300"

  """

test "one typo doesn't change every other number" with scenarios {
  expect_refused(
    "",
    mistyped_sales,
    "row 2 could be two different numbers; choose with --decimal point or --decimal comma",
  )
}

test "--decimal says which mark is meant" with scenarios {
  expect_letters("--decimal point", mistyped_sales, named: "sales", [
    "J_JJJ",
    "_ Feb (row 3): Fell flat on its face: “1,15” isn't a number.",
  ])

  thousands = "month\tsales\nJan\t1.200\nFeb\t950\nMar\t1.100\nApr\t1.150\nMay\t4.000\n"
  expect_letters("--decimal comma", thousands, named: "sales", [
    "JJJJO",
    "O May (row 6): Startled by 4.000: anything over 1350 is an outlier here.",
  ])

  with_tool(() => {
    expect run_command("sales.csv --decimal {each("dot", ".", "Point")}").exit_code == 2
  })
}

test "an accountant's zero is a zero" with scenarios {
  refunds = "month,refunds\nJan, $ 120.00 \nFeb, $ -   \nMar,$-\nApr,$0.00\nMay, $ 80.00 \nJun,-\nJul, $ (40.00)\n"
  expect_letters("", refunds, named: "refunds", [
    "JZZZJ_J",
    "Z Feb (row 3): Dozed off: it's $ - for 3 rows running, Feb to Apr.",
    "Z Mar (row 4): Dozed off: it's $- for 3 rows running, Feb to Apr.",
    "Z Apr (row 5): Dozed off: it's $0.00 for 3 rows running, Feb to Apr.",
    "_ Jun (row 7): Fell flat on its face: “-” isn't a number.",
  ])
  with_tool(() => {
    expect run_command("", input: refunds).stdout.contains(">$ -</text>")
  })
}

test "two payments in one cell leave a dent" with scenarios {
  input = "date,amount\n2026-03-02,$   1 250\n2026-03-03,\"120\n130\"\n2026-03-04,1\u{a0}220\n"
    + "2026-03-05,1280\n2026-03-06,1210\n"
  expect_letters("--by day", input, named: "amount", [
    "J_JJJ",
    "_ 2026-03-03 (1 row): Fell flat on its face: row 3 has no number.",
  ])
  expect_letters("", input, named: "amount", [
    "J_JJJ",
    "_ 2026-03-03 (row 3): Fell flat on its face: “120 130” isn't a number.",
  ])
}

test "a cell is cleaned to be shown, but its number is read with its gaps" with scenarios {
  input = "k,v\r\"a\u{202e}\u{1b}  b\",\"120\r130\"\rc,\"1 250\"\rd,1300\r"
  expect_letters("", input, named: "v", [
    "_JJ",
    "_ a\u{fffd} b (row 2): Fell flat on its face: “120 130” isn't a number.",
  ])
}

test "columns that are lined up, and rows that end in CR under an LF, aren't run together"
    with scenarios {
  input = each(
    "day  sales\n1    100\n2    110\n3    900\n4    105\n5    120\n",
    "sales\n100\r110\r900\r105\r120\r",
  )
  expect_refused("", input, "no column is mostly numbers; choose one with --column")
}

// ---- Dates ----

test "--by and --dates take only their own words, and --dates needs --by" with scenarios {
  with_tool(() => {
    options = each("--by hour", "--by Month", "--by months", "--by day --dates ymd")
    expect run_command("sales.csv {options}").exit_code == 2

    alone = run_command("sales.csv --dates dmy")
    expect alone.exit_code == 2 and alone.stderr.contains("--dates needs --by")
  })
}

test "--dates says how to read a date whose year is last" with scenarios {
  input = """
    customer,date,amount
    Ann,2/26/2024,100
    Bo,2/27/2024 9:30 AM,110
    Ann,2/28/2024,120
    Cy,2/29/2024,150
    Bo,02/29/2024,(20)
    Ann,3/1/2024,115
    Cy,2024-03-02,105
    Bo,3/3/2024,"1,000.50"
    Ann,3/3/2024,200

    """

  expect_letters("--by day --dates mdy --label date", input, named: "amount", [
    "JJJJWJO",
    "W 2024-03-01 (1 row): Skidded down to 115, after climbing from 100 (2024-02-26) to 130.",
    "O 2024-03-03 (2 rows): Startled by 1200.5: anything over 151.25 is an outlier here.",
  ])
}

test "the order of a date is never guessed" with scenarios {
  expect_refused(
    "--by year",
    "date,sales\n13/01/2026,5\n14/01/2026,6\n",
    "row 2 has a date with its year last; give its order with --dates dmy or --dates mdy",
  )
}

test "a date in the other order is refused" with scenarios {
  expect_refused(
    "--by year --dates mdy",
    "date,sales\n12/01/2026,5\n13/01/2026,6\n",
    "row 3 has a date that isn't in the calendar; mend it, or check --dates and --label",
  )
}

test "the first row with no date refuses the file" with scenarios {
  (unit, input, row) = each(
    ("month", "date,sales\n2026-02-28,5\n2026-02-29,6\nTotal,11\n", 3),
    ("month", "date,sales\n2026-02-28,5\n\n,\n3/9/2026,6\n", 4),
    ("month", "date,sales\n3/9/26,5\n", 2),
    ("year", "5\n6\n", 1),
    ("day", "2026-03-09,5\n2026-03,6\n", 2),
    ("week", "2026-03-09,5\n2026-03,6\n", 2),
  )

  expect_refused("--by {unit}", input, no_date_in(row))
}

test "a subtotal isn't counted as an order" with scenarios {
  input =
    "date,amount\n2026-03-09 9:30 AM,5\n2026-03-09T14:00,6\n2026-03-09 Total,11\n2026-03-10,12\n"
  expect_refused("--by day", input, no_date_in(4))
}

test "a mistyped year is refused" with scenarios {
  expect_refused(
    "--by day",
    "date,sales\n2026-01-01,5\n2026-01-02,6\n2062-01-03,7\n2026-01-04,8\n",
    "there are over 10000 periods from row 2 to row 4; is a date's year mistyped?",
  )
}

// ---- Totals and averages ----

test "an export is stitched by month" with scenarios {
  input = """
    date,order,amount
    2026-03-31,1,$0.15
    2026-01-05,2,$0.10
    2026-05-20,3,$9.00
    2026-02-01,4,$0.30
    2026-01-31,5,$0.20
    2026-05-30,6,
    2026-05-02,7,oops
    2026-03-01,8,$0.15
    2026-03-01,9,$ -
    2026-06,10,$0.30

    """

  expect_letters("--by month -c amount", input, named: none, [
    "ZZZ__J",
    "Z 2026-01 (2 rows): Dozed off: it's 0.3 for 3 months running, 2026-01 to 2026-03.",
    "Z 2026-02 (1 row): Dozed off: it's 0.3 for 3 months running, 2026-01 to 2026-03.",
    "Z 2026-03 (3 rows): Dozed off: it's 0.3 for 3 months running, 2026-01 to 2026-03.",
    "_ 2026-04 (no rows): Fell flat on its face: nothing is dated then.",
    "_ 2026-05 (3 rows): Fell flat on its face: row 7 has no number.",
  ])
}

test "a week runs on into the new year" with scenarios {
  input = """
    when,visits
    2026-12-20T23:59:59-05:00,4
    2026-12-21 00:00,5
    2026-12-28,2
    2027/1/1,2
    2027.01.03,1
    2027-01-04,5
    2027-01-18,6
    2027-01-25,3

    """

  expect_letters("--by week", input, named: "visits", [
    "JZZZ_JO",
    "Z 2026-W52 (1 row): Dozed off: it's 5 for 3 weeks running, 2026-W52 to 2027-W01.",
    "Z 2026-W53 (3 rows): Dozed off: it's 5 for 3 weeks running, 2026-W52 to 2027-W01.",
    "Z 2027-W01 (1 row): Dozed off: it's 5 for 3 weeks running, 2026-W52 to 2027-W01.",
    "_ 2027-W02 (no rows): Fell flat on its face: nothing is dated then.",
    "O 2027-W04 (1 row): Startled by 3: anything under 3.125 is an outlier here.",
  ])
}

test "--average stitches each period's mean" with scenarios {
  input = """
    Datum;Grad
    31.03.2025;-0,5
    01.02.2025;0
    02.02.2025;0
    03.02.2025;0
    04.02.2025;0
    05.02.2025;0
    06.02.2025;0
    07.02.2025;0
    01.04.2025;10,50
    01.07.2025;11
    01.10.2025;10
    01.01.2026;30
    02.01.2026;30
    03.01.2026;32

    """

  expect_letters("--by quarter --average --dates dmy", input, named: "Grad", [
    "OJJJO",
    "O 2025-Q1 (8 rows): Startled by -0,063: anything under 8,5 is an outlier here.",
    "O 2026-Q1 (3 rows): Startled by 30,667: anything over 12,5 is an outlier here.",
  ])
}

test "--average needs --by" with scenarios {
  with_tool(() => {
    alone = run_command("--average --letters", input: "date,sales\n2026-01-01,5\n")
    expect alone.exit_code == 2
      and alone.stdout == ""
      and alone.stderr.contains("--average needs --by")
  })
}

// ---- Quiet periods, with --zeros ----

test "with --zeros, a quiet day leaves no dent" with scenarios {
  input = "date,amount\n2026-03-06,30\n2026-03-02,40\n2026-03-04,25\n2026-03-04,10\n"
  expect_letters("--by day --zeros", input, named: "amount", ["JJJJJ"])
}

test "quiet weeks repeat" with scenarios {
  input = "date,amount\n2026-12-15,60\n2027-01-11,45\n2027-01-24,80\n"
  expect_letters("--by week --zeros", input, named: "amount", [
    "JZZZJJ",
    "Z 2026-W52 (no rows): Dozed off: it's 0 for 3 weeks running, 2026-W52 to 2027-W01.",
    "Z 2026-W53 (no rows): Dozed off: it's 0 for 3 weeks running, 2026-W52 to 2027-W01.",
    "Z 2027-W01 (no rows): Dozed off: it's 0 for 3 weeks running, 2026-W52 to 2027-W01.",
  ])
}

test "a quiet month may be an outlier" with scenarios {
  input = "date,amount\n2026-01-10,100\n2026-02-10,110\n2026-03-10,105\n2026-05-10,120\n"
  expect_letters("--by month --zeros", input, named: "amount", [
    "JJJOJ",
    "O 2026-04 (no rows): Startled by 0: anything under 85 is an outlier here.",
  ])
}

test "a quiet quarter may start a trend, or reverse one" with scenarios {
  input = """
    Datum;Betrag
    01.02.2025;0,50
    01.08.2025;1,50
    01.11.2025;2,50
    01.02.2026;3,50
    01.08.2026;-1

    """

  expect_letters("--by quarter --zeros --dates dmy", input, named: "Betrag", [
    "JJJJJWJ",
    "W 2026-Q2 (no rows): Skidded down to 0, after climbing from 0 (2025-Q2) to 3,5.",
  ])
}

test "a quiet day equals one whose rows come to zero" with scenarios {
  (one, other) = each(("19.99", "-19.99"), ("-19.99", "19.99"), ("-0.00", "$ -"))
  input = "date,amount\n2026-03-02,40\n2026-03-04,{one}\n2026-03-04,{other}\n2026-03-06,30\n"
  expect_letters("--by day --zeros", input, named: "amount", [
    "JZZZJ",
    "Z 2026-03-03 (no rows): Dozed off: it's 0 for 3 days running, 2026-03-03 to 2026-03-05.",
    "Z 2026-03-04 (2 rows): Dozed off: it's 0 for 3 days running, 2026-03-03 to 2026-03-05.",
    "Z 2026-03-05 (no rows): Dozed off: it's 0 for 3 days running, 2026-03-03 to 2026-03-05.",
  ])
}

test "a day isn't quiet if it has a row with no number, even as its only one" with scenarios {
  cell = each("", "NA", "pending")
  input = "date,amount\n2026-03-02,40\n2026-03-04,{cell}\n2026-03-05,9\n2026-03-05,{cell}\n"
  expect_letters("--by day --zeros", input, named: "amount", [
    "JJ__",
    "_ 2026-03-04 (1 row): Fell flat on its face: row 3 has no number.",
    "_ 2026-03-05 (2 rows): Fell flat on its face: row 5 has no number.",
  ])
}

test "the picture shows a quiet day as 0, and counts it as a total but not as a row"
    with scenarios {
  with_tool(() => {
    svg = run_command("--by day --zeros", input: "2026-03-02,40.25\n2026-03-04,30\n").stdout
    expect svg.contains("<title>2026-03-03: 0</title>") and svg.contains(">0</text>")
    expect svg.contains(">3 daily totals from 2 rows, 0 mishaps<")
  })
}

test "--zeros refuses the same files" with scenarios {
  rows = each(
    "",
    "2026-01-01,5\nTotal,5\n",
    "3/9/2026,5\n",
    "2026-01-01,5\n2062-01-01,6\n",
    "2026-01-01,\n2026-01-09,\n",
  )
  with_tool(() => {
    outcome = run_command("--by day --zeros", input: "date,amount\n{rows}")
    expect outcome.exit_code == 1
    expect outcome == run_command("--by day", input: "date,amount\n{rows}")
  })
}

test "--zeros needs --by, and doesn't go with --average" with scenarios {
  (options, message) = each(
    ("--zeros", "--zeros needs --by"),
    ("--by day --zeros --average", "--zeros goes with --by, but not with --average"),
    ("--zeros --average", "--zeros goes with --by, but not with --average"),
  )

  with_tool(() => {
    expect run_command("{options} --letters", input: "date,amount\n2026-03-02,40\n")
      == refusal(2, "{message} (see --help)")
  })
}

// ---- Saving ----

test "it saves its output, but never over its input" with scenarios {
  with_tool(() => {
    expect run_command("sales.csv -o out") == CommandResult {}
    expect run_command("sales.csv").stdout.starts_with("<svg ")
    expect read_file("out") == run_command("sales.csv").stdout
    expect run_command("sales.csv -o ./sales.csv")
      == refusal(2, "--out names the CSV file itself, or a copy of it")
    expect read_file("sales.csv") == sales
  })
}

test "it doesn't save over the file that it's given as standard input" with scenarios {
  with_tool(() => {
    expect run_command("-o sales.csv", input: sales).exit_code == 2
    expect read_file("sales.csv") == sales
  })
}

test "it doesn't save over figures that were sorted on their way in" with scenarios {
  with_tool(() => {
    write_file("a.csv", "day,sales\nb,5\nc,\na,4\n")
    expect run_command("-o a.csv", input: "day,sales\na,4\nb,5\nc,\n") == not_replaced("a.csv")
    expect run_command("a.csv --letters").stdout
      == "J_J\n_ c (row 3): Fell flat on its face: the value is missing.\n"
  })
}

test "it doesn't save over another spreadsheet, but does over its old letters" with scenarios {
  with_tool(() => {
    write_file("jan.csv", "day,sales\na,4\nb,5\n")
    expect run_command("jan.csv -o sales.csv") == not_replaced("sales.csv")
    expect read_file("sales.csv") == sales

    write_file("old.txt", "J_J\n_ c (row 3): Fell flat on its face: the value is missing.\n")
    expect run_command("jan.csv -o old.txt") == CommandResult {}
    expect read_file("old.txt") == run_command("jan.csv").stdout
  })
}

test "it doesn't save over notes that only begin as its letters do" with scenarios {
  with_tool(() => {
    write_file("in.csv", "day,sales\na,4\nb,5\n")
    write_file("mine.txt", "JJO\nJ a\n")
    expect run_command("in.csv -o mine.txt") == not_replaced("mine.txt")
    expect read_file("mine.txt") == "JJO\nJ a\n"
  })
}

test "the input's own name is refused first, then bad data, then a copy, then any other file"
    with scenarios {
  is_input = refusal(2, "--out names the CSV file itself, or a copy of it")
  with_tool(() => {
    write_file("empty.csv", "\n")
    expect run_command("empty.csv -o empty.csv") == is_input
    expect run_command("-o {each("empty.csv", "sales.csv")}", input: "\n")
      == refusal(1, "the file has no rows of data")
    expect run_command("-o sales.csv", input: sales) == is_input
    expect run_command("-o empty.csv", input: sales) == not_replaced("empty.csv")
  })
}

// `fits` is whether the line may stand there in a file of letters.
table FirstLine   | text: Str     | fits: Bool {
  letters         | "JOWZ_"       | true
  one_letter      | "J"           | true
  blank           | ""            | false
  header          | "ZONE"        | false
  lower_case      | "jj"          | false
  spaced          | "O 5"         | false
  from_windows    | "JJ\r"        | false
  byte_order_mark | "\u{feff}JJ"  | false
  nearly_svg      | "<sv"         | false
  indented_svg    | " <svg"       | false
  declared_svg    | "<?xml?><svg" | false
}

table LaterLine | text: Str               | fits: Bool {
  startled      | "O a (row 2): Startled" | true
  skidded       | "W é"                   | true
  dozed         | "Z "                    | true
  fell          | "_ “x”"                 | true
  stride        | "J a"                   | false
  blank         | ""                      | false
  lone_letter   | "O"                     | false
  figures       | "W,5"                   | false
  picture       | "<svg"                  | false
}

fn expect_replaced_only_if(is_replaceable: Bool, contents: [u8]) {
  write_file("old", contents)
  options = each("", "--letters")
  outcome = run_command("sales.csv -o old {options}")
  if is_replaceable {
    expect outcome
      == CommandResult { stderr: if options.is_empty() { "" } else { guessed("sales") } }
    expect read_file("old") == run_command("sales.csv {options}").stdout
  } else {
    expect outcome == not_replaced("old")
    expect read_file_bytes("old") == copy contents
  }
}

test "a file is taken for letters only if every line fits" (
  first: FirstLine,
  later: List<LaterLine>,
) with scenarios {
  // With no line break after it, a blank last line isn't there.
  ending = each("\n", "")
  lines = [first.text] + later.map(line => line.text)
  if ending.is_empty() and lines.last() == "" { return }

  fits = first.fits and later.all(line => line.fits)
  with_tool(() => expect_replaced_only_if(fits, lines.join("\n") + ending))
}

test "any bytes are kept, unless they follow the start of a picture" (rest: List<u8>)
    with scenarios {
  (opening, is_picture) = each(("<svg", true), ("a", false), ("J,", false), ("J\nO,", false))
  with_tool(() => expect_replaced_only_if(is_picture, concat([opening, rest])))
}

test "an empty file is replaced" with scenarios {
  with_tool(() => expect_replaced_only_if(true, ""))
}

test "a file that can't be read is kept" with scenarios {
  contents = each("J\n", sales)
  with_tool(() => {
    write_file("old", contents)
    main_host().edit_disk(disk => {
      with Fs, Disk, FileInfo, FileControl = edit disk { file_details.chmod("old", 0o200) }
    })

    expect run_command("sales.csv -o old") == not_replaced("old")
    expect read_file("old") == contents
  })
}

test "a long file is judged by all of it" with scenarios {
  (letters, notes) = ("JZ".repeat(50_000), "\nZ a: Dozed off".repeat(10_000))
  (contents, fits) = each(
    ("{letters}{notes}\n", true),
    ("{letters}5{notes}\n", false),
    ("{letters}{notes}\nmine\n", false),
  )

  with_tool(() => expect_replaced_only_if(fits, contents))
}

test "whatever the tool saves, it can replace" (rows: List<(Text, i8?)>) with scenarios {
  var writer = csv.Writer.for_programs(',')
  for (label, value) in [("a", some(i8(1)))] + rows {
    writer.write_row([label, value.map(number => "{number}") else label])
  }

  input = writer.take_text()
  with_tool(() => {
    saved = run_command("-o old -c 2 --separator comma {each("", "--letters")}", input: input)
    if saved.exit_code == 1 { return }
    expect saved == CommandResult {}
    expect run_command("sales.csv -o old --letters") == CommandResult { stderr: guessed("sales") }
    expect read_file("old") == sales_letters
  })
}

// ---- README.md's examples ----

const readme: Str = embed "../README.md"
const year_of_sales: Str = embed "../examples/sales.csv"
const orders: Str = embed "../examples/orders.csv"

fn readme_shows(text: Str) -> Bool {
  readme.contains(text.lines().map(line => "    {line}\n").join(""))
}

test "README.md's year of sales is stitched as it says" with scenarios {
  expect readme_shows(year_of_sales)
  with_tool(() => {
    printed = run_command("--column sales --letters", input: year_of_sales).stdout
    expect printed.starts_with("JJJZZZJOW_OJ\n") and readme_shows(printed)
  })
}

test "README.md's export is stitched as it says" with scenarios {
  (option, letters) = each(("", "JJJ_JJ_O"), ("--zeros", "JJJ_JJJJ"))
  with_tool(() => {
    printed = run_command("--column amount --by month --letters {option}", input: orders).stdout
    expect printed.starts_with("{letters}\n")
    expect readme_shows(printed)
  })
}
