// These tests run the real main on a simulated machine.
import file_details
import server/scenarios {
  CommandResult, main_host, read_file, read_file_bytes, run_command, write_file,
}

const sales = "month,sales,cost\nJan,5,1\nFeb,,2\nMar,6,3\n"
const sales_letters = "J_J\n_ Feb (row 3): Fell flat on its face: the value is missing.\n"

fn with_tool(scene: fn()) {
  scenarios.run(main, autostart: false, files: [("sales.csv", sales)], scene)
}

fn refusal(exit_code: Int, message: Str) -> CommandResult {
  CommandResult { exit_code, stderr: "sidewinder: {message}\n" }
}

fn not_replaced(name: Str) -> CommandResult {
  refusal(2, "'{name}' doesn't look like this tool's output; remove it or choose another name")
}

test "it reads a file or standard input" with scenarios {
  with_tool(() => {
    expect run_command("--letters sales.csv") == CommandResult { stdout: sales_letters }
    expect run_command("--letters", input: sales) == CommandResult { stdout: sales_letters }
    expect run_command("--letters -", input: sales) == CommandResult { stdout: sales_letters }
  })
}

test "the options override each guess" with scenarios {
  with_tool(() => {
    expect run_command("--letters sales.csv -c cost").stdout == "JJJ\n"
    expect run_command("--letters sales.csv -l cost").stdout.contains("_ 2 (row 3)")
    expect run_command("--letters sales.csv -c cost --header no").stdout.starts_with("_JJJ\n")
    expect run_command("--letters --separator semicolon", input: "1,5\n2,5\n3,5\n1,5\n").stdout
      == "JJJJ\n"
  })
}

const mistyped_sales = """
  month,sales
  Jan,"1,200"
  Feb,"1,15"
  Mar,950
  Apr,"1,100"
  May,"1,300"

  """

test "one typo doesn't change every other number" with scenarios {
  with_tool(() => {
    expect run_command("--letters {each("", "-o out")}", input: mistyped_sales) == refusal(
      1,
      "row 2 could be two different numbers; choose with --decimal point or --decimal comma",
    )
    expect read_file("out") is none
  })
}

test "--decimal says which mark is meant" with scenarios {
  with_tool(() => {
    expect run_command("--letters --decimal point", input: mistyped_sales) == CommandResult {
      stdout: "J_JJJ\n_ Feb (row 3): Fell flat on its face: “1,15” isn't a number.\n",
    }

    thousands = "month\tsales\nJan\t1.200\nFeb\t950\nMar\t1.100\nApr\t1.150\nMay\t4.000\n"
    expect run_command("--letters --decimal comma", input: thousands) == CommandResult {
      stdout: "JJJJO\nO May (row 6): Startled by 4.000: anything over 1350 is an outlier here.\n",
    }

    expect run_command("sales.csv --decimal {each("dot", ".", "Point")}").exit_code == 2
  })
}

test "an accountant's zero is a zero" with scenarios {
  refunds = "month,refunds\nJan, $ 120.00 \nFeb, $ -   \nMar,$-\nApr,$0.00\nMay, $ 80.00 \nJun,-\nJul, $ (40.00)\n"
  letters = """
    JZZZJ_J
    Z Feb (row 3): Dozed off: it's $ - for 3 rows running, Feb to Apr.
    Z Mar (row 4): Dozed off: it's $- for 3 rows running, Feb to Apr.
    Z Apr (row 5): Dozed off: it's $0.00 for 3 rows running, Feb to Apr.
    _ Jun (row 7): Fell flat on its face: “-” isn't a number.

    """

  with_tool(() => {
    expect run_command("--letters", input: refunds) == CommandResult { stdout: letters }
    expect run_command("", input: refunds).stdout.contains(">$ -</text>")
  })
}

test "a spreadsheet's error in the first row leaves a dent" with scenarios {
  letters = """
    _J_J
    _ Jan (row 1): Fell flat on its face: “#DIV/0!” isn't a number.
    _ Mar (row 3): Fell flat on its face: “#REF!” isn't a number.

    """

  with_tool(() => {
    expect run_command("--letters", input: "Jan,#DIV/0!\nFeb,5%\nMar,#REF!\nApr,7%\n")
      == CommandResult { stdout: letters }
  })
}

test "it saves its output, but never over its input" with scenarios {
  with_tool(() => {
    expect run_command("sales.csv -o out") == CommandResult {}
    expect run_command("sales.csv").stdout.starts_with("<svg ")
    expect read_file("out") == run_command("sales.csv").stdout
    expect run_command("sales.csv -o ./sales.csv")
      == refusal(2, "--out names the CSV file itself, or a copy of it")
    expect read_file("sales.csv") == sales
  })
}

test "it doesn't save over the file that it's given as standard input" with scenarios {
  with_tool(() => {
    expect run_command("-o sales.csv", input: sales).exit_code == 2
    expect read_file("sales.csv") == sales
  })
}

test "it doesn't save over figures that were sorted on their way in" with scenarios {
  with_tool(() => {
    write_file("a.csv", "day,sales\nb,5\nc,\na,4\n")
    expect run_command("-o a.csv", input: "day,sales\na,4\nb,5\nc,\n") == not_replaced("a.csv")
    expect run_command("a.csv --letters").stdout
      == "J_J\n_ c (row 3): Fell flat on its face: the value is missing.\n"
  })
}

test "it doesn't save over another spreadsheet, but does over its old letters" with scenarios {
  with_tool(() => {
    write_file("jan.csv", "day,sales\na,4\nb,5\n")
    expect run_command("jan.csv -o sales.csv") == not_replaced("sales.csv")
    expect read_file("sales.csv") == sales

    write_file("old.txt", "J_J\n_ c (row 3): Fell flat on its face: the value is missing.\n")
    expect run_command("jan.csv -o old.txt") == CommandResult {}
    expect read_file("old.txt") == run_command("jan.csv").stdout
  })
}

// `fits` is whether the line may stand there in a file of letters.
table FirstLine   | text: Str     | fits: Bool {
  letters         | "JOWZ_"       | true
  one_letter      | "J"           | true
  blank           | ""            | false
  header          | "ZONE"        | false
  lower_case      | "jj"          | false
  spaced          | "O 5"         | false
  from_windows    | "JJ\r"        | false
  byte_order_mark | "\u{feff}JJ"  | false
  nearly_svg      | "<sv"         | false
  indented_svg    | " <svg"       | false
  declared_svg    | "<?xml?><svg" | false
}

table LaterLine | text: Str               | fits: Bool {
  startled      | "O a (row 2): Startled" | true
  skidded       | "W é"                   | true
  dozed         | "Z "                    | true
  fell          | "_ “x”"                 | true
  stride        | "J a"                   | false
  blank         | ""                      | false
  lone_letter   | "O"                     | false
  figures       | "W,5"                   | false
  picture       | "<svg"                  | false
}

fn expect_replaced_only_if(is_replaceable: Bool, contents: [u8]) {
  write_file("old", contents)
  options = each("", "--letters")
  outcome = run_command("sales.csv -o old {options}")
  if is_replaceable {
    expect outcome == CommandResult {}
    expect read_file("old") == run_command("sales.csv {options}").stdout
  } else {
    expect outcome == not_replaced("old")
    expect read_file_bytes("old") == copy contents
  }
}

test "a file is taken for letters only if every line fits" (
  first: FirstLine,
  later: List<LaterLine>,
) with scenarios {
  // With no line break after it, a blank last line isn't there.
  ending = each("\n", "")
  lines = [first.text] + later.map(line => line.text)
  if ending.is_empty() and lines.last() == "" { return }

  fits = first.fits and later.all(line => line.fits)
  with_tool(() => expect_replaced_only_if(fits, lines.join("\n") + ending))
}

test "any bytes are kept, unless they follow the start of a picture" (rest: List<u8>)
    with scenarios {
  (opening, is_picture) = each(("<svg", true), ("a", false), ("J,", false), ("J\nO,", false))
  with_tool(() => expect_replaced_only_if(is_picture, concat([opening, rest])))
}

test "an empty file is replaced" with scenarios {
  with_tool(() => expect_replaced_only_if(true, ""))
}

test "a file that can't be read is kept" with scenarios {
  contents = each("J\n", sales)
  with_tool(() => {
    write_file("old", contents)
    main_host().edit_disk(disk => {
      with Fs, Disk, FileInfo, FileControl = edit disk { file_details.chmod("old", 0o200) }
    })

    expect run_command("sales.csv -o old") == not_replaced("old")
    expect read_file("old") == contents
  })
}

test "a long file is judged by all of it" with scenarios {
  (letters, notes) = ("JZ".repeat(50_000), "\nZ a: Dozed off".repeat(10_000))
  (contents, fits) = each(
    ("{letters}{notes}\n", true),
    ("{letters}5{notes}\n", false),
    ("{letters}{notes}\nmine\n", false),
  )

  with_tool(() => expect_replaced_only_if(fits, contents))
}

test "whatever the tool saves, it can replace" (rows: List<(Text, i8?)>) with scenarios {
  var writer = csv.Writer.for_programs(',')
  for (label, value) in [("a", some(i8(1)))] + rows {
    writer.write_row([label, value.map(number => "{number}") else label])
  }

  input = writer.take_text()
  with_tool(() => {
    saved = run_command("-o old -c 2 --separator comma {each("", "--letters")}", input: input)
    if saved.exit_code == 1 { return }
    expect saved == CommandResult {}
    expect run_command("sales.csv -o old --letters") == CommandResult {}
    expect read_file("old") == sales_letters
  })
}

test "each kind of failure has its exit code" with scenarios {
  with_tool(() => {
    expect run_command("sales.csv -c profit -o out")
      == refusal(1, "there's no column 'profit'; the first row has: month, sales, cost")
    expect read_file("out") is none
    expect run_command("x") == refusal(2, "\"x\": no such file or folder")
    expect run_command("sales.csv -o nowhere/out").exit_code == 3
  })
}

test "a label can't send commands to the terminal" with scenarios {
  with_tool(() => {
    printed = run_command("--letters", input: "k,v\n\u{1b}[2J\u{202e},\nb,1\n").stdout
    expect printed.contains("[2J")
    expect not printed.contains("\u{1b}") and not printed.contains("\u{202e}")
  })
}
