// These tests run the real main on a simulated machine.
import server/scenarios { CommandResult, read_file, run_command, write_file }

const sales = "month,sales,cost\nJan,5,1\nFeb,,2\nMar,6,3\n"
const sales_letters = "J_J\n_ Feb (row 3): Fell flat on its face: the value is missing.\n"

fn with_tool(scene: fn()) {
  scenarios.run(main, autostart: false, files: [("sales.csv", sales)], scene)
}

fn refusal(exit_code: Int, message: Str) -> CommandResult {
  CommandResult { exit_code, stderr: "sidewinder: {message}\n" }
}

fn not_replaced(name: Str) -> CommandResult {
  refusal(2, "'{name}' doesn't look like this tool's output; remove it or choose another name")
}

test "it reads a file or standard input" with scenarios {
  with_tool(() => {
    expect run_command("--letters sales.csv") == CommandResult { stdout: sales_letters }
    expect run_command("--letters", input: sales) == CommandResult { stdout: sales_letters }
    expect run_command("--letters -", input: sales) == CommandResult { stdout: sales_letters }
  })
}

test "the options override each guess" with scenarios {
  with_tool(() => {
    expect run_command("--letters sales.csv -c cost").stdout == "JJJ\n"
    expect run_command("--letters sales.csv -l cost").stdout.contains("_ 2 (row 3)")
    expect run_command("--letters sales.csv -c cost --header no").stdout.starts_with("_JJJ\n")
    expect run_command("--letters --separator semicolon", input: "1,5\n2,5\n3,5\n1,5\n").stdout
      == "JJJJ\n"
  })
}

test "it saves its output, but never over its input" with scenarios {
  with_tool(() => {
    expect run_command("sales.csv -o out") == CommandResult {}
    expect run_command("sales.csv").stdout.starts_with("<svg ")
    expect read_file("out") == run_command("sales.csv").stdout
    expect run_command("sales.csv -o ./sales.csv")
      == refusal(2, "--out names the CSV file itself, or a copy of it")
    expect read_file("sales.csv") == sales
  })
}

test "it doesn't save over the file that it's given as standard input" with scenarios {
  with_tool(() => {
    expect run_command("-o sales.csv", input: sales).exit_code == 2
    expect read_file("sales.csv") == sales
  })
}

test "it doesn't save over figures that were sorted on their way in" with scenarios {
  with_tool(() => {
    write_file("a.csv", "day,sales\nb,5\nc,\na,4\n")
    expect run_command("-o a.csv", input: "day,sales\na,4\nb,5\nc,\n") == not_replaced("a.csv")
    expect run_command("a.csv --letters").stdout
      == "J_J\n_ c (row 3): Fell flat on its face: the value is missing.\n"
  })
}

test "it doesn't save over another spreadsheet, but does over its old letters" with scenarios {
  with_tool(() => {
    write_file("jan.csv", "day,sales\na,4\nb,5\n")
    expect run_command("jan.csv -o sales.csv") == not_replaced("sales.csv")
    expect read_file("sales.csv") == sales

    write_file("old.txt", "J_J\n_ c (row 3): Fell flat on its face: the value is missing.\n")
    expect run_command("jan.csv -o old.txt") == CommandResult {}
    expect read_file("old.txt") == run_command("jan.csv").stdout
  })
}

test "each kind of failure has its exit code" with scenarios {
  with_tool(() => {
    expect run_command("sales.csv -c profit -o out")
      == refusal(1, "there's no column 'profit'; the first row has: month, sales, cost")
    expect read_file("out") is none
    expect run_command("x") == refusal(2, "\"x\": no such file or folder")
    expect run_command("sales.csv -o nowhere/out").exit_code == 3
  })
}

test "a label can't send commands to the terminal" with scenarios {
  with_tool(() => {
    printed = run_command("--letters", input: "k,v\n\u{1b}[2J\u{202e},\nb,1\n").stdout
    expect printed.contains("[2J")
    expect not printed.contains("\u{1b}") and not printed.contains("\u{202e}")
  })
}
