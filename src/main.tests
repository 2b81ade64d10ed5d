// The helpers here run the real main on a simulated machine, and the tests try its exit codes. What
// it prints is tested in command/, by subject.
import server/scenarios { CommandResult, run_command, start_command }
import ./sample_sheets { euros, way_back }

const startup: [u8] = embed "../examples/startup.txt"

// The machine has the example sheet, in a file named startup.
pub fn with_tool(scene: fn()) {
  scenarios.run(main, autostart: false, files: [("startup", startup)], scene)
}

// Runs the command once, with this sheet as its standard input.
pub fn run(input: Str, arguments: Str = "") -> CommandResult {
  var ended = CommandResult {}
  with_tool(() => ended = run_command(arguments, input: input))
  ended
}

test "a search that stops early says so" with scenarios {
  ended = run("", "startup --effort 1")
  expect ended.exit_code == 5 and ended.stdout.starts_with("The search stopped before")
}

test "bad input exits with 2" with scenarios {
  expect run("", "x")
    == CommandResult { exit_code: 2, stderr: "cheapest-way: \"x\": no such file or folder\n" }
  expect run(euros + "hold 5 GBP") == CommandResult {
    exit_code: 2,
    stderr: "cheapest-way: line 9: GBP needs a 'currency' line above this one\n",
  }

  expect run("", "startup --effort 0").exit_code == 2
}

test "lost output exits with 3, whatever the answer would have been" with scenarios {
  with_tool(() => {
    cases: List<(Text, Text, Int)> = [
      ("", euros + "bill 600 USD due 2027-01-11 Acme", 0),
      ("", euros + "bill 600 USD due 2027-01-10 Acme", 1),
      ("", euros + way_back + "bill 600 USD due 2027-01-11 Acme", 4),
      ("--effort 1", startup.utf8_lossy(), 5),
    ]
    for (arguments, input, usual_code) in cases {
      expect run_command(arguments, input: input).exit_code == usual_code

      tool = start_command(arguments)
      tool.close_output()
      tool.type_text(input)
      tool.close_input()
      expect tool.wait_for_exit(10s) == 3
      expect tool.stderr().starts_with("cheapest-way: the output is incomplete: ")
    }
  })
}

test "a damaged sheet is refused or planned, without a panic" (position: u16, byte: u8) {
  var input = copy startup
  input[Int(position) % input.size] = byte
  sheet = reader.read(input.utf8_lossy()) catch reader.BadSheet(_) { return }
  _ = report.suspects(sheet, loops.suspects(sheet), far_rates.suspects(sheet))
  if search.cheapest(sheet) is :found(found) { _ = report.plan_text(sheet, found, :unknown) }
}
