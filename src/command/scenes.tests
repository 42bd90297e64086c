// What the command's tests share. Each runs the real main on a simulated machine.

import server/scenarios { CommandResult, read_file, read_file_bytes, run_command, write_file }
import /src/example
import /src/main
import /src/reading { rows_of }

// The parts of a command line. The ledger is always "book".
pub const march_files = "terms time --write-downs waived --expenses spent"
pub const starting_march = "--ledger book --first --through 2026-03-31"
pub const through_april = "--ledger book --through 2026-04-30"

pub const time_header = "date,person,project,task,minutes\n"
pub const expenses_header = "date,project,description,amount"

// The program wrote this for the example's March, before it had an office charge.
pub const march_ledger: [u8] = embed "../../test/data/march_before_office_charge.ledger"

// The machine has the example's files, and no ledger.
pub fn with_example(scene: fn()) {
  files: [(Str, [u8])] = [
    ("terms", example.agreement_json),
    ("time", example.time_csv),
    ("waived", example.write_downs_csv),
    ("spent", example.expenses_csv),
    ("april", example.april_csv),
  ]

  scenarios.run(main.main, autostart: false, files: files, scene)
}

// The machine has the example's files, and March has been issued.
pub fn with_march(scene: fn()) {
  with_example(() => {
    expect run_command("issue {march_files} {starting_march}").exit_code == 0
    scene()
  })
}

// Replaces text in one of the machine's files.
pub fn change(path: Str, from: Str, to: Str) {
  text = read_file(path) else panic("no such file")
  expect text.contains(from)
  write_file(path, text.replace(from, to))
}

// Returns a document's rows, each with one space between its cells.
pub fn printed(command: Str) -> List<Text> {
  outcome = run_command(command)
  expect (outcome.exit_code, outcome.stderr) == (0, "")
  rows_of(outcome.stdout).map(row => row.join(" "))
}

pub fn refusal(message: Str) -> CommandResult {
  CommandResult { exit_code: 1, stderr: "billable: {message}\n" }
}

// Each command that takes a ledger refuses these inputs, and leaves the ledger alone.
pub fn expect_refusal(inputs: Str, message: Str) {
  before = read_file_bytes("book")
  for document in ["invoice", "report", "issue"] {
    expect run_command("{document} {inputs}") == refusal(message)
  }

  expect read_file_bytes("book") == before
}
