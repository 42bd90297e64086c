// These tests run the real main on a simulated machine.
import server/scenarios { CommandResult, run_command, write_file }

const terms: [u8] = embed "../example/agreement.json"
const time: [u8] = embed "../example/time.csv"
const waived: [u8] = embed "../example/write-downs.csv"
const spent: [u8] = embed "../example/expenses.csv"

fn with_example(scene: fn()) {
  files: [(Str, [u8])] = [("terms", terms), ("time", time), ("waived", waived), ("spent", spent)]
  scenarios.run(main, autostart: false, files: files, scene)
}

fn refusal(message: Str) -> CommandResult {
  CommandResult { exit_code: 1, stderr: "billable: {message}\n" }
}

test "each document is printed, with or without the optional files" with scenarios {
  with_example(() => {
    expect run_command("invoice terms time").stdout.ends_with(" 2,813.44\n")
    expect run_command("invoice terms time --write-downs waived --expenses spent").stdout
      .ends_with(" 2,731.69\n")
    expect run_command("report terms time").stdout.starts_with("Internal revenue report")
  })
}

test "input that can't be priced prints a reason and no invoice" with scenarios {
  with_example(() => {
    original = terms.utf8_lossy()
    write_file(
      "tied",
      original.replace(`{ "hourly": 160 }`, `{ "hourly": 160, "project": "Atlas" }`),
    )
    expect run_command("invoice tied time") == refusal(
      "Ann on 2026-03-02, Atlas / interviews: rates 1 and 2 are equally specific, but differ"
    )

    write_file("typo", original.replace(`"person": "Bo"`, `"person": "Bob"`))
    expect run_command("invoice typo time")
      == refusal("rate 3 can never apply: check its person, role, task and project")

    write_file("huge", time.utf8_lossy().replace("455", "9223372036854775807"))
    expect run_command("invoice terms huge")
      == refusal("the minutes or amounts are too large to add up")

    write_file("stray", spent.utf8_lossy().replace("Atlas", "Cygnus"))
    expect run_command("invoice terms time --expenses stray")
      == refusal(`the expense of 84.50 on 2026-03-02: the agreement has no project "Cygnus"`)

    write_file("negative", time.utf8_lossy().replace("455", "-1"))
    expect run_command("invoice terms negative")
      == refusal("negative: minutes: must be at least 0, on line 6")
  })
}

test "a missing file or a wrong command line exits with 2" with scenarios {
  with_example(() => {
    expect run_command("invoice terms none")
      == CommandResult { exit_code: 2, stderr: "billable: none: no such file or folder\n" }
    expect run_command("receipt terms time").exit_code == 2
    expect run_command("invoice terms").exit_code == 2
  })
}
