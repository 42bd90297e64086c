// Pricing without a ledger, and the command line. The rest of the command's tests are in
// src/command/, by subject.

import server/scenarios { CommandResult, read_file, run_command, write_file }
import ./example { agreement_json, expenses_csv, time_csv, write_downs_csv }
import ./command/scenes { change, march_files, printed, refusal, with_example }

test "each document is printed, with or without the optional files" with scenarios {
  with_example(() => {
    expect run_command("invoice terms time").stdout.ends_with(" 2,813.44\n")
    expect run_command("invoice {march_files}").stdout.ends_with(" 2,731.69\n")
    expect run_command("report terms time").stdout.starts_with("Internal revenue report")
  })
}

test "the command prints the library's document, and nothing else" with scenarios {
  bill = example.bill()
  with_example(() => {
    expect run_command("invoice {march_files}")
      == CommandResult { exit_code: 0, stdout: billable.client_invoice(bill) }
    expect run_command("report {march_files}")
      == CommandResult { exit_code: 0, stdout: billable.internal_report(bill) }
  })
}

test "a cap of null is no cap" with scenarios {
  with_example(() => {
    change("terms", `"cap": 5000`, `"cap": null`)
    rows = printed("invoice terms time")
    expect not rows.any(row => row.contains("Over the cap"))
    expect rows.last_items(3)
      == ["Volume discount -51.81", "Total fees 2,984.44", "Amount due 2,984.44"]
    expect not printed("report terms time").any(row => row.contains("Capped phases"))
  })
}

test "input that can't be priced prints a reason and no invoice" with scenarios {
  with_example(() => {
    write_file(
      "tied",
      agreement_json.replace(`{ "hourly": 160 }`, `{ "hourly": 160, "project": "Atlas" }`),
    )
    expect run_command("invoice tied time") == refusal(
      "Ann on 2026-03-02, Atlas / interviews: rates 1 and 2 are equally specific, but differ"
    )

    write_file("typo", agreement_json.replace(`"person": "Bo"`, `"person": "Bob"`))
    expect run_command("invoice typo time")
      == refusal("rate 3 can never apply: check its person, role, task and project")

    write_file("huge", time_csv.replace("455", "9223372036854775807"))
    expect run_command("invoice terms huge")
      == refusal("the minutes or amounts are too large to add up")

    write_file("stray", expenses_csv.replace("Atlas", "Cygnus"))
    expect run_command("invoice terms time --expenses stray")
      == refusal(`the expense of 84.50 on 2026-03-02: the agreement has no project "Cygnus"`)

    write_file("negative", time_csv.replace("455", "-1"))
    expect run_command("invoice terms negative")
      == refusal("negative: minutes: must be at least 0, on line 6")
  })
}

test "an agreement that can't be used says why" with scenarios {
  with_example(() => {
    write_file("no_default", agreement_json.replace(`{ "hourly": 160 },`, ""))
    expect run_command("invoice no_default time")
      == refusal("Bo on 2026-03-02, Atlas / interviews: no rate applies")

    write_file("no_phase", agreement_json.replace(`"phase": "Delivery"`, `"phase": "Design"`))
    expect run_command("invoice no_phase time")
      == refusal(`Atlas / modeling is in the phase "Design", which the project doesn't have`)

    write_file(
      "tiers",
      agreement_json.replace(`"percent": 5`, `"percent": 5 }, { "above": 2000, "percent": 6`),
    )
    expect run_command("invoice tiers time")
      == refusal("two volume discounts both start above 2000.00")
  })
}

test "a record that can't be priced says whose it is, and why" with scenarios {
  with_example(() => {
    write_file("stranger", time_csv.replace("03,Bo", "03,Cy"))
    expect run_command("invoice terms stranger") == refusal(
      "Cy on 2026-03-03, Atlas / modeling: the agreement's staff doesn't include this person"
    )

    write_file("golf", time_csv.replace("modeling", "golf"))
    expect run_command("invoice terms golf")
      == refusal("Bo on 2026-03-03, Atlas / golf: the agreement has no such project and task")

    write_file("too_much", write_downs_csv.replace("175", "1356.26"))
    expect run_command("invoice terms time --write-downs too_much") == refusal(
      "Bo on 2026-03-03, Atlas / modeling: the write-downs are more than the fee of 1356.25"
    )

    write_file("wrong_day", write_downs_csv.replace("03,Bo", "04,Bo"))
    expect run_command("invoice terms time --write-downs wrong_day") == refusal(
      "Bo on 2026-03-04, Atlas / modeling: there's a write-down, but no time was recorded"
    )
  })
}

test "a missing file or a wrong command line exits with 2" with scenarios {
  with_example(() => {
    expect run_command("invoice terms none")
      == CommandResult { exit_code: 2, stderr: "billable: none: no such file or folder\n" }
    for option in ["--write-downs", "--expenses"] {
      expect run_command("invoice terms time {option} none")
        == CommandResult { exit_code: 2, stderr: "billable: none: no such file or folder\n" }
    }

    expect run_command("receipt terms time").exit_code == 2
    expect run_command("invoice terms").exit_code == 2
  })
}

test "a repeated option is refused, so that neither file is left off the bill" with scenarios {
  (option, file) = each(("--write-downs", "waived"), ("--expenses", "spent"))
  with_example(() => {
    write_file("empty", "date,person,project,task,description,amount,reason\n")
    outcome = run_command("invoice terms time {option} {file} {option} empty")
    expect (outcome.exit_code, outcome.stdout) == (2, "")
    expect outcome.stderr.contains(option)
  })
}

test "a ledger has to exist just when it isn't the first, and needs a date" with scenarios {
  document = each("invoice", "report", "issue")
  options = each(
    "--ledger book --through 2026-04-30",
    "--ledger terms --first --through 2026-04-30",
    "--ledger book --first",
    "--through 2026-04-30",
    "--first",
    "--ledger book --first --through 2026-04-31",
  )
  with_example(() => {
    outcome = run_command("{document} {march_files} {options}")
    expect (outcome.exit_code, outcome.stdout, read_file("book")) == (2, "", none)
  })
}

test "options that need each other are refused alone, before any file is read" with scenarios {
  (command, why) = each(
    ("issue none none", "issue needs --ledger and --through"),
    ("issue none none --first", "--first needs --ledger"),
    ("issue none none --ledger book", "--ledger and --through go together"),
    ("report none none --first --through 2026-03-31", "--ledger and --through go together"),
  )
  with_example(() => {
    expect run_command(command)
      == CommandResult { exit_code: 2, stderr: "billable: {why} (see --help)\n" }
  })
}
