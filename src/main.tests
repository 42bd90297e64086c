// These tests run the real main on a simulated machine.
import server/scenarios { CommandResult, read_file, run_command, write_file }
import ./example { agreement_json, april_csv, expenses_csv, time_csv, write_downs_csv }
import ./command/scenes {
  change, expect_refusal, march_files, printed, refusal, starting_march, through_april, time_header,
  with_example, with_march,
}

test "each document is printed, with or without the optional files" with scenarios {
  with_example(() => {
    expect run_command("invoice terms time").stdout.ends_with(" 2,813.44\n")
    expect run_command("invoice terms time --write-downs waived --expenses spent").stdout
      .ends_with(" 2,731.69\n")
    expect run_command("report terms time").stdout.starts_with("Internal revenue report")
  })
}

test "the command prints the library's document, and nothing else" with scenarios {
  bill = example.bill()
  with_example(() => {
    files = "terms time --write-downs waived --expenses spent"
    expect run_command("invoice {files}")
      == CommandResult { exit_code: 0, stdout: billable.client_invoice(bill) }
    expect run_command("report {files}")
      == CommandResult { exit_code: 0, stdout: billable.internal_report(bill) }
  })
}

test "input that can't be priced prints a reason and no invoice" with scenarios {
  with_example(() => {
    write_file(
      "tied",
      agreement_json.replace(`{ "hourly": 160 }`, `{ "hourly": 160, "project": "Atlas" }`),
    )
    expect run_command("invoice tied time") == refusal(
      "Ann on 2026-03-02, Atlas / interviews: rates 1 and 2 are equally specific, but differ"
    )

    write_file("typo", agreement_json.replace(`"person": "Bo"`, `"person": "Bob"`))
    expect run_command("invoice typo time")
      == refusal("rate 3 can never apply: check its person, role, task and project")

    write_file("huge", time_csv.replace("455", "9223372036854775807"))
    expect run_command("invoice terms huge")
      == refusal("the minutes or amounts are too large to add up")

    write_file("stray", expenses_csv.replace("Atlas", "Cygnus"))
    expect run_command("invoice terms time --expenses stray")
      == refusal(`the expense of 84.50 on 2026-03-02: the agreement has no project "Cygnus"`)

    write_file("negative", time_csv.replace("455", "-1"))
    expect run_command("invoice terms negative")
      == refusal("negative: minutes: must be at least 0, on line 6")
  })
}

test "an agreement that can't be used says why" with scenarios {
  with_example(() => {
    write_file("no_default", agreement_json.replace(`{ "hourly": 160 },`, ""))
    expect run_command("invoice no_default time")
      == refusal("Bo on 2026-03-02, Atlas / interviews: no rate applies")

    write_file("no_phase", agreement_json.replace(`"phase": "Delivery"`, `"phase": "Design"`))
    expect run_command("invoice no_phase time")
      == refusal(`Atlas / modeling is in the phase "Design", which the project doesn't have`)

    write_file(
      "tiers",
      agreement_json.replace(`"percent": 5`, `"percent": 5 }, { "above": 2000, "percent": 6`),
    )
    expect run_command("invoice tiers time")
      == refusal("two volume discounts both start above 2000.00")
  })
}

test "a record that can't be priced says whose it is, and why" with scenarios {
  with_example(() => {
    write_file("stranger", time_csv.replace("03,Bo", "03,Cy"))
    expect run_command("invoice terms stranger") == refusal(
      "Cy on 2026-03-03, Atlas / modeling: the agreement's staff doesn't include this person"
    )

    write_file("golf", time_csv.replace("modeling", "golf"))
    expect run_command("invoice terms golf")
      == refusal("Bo on 2026-03-03, Atlas / golf: the agreement has no such project and task")

    write_file("too_much", write_downs_csv.replace("175", "1356.26"))
    expect run_command("invoice terms time --write-downs too_much") == refusal(
      "Bo on 2026-03-03, Atlas / modeling: the write-downs are more than the fee of 1356.25"
    )

    write_file("wrong_day", write_downs_csv.replace("03,Bo", "04,Bo"))
    expect run_command("invoice terms time --write-downs wrong_day") == refusal(
      "Bo on 2026-03-04, Atlas / modeling: there's a write-down, but no time was recorded"
    )
  })
}

test "a missing file or a wrong command line exits with 2" with scenarios {
  with_example(() => {
    expect run_command("invoice terms none")
      == CommandResult { exit_code: 2, stderr: "billable: none: no such file or folder\n" }
    for option in ["--write-downs", "--expenses"] {
      expect run_command("invoice terms time {option} none")
        == CommandResult { exit_code: 2, stderr: "billable: none: no such file or folder\n" }
    }

    expect run_command("receipt terms time").exit_code == 2
    expect run_command("invoice terms").exit_code == 2
  })
}

test "a repeated option is refused, so that neither file is left off the bill" with scenarios {
  (option, file) = each(("--write-downs", "waived"), ("--expenses", "spent"))
  with_example(() => {
    write_file("empty", "date,person,project,task,description,amount,reason\n")
    outcome = run_command("invoice terms time {option} {file} {option} empty")
    expect (outcome.exit_code, outcome.stdout) == (2, "")
    expect outcome.stderr.contains(option)
  })
}

test "a preview of a first invoice has the rows of an invoice with no ledger, and makes no file"
    with scenarios {
  with_example(() => {
    plain = run_command("invoice {march_files}").stdout
    expect run_command("invoice {march_files} {starting_march}") == CommandResult {
      stdout: plain.replace(
        "Invoice for Acme Freight, in USD",
        "Draft invoice 1 for Acme Freight, in USD, through 2026-03-31",
      ),
    }

    expect run_command("report {march_files} {starting_march}").stdout.starts_with(
      "Internal revenue report for Acme Freight, in USD, invoice 1 through 2026-03-31\n"
    )
    expect read_file("book") is none
  })
}

test "a ledger has to exist just when it isn't the first, and needs a date" with scenarios {
  document = each("invoice", "report", "issue")
  options = each(
    "--ledger book --through 2026-04-30",
    "--ledger terms --first --through 2026-04-30",
    "--ledger book --first",
    "--through 2026-04-30",
    "--first",
    "--ledger book --first --through 2026-04-31",
  )
  with_example(() => {
    outcome = run_command("{document} {march_files} {options}")
    expect (outcome.exit_code, outcome.stdout, read_file("book")) == (2, "", none)
  })
}

test "the first invoice is its preview, and can't be issued twice" with scenarios {
  with_example(() => {
    draft = run_command("invoice {march_files} {starting_march}").stdout
    expect draft.ends_with(" 2,731.69\n")
    expect run_command("issue {march_files} {starting_march}")
      == CommandResult { stdout: draft.replace("Draft invoice 1", "Invoice 1") }

    march = read_file("book")
    expect run_command("issue {march_files} {starting_march}") == CommandResult {
      exit_code: 2,
      stderr: "billable: book: already exists, so --first can't start it\n",
    }

    expect run_command("issue {march_files} --ledger book --through 2026-03-31")
      == refusal("there's nothing new to bill through 2026-03-31")
    expect run_command("issue terms april").exit_code == 2
    expect read_file("book") == march
  })
}

test "the next month is the same whether or not March's records are given again" with scenarios {
  march_time = each(time_csv, time_header)
  inputs = "terms time {each("", "--write-downs waived --expenses spent")} {through_april}"
  with_march(() => {
    after_march = april_csv.lines()[1..].filter(row => not row.starts_with("2026-03"))
    write_file("time", march_time + after_march.join("\n"))
    report = printed("report {inputs}")
    expect report.has("Time left waiting 1:00")
    expect report.has("Original fees to date, at standard rates 4,447.50")
    expect report.has("Billed fees to date 2,979.69")
    expect printed("issue {inputs}") == [
      "Invoice 2 for Acme Freight, in USD, through 2026-04-30",
      "Time Rate Amount",
      "Atlas / Discovery",
      "2026-04-01 Ann (partner): interviews 1:00 400.00 400.00",
      "Over the cap of 5,000.00, with 5,000.00 billed before -400.00",
      "Phase total 0.00",
      "Atlas / Delivery",
      "2026-04-02 Bo (analyst): modeling 2:00 175.00 350.00",
      "Phase total 350.00",
      "Volume discount -17.50",
      "Total fees 332.50",
      "Amount due 332.50",
    ]
  })
}

test "a month in two parts comes to the same" with scenarios {
  with_example(() => {
    start = "{march_files} --ledger book --first --through 2026-03-02"
    expect printed("report {start}").has("Time left waiting 7:35")
    one = printed("issue {start}")
    expect one.has("Atlas / Discovery") and not one.has("Atlas / Delivery")
    expect one.last_items(6) == [
      "Phase total 1,500.00",
      "Total fees 1,500.00",
      "Expenses",
      "2026-03-02 Atlas: Train to the depot 84.50",
      "Total expenses 84.50",
      "Amount due 1,584.50",
    ]
    expect printed("issue {march_files} --ledger book --through 2026-03-31")[2..] == [
      "Atlas / Delivery",
      "2026-03-03 Bo (analyst): modeling 7:45 175.00 1,356.25",
      "Courtesy reduction -175.00",
      "Phase total 1,181.25",
      "Volume discount -34.06",
      "Total fees 1,147.19",
      "Amount due 1,147.19",
    ]
  })
}

test "an invoice that doesn't follow on from its ledger is refused" with scenarios {
  with_march(() => {
    expect_refusal(
      "terms april --ledger book --through 2026-03-30",
      "2026-03-30 is before the previous invoice's date, 2026-03-31",
    )

    for (from, to, why) in [
      ("USD", "EUR", "the ledger is in USD, and not in EUR"),
      ("Acme", "Apex", "the ledger is for Acme Freight, and not for Apex Freight"),
      (
        "Discovery",
        "Research",
        "the ledger has billed the phase Atlas / Discovery, which the agreement doesn't have",
      ),
    ] {
      write_file("changed", agreement_json.replace(from, to))
      expect_refusal("changed april {through_april}", why)
    }
  })
}

test "the report lists a write-down and an expense that wait, and the invoice doesn't"
    with scenarios {
  with_example(() => {
    without = run_command("invoice terms time --expenses spent {starting_march}")
    expect without.stdout.ends_with(" 2,897.94\n")

    change("waived", "2026-03-03", "2062-03-03")
    write_file("spent", "{expenses_csv}2062-04-02,Atlas,Flight,900\n")
    expect run_command("invoice {march_files} {starting_march}") == without
    expect run_command("report {march_files} {starting_march}").stdout.contains("""
      Time left waiting  0:00

      Write-downs left waiting
        2062-03-03  Bo, Atlas / modeling  175.00

      Expenses left waiting
        2062-04-02  Atlas: Flight  900.00

      Original fees to date
      """)
  })
}

test "a report has no heading for a list with nothing waiting" with scenarios {
  with_march(() => {
    expect printed("report terms april {through_april}").filter(row => row.contains("left waiting"))
      == ["Time left waiting 1:00"]
  })
}
