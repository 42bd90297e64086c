// Billing month after month: the first invoice, the next one, and what waits for a later one.

import server/scenarios { CommandResult, read_file, run_command, write_file }
import /src/example { agreement_json, april_csv, expenses_csv, time_csv }
import ./scenes {
  change, expect_refusal, expenses_header, march_files, printed, refusal, starting_march,
  through_april, time_header, with_example, with_march,
}

test "a preview of a first invoice has the rows of an invoice with no ledger, and makes no file"
    with scenarios {
  with_example(() => {
    plain = run_command("invoice {march_files}").stdout
    expect run_command("invoice {march_files} {starting_march}") == CommandResult {
      stdout: plain.replace(
        "Invoice for Acme Freight, in USD",
        "Draft invoice 1 for Acme Freight, in USD, through 2026-03-31",
      ),
    }

    expect run_command("report {march_files} {starting_march}").stdout.starts_with(
      "Internal revenue report for Acme Freight, in USD, invoice 1 through 2026-03-31\n"
    )
    expect read_file("book") is none
  })
}

test "the first invoice is its preview, and can't be issued twice" with scenarios {
  with_example(() => {
    draft = run_command("invoice {march_files} {starting_march}").stdout
    expect draft.ends_with(" 2,731.69\n")
    expect run_command("issue {march_files} {starting_march}")
      == CommandResult { stdout: draft.replace("Draft invoice 1", "Invoice 1") }

    march = read_file("book")
    expect run_command("issue {march_files} {starting_march}") == CommandResult {
      exit_code: 2,
      stderr: "billable: book: already exists, so --first can't start it\n",
    }

    expect run_command("issue {march_files} --ledger book --through 2026-03-31")
      == refusal("there's nothing new to bill through 2026-03-31")
    expect run_command("issue terms april").exit_code == 2
    expect read_file("book") == march
  })
}

test "the next month is the same whether or not March's records are given again" with scenarios {
  march_time = each(time_csv, time_header)
  inputs = "terms time {each("", "--write-downs waived --expenses spent")} {through_april}"
  with_march(() => {
    after_march = april_csv.lines()[1..].filter(row => not row.starts_with("2026-03"))
    write_file("time", march_time + after_march.join("\n"))
    report = printed("report {inputs}")
    expect report.has("Time left waiting 1:00")
    expect report.has("Original fees to date, at standard rates 4,447.50")
    expect report.has("Billed fees to date 2,979.69")
    expect printed("issue {inputs}") == [
      "Invoice 2 for Acme Freight, in USD, through 2026-04-30",
      "Time Rate Amount",
      "Atlas / Discovery",
      "2026-04-01 Ann (partner): interviews 1:00 400.00 400.00",
      "Over the cap of 5,000.00, with 5,000.00 billed before -400.00",
      "Phase total 0.00",
      "Atlas / Delivery",
      "2026-04-02 Bo (analyst): modeling 2:00 175.00 350.00",
      "Phase total 350.00",
      "Volume discount -17.50",
      "Total fees 332.50",
      "Amount due 332.50",
    ]
  })
}

test "a month in two parts comes to the same" with scenarios {
  with_example(() => {
    start = "{march_files} --ledger book --first --through 2026-03-02"
    expect printed("report {start}").has("Time left waiting 7:35")
    one = printed("issue {start}")
    expect one.has("Atlas / Discovery") and not one.has("Atlas / Delivery")
    expect one.last_items(6) == [
      "Phase total 1,500.00",
      "Total fees 1,500.00",
      "Expenses",
      "2026-03-02 Atlas: Train to the depot 84.50",
      "Total expenses 84.50",
      "Amount due 1,584.50",
    ]
    expect printed("issue {march_files} --ledger book --through 2026-03-31")[2..] == [
      "Atlas / Delivery",
      "2026-03-03 Bo (analyst): modeling 7:45 175.00 1,356.25",
      "Courtesy reduction -175.00",
      "Phase total 1,181.25",
      "Volume discount -34.06",
      "Total fees 1,147.19",
      "Amount due 1,147.19",
    ]
  })
}

test "an invoice that doesn't follow on from its ledger is refused" with scenarios {
  with_march(() => {
    expect_refusal(
      "terms april --ledger book --through 2026-03-30",
      "2026-03-30 is before the previous invoice's date, 2026-03-31",
    )

    for (from, to, why) in [
      ("USD", "EUR", "the ledger is in USD, and not in EUR"),
      ("Acme", "Apex", "the ledger is for Acme Freight, and not for Apex Freight"),
      (
        "Discovery",
        "Research",
        "the ledger has billed the phase Atlas / Discovery, which the agreement doesn't have",
      ),
    ] {
      write_file("changed", agreement_json.replace(from, to))
      expect_refusal("changed april {through_april}", why)
    }
  })
}

test "a phase under a new name starts its cap afresh, if the old name is kept" with scenarios {
  with_march(() => {
    change(
      "terms",
      `"Delivery": {}`,
      `"Delivery": {}, "Discovery 1": { "cap": 5000, "billed_before": 3500 }`,
    )
    change("terms", `"phase": "Discovery"`, `"phase": "Discovery 1"`)
    expect printed("issue terms april {through_april}").last() == "Amount due 754.06"
  })
}

test "a phase that was billed for nothing can't be renamed" with scenarios {
  with_example(() => {
    write_file("time", "{time_header}2026-03-03,Bo,Atlas,modeling,0\n")
    expect printed("issue terms time {starting_march}").last() == "Amount due 0.00"

    change("terms", "Delivery", "Build")
    expect_refusal(
      "terms april {through_april}",
      "the ledger has billed the phase Atlas / Delivery, which the agreement doesn't have",
    )
  })
}

test "the report lists a write-down and an expense that wait, and the invoice doesn't"
    with scenarios {
  with_example(() => {
    without = run_command("invoice terms time --expenses spent {starting_march}")
    expect without.stdout.ends_with(" 2,897.94\n")

    change("waived", "2026-03-03", "2062-03-03")
    write_file("spent", "{expenses_csv}2062-04-02,Atlas,Flight,900\n")
    expect run_command("invoice {march_files} {starting_march}") == without
    expect run_command("report {march_files} {starting_march}").stdout.contains("""
      Time left waiting  0:00

      Write-downs left waiting
        2062-03-03  Bo, Atlas / modeling  175.00

      Expenses left waiting
        2062-04-02  Atlas: Flight  900.00

      Original fees to date
      """)
  })
}

test "a report has no heading for a list with nothing waiting" with scenarios {
  with_march(() => {
    expect printed("report terms april {through_april}").filter(row => row.contains("left waiting"))
      == ["Time left waiting 1:00"]
  })
}

test "there's no report if all that's new is waiting" with scenarios {
  with_march(() => {
    write_file("spent", "{expenses_header}\n2062-04-02,Atlas,Flight,900\n")
    expect_refusal(
      "terms time --expenses spent {through_april}",
      "there's nothing new to bill through 2026-04-30",
    )
  })
}
