// The office charge, on one invoice and across a ledger.

import server/scenarios { read_file, read_file_bytes, run_command, write_file }
import /src/example { agreement_json }
import /src/reading { rows_of }
import ./scenes {
  change, expect_refusal, march_files, march_ledger, printed, starting_march, through_april,
  time_header, with_example, with_march,
}

const charged_files = "charged time --write-downs waived --expenses spent"

const charged_april: List<Text> = [
  "Total fees 374.06",
  "Office charge (3.00%) 11.22",
  "Amount due 385.28",
]

// Writes the example's agreement to "charged", with this as the office charge's percentage.
fn write_charged(percent: Str) {
  field = "\"office_charge_percent\": {percent}, \"rates\""
  write_file("charged", agreement_json.replace(`"rates"`, field))
}

// Issues March with an office charge of 3%.
fn with_charged_march(scene: fn()) {
  with_example(() => {
    write_charged("3")
    expect printed("issue {charged_files} {starting_march}").last() == "Amount due 2,811.11"
    scene()
  })
}

test "an office charge adds one row to the invoice, and nothing to the report" with scenarios {
  (percent, row, due) = each(
    ("3", "Office charge (3.00%) 79.42", "Amount due 2,811.11"),
    ("2.5", "Office charge (2.50%) 66.18", "Amount due 2,797.87"),
    ("100", "Office charge (100.00%) 2,647.19", "Amount due 5,378.88"),
  )
  with_example(() => {
    write_charged(percent)
    plain = printed("invoice {march_files}")
    expect plain.has("Total fees 2,647.19") and plain.has("Total expenses 84.50")
    expect printed("invoice {charged_files}") == plain[..plain.size - 1] + [row, due]
    expect run_command("report {charged_files}") == run_command("report {march_files}")
  })
}

test "an office charge of nothing has no row" with scenarios {
  with_example(() => {
    write_charged("0")
    expect run_command("invoice {charged_files}") == run_command("invoice {march_files}")

    write_charged("3")
    write_file("time", time_header)
    expect printed("invoice charged time --expenses spent").last_items(2)
      == ["Total expenses 84.50", "Amount due 84.50"]
  })
}

test "a wrong office charge is refused, as a wrong travel percentage is" with scenarios {
  wrong = each("100.01", "-1", "2.555", "null")
  document = each("invoice", "report", "issue")
  with_example(() => {
    write_charged(wrong)
    change("terms", `"travel_percent_billed": 50`, "\"travel_percent_billed\": {wrong}")
    options = "time {starting_march}"
    outcome = run_command("{document} charged {options}")
    expect (outcome.exit_code, outcome.stdout, read_file("book")) == (1, "", none)
    expect outcome.stderr.contains("office_charge_percent")
    expect outcome.stderr
      == run_command("{document} terms {options}").stderr
        .replace("terms", "charged")
        .replace("travel_percent_billed", "office_charge_percent")
  })
}

test "the next month has an office charge too, and March's isn't counted as fees" with scenarios {
  with_charged_march(() => {
    report = run_command("report charged april {through_april}")
    expect rows_of(report.stdout).has(["Billed fees to date", "3,021.25"])
    for document in ["invoice", "issue"] {
      rows = printed("{document} charged april {through_april}")
      expect rows.has("Over the cap of 5,000.00, with 5,000.00 billed before -400.00")
      expect rows.last_items(3) == charged_april
    }

    write_file("book", march_ledger)
    expect run_command("report terms april {through_april}") == report
  })
}

test "an office charge can be added to an old ledger, and reopens nothing" with scenarios {
  with_example(() => {
    write_charged("3")
    write_file("book", march_ledger)
    expect_refusal(
      "{charged_files} {through_april}",
      "there's nothing new to bill through 2026-04-30",
    )
    expect printed("issue charged april {through_april}").last_items(3) == charged_april
  })
}

test "an office charge can be dropped" with scenarios {
  with_charged_march(() => {
    expect printed("issue terms april {through_april}").last_items(2)
      == ["Total fees 374.06", "Amount due 374.06"]
  })
}

test "without an office charge, the ledger is written as it was before" with scenarios {
  with_march(() => expect read_file_bytes("book") == march_ledger)
}
