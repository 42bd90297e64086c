// Time, write-downs and expenses that change after they were issued.

import server/scenarios { write_file }
import /src/example { time_csv, write_downs_csv }
import ./scenes {
  change, expect_refusal, march_files, printed, through_april, time_header, with_march,
}

test "late time is billed at its first rate, even if that charges nothing" with scenarios {
  with_march(() => {
    change("terms", "175", "200")
    change("time", "455", "480")
    expect printed("invoice {march_files} {through_april}")[2..] == [
      "Atlas / Delivery",
      "2026-03-03 Bo (analyst): modeling (late) 0:15 175.00 43.75",
      "Phase total 43.75",
      "Volume discount -2.19",
      "Total fees 41.56",
      "Amount due 41.56",
    ]
    expect printed("report {march_files} {through_april}")
      .has("2026-03-03 Bo: modeling (late) 0:25 75.00 2.08 29.17 - - - - 43.75")

    change("time", "480", "450")
    expect_refusal(
      "{march_files} {through_april}",
      "Bo on 2026-03-03, Atlas / modeling: the minutes come to 450, which is less than the 455 already issued",
    )

    change("time", "450", "465")
    expect printed("report {march_files} {through_april}")
      .has("2026-03-03 Bo: modeling (late) 0:10 30.00 0.83 29.17 - - - - 0.00")
    expect printed("issue {march_files} {through_april}")[3..] == [
      "2026-03-03 Bo (analyst): modeling (late) 0:00 175.00 0.00",
      "Phase total 0.00",
      "Total fees 0.00",
      "Amount due 0.00",
    ]
  })
}

test "rows that are pasted twice are billed as late time" with scenarios {
  with_march(() => {
    write_file("time", time_csv + time_csv.trim_prefix(time_header))
    rows = printed("issue terms time {through_april}")
    expect rows.count(row => row.contains("(late)")) == 4
    expect rows.filter(row => row.starts_with("Atlas /") or row.starts_with("Phase total"))
      == ["Atlas / Discovery", "Phase total 0.00", "Atlas / Delivery", "Phase total 1,312.50"]
    expect rows.last() == "Amount due 1,246.87"
  })
}

test "an added write-down comes off the late line" with scenarios {
  with_march(() => {
    change("time", "455", "480")
    write_file("waived", "{write_downs_csv}2026-03-03,Bo,Atlas,modeling,25,overran\n")
    expect printed("report {march_files} {through_april}").filter(row => row.starts_with("Bo on"))
      == ["Bo on 2026-03-03, Atlas / modeling 25.00 overran"]
    expect printed("issue {march_files} {through_april}")[3..] == [
      "2026-03-03 Bo (analyst): modeling (late) 0:15 175.00 43.75",
      "Courtesy reduction -25.00",
      "Phase total 18.75",
      "Volume discount -0.94",
      "Total fees 17.81",
      "Amount due 17.81",
    ]
  })
}

test "the write-downs that are given for a daily task are taken as its whole total" with scenarios {
  (earlier, reduction, due) = each(
    ("date,person,project,task,amount,reason\n", "25.00", "350.31"),
    (write_downs_csv, "200.00", "184.06"),
  )
  with_march(() => {
    write_file("time", "{time_header}2026-03-03,Bo,Atlas,modeling,600\n")
    write_file("waived", "{earlier}2026-03-03,Bo,Atlas,modeling,200,overran\n")
    rows = printed("issue terms time --write-downs waived {through_april}")
    expect rows[3..5] == [
      "2026-03-03 Bo (analyst): modeling (late) 2:15 175.00 393.75",
      "Courtesy reduction -{reduction}",
    ]
    expect rows.last() == "Amount due {due}"
  })
}

test "write-downs that would need a credit are refused" with scenarios {
  (minutes, total, why) = each(
    ("480", "220", "the added write-downs of 45.00 are more than the added fee of 43.75"),
    ("480", "100", "the write-downs come to 100.00, which is less than the 175.00 already issued"),
    ("455", "200", "the added write-downs of 25.00 are more than the added fee of 0.00"),
  )
  with_march(() => {
    change("time", "455", minutes)
    change("waived", "175", total)
    expect_refusal("{march_files} {through_april}", "Bo on 2026-03-03, Atlas / modeling: {why}")
  })
}

test "an expense can grow, and can't shrink" with scenarios {
  with_march(() => {
    change("spent", "84.50", "80.00")
    expect_refusal(
      "{march_files} {through_april}",
      `"Train to the depot" on 2026-03-02, Atlas: the expenses come to 80.00, which is less than the 84.50 already issued`,
    )

    change("spent", "80.00", "90.00")
    expect printed("issue {march_files} {through_april}")[2..] == [
      "Total fees 0.00",
      "Expenses",
      "2026-03-02 Atlas: Train to the depot (late) 5.50",
      "Total expenses 5.50",
      "Amount due 5.50",
    ]
  })
}
