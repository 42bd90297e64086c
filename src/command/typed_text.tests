// What people type in a CSV file: quotes, commas in amounts, line breaks and accents.

import server/scenarios { run_command, write_file }
import ./scenes {
  change, expect_refusal, expenses_header, march_files, printed, refusal, starting_march,
  through_april, time_header, with_example, with_march,
}

const hotel = "{expenses_header}\n2026-03-02,Atlas,\"Hotel\nTwo nights\",300\n"
const first_hotel = "terms time --expenses spent {starting_march}"
const april_hotel = "terms time --expenses spent {through_april}"

// The program wrote these when it matched descriptions byte for byte. The first has the hotel with
// LF, and the second has it again with CRLF.
const hotel_billed_once: [u8] = embed "../../test/data/hotel_billed_once.ledger"
const hotel_billed_twice: [u8] = embed "../../test/data/hotel_billed_twice.ledger"

test "two columns with one name are refused, and so is a space outside a cell's quotes"
    with scenarios {
  (text, why) = each(
    ("date,person,project,task,minutes,note,note\n", "two columns have the same name, on line 1"),
    (
      "{time_header}2026-03-02, \"Ann\",Atlas,interviews,60",
      "an unquoted cell contains a quote, on line 2 (put the whole cell in quotes, and double any quote inside it)",
    ),
    (
      "{time_header}2026-03-02,\"Ann\" ,Atlas,interviews,60",
      "there's text after a cell's closing quote, on line 2 (a quote inside a quoted cell has to be doubled)",
    ),
  )
  with_example(() => {
    write_file("time", text)
    expect run_command("invoice terms time") == refusal("time: {why}")
  })
}

test "an amount that a comma may have cut short is refused" with scenarios {
  (option, text) = each(
    ("--expenses", "{expenses_header},note\n2026-03-02,Atlas,Hotel,1,250.00"),
    ("--expenses", "{expenses_header},note\n2026-03-02,Atlas,Hotel,12,500"),
    ("--expenses", "{expenses_header},\n2026-03-02,Atlas,Hotel,1,250.00"),
    (
      "--write-downs",
      "date,person,project,task,amount,reason\n2026-03-03,Bo,Atlas,modeling,1,250.00",
    ),
  )
  with_example(() => {
    write_file("cut", text)
    expect_refusal(
      "terms time {option} cut {starting_march}",
      "cut: amount: may have been cut short by a comma, on line 2. Write the amount with a decimal point and no comma",
    )
  })
}

test "an amount that a comma can't have cut short may have a number in the next cell"
    with scenarios {
  (cells, billed) = each(("12.00,500", "12.00"), ("300,10442", "300.00"), ("1250,250", "1,250.00"))
  with_example(() => {
    write_file("spent", "{expenses_header},note\n2026-03-02,Atlas,Hotel,{cells}")
    expect printed("invoice terms time --expenses spent").has("Total expenses {billed}")
  })
}

test "a line break or a tab in a description or a reason is printed as a space" with scenarios {
  with_example(() => {
    write_file("spent", hotel)
    expect printed("issue {first_hotel}").has("2026-03-02 Atlas: Hotel Two nights 300.00")

    change("spent", "Hotel\n", "Hotel\t")
    expect run_command("invoice {march_files}").stdout.contains("Atlas: Hotel Two nights")

    change("waived", "rebuilt the model after a mistake", "\"rebuilt\r\nthe model\"")
    expect run_command("report {march_files}").stdout.ends_with("175.00  rebuilt the model\n")
  })
}

test "an expense isn't billed again when its line break changes" with scenarios {
  is_old_ledger = each(false, true)
  with_example(() => {
    write_file("spent", hotel)
    expect printed("issue {first_hotel}").last() == "Amount due 3,113.44"
    if is_old_ledger { write_file("book", hotel_billed_once) }

    for same in [hotel.replace("\n", "\r\n"), hotel.replace("Hotel\n", "Hotel ")] {
      write_file("spent", same)
      expect_refusal(april_hotel, "there's nothing new to bill through 2026-04-30")
    }

    write_file("spent", hotel.replace("\n", "\r\n").replace("300", "350"))
    expect printed("invoice {april_hotel}").last() == "Amount due 50.00"
    write_file("spent", hotel.replace("Hotel\nTwo", "hotel two"))
    expect printed("invoice {april_hotel}").last() == "Amount due 300.00"
  })
}

test "an expense isn't billed again when its accent is encoded another way" with scenarios {
  (first, second) = each(("Caf\u{e9}", "Cafe\u{301}"), ("Cafe\u{301}", "Caf\u{e9}"))
  with_march(() => {
    write_file("spent", "{expenses_header}\n2026-03-02,Atlas,{first},12\n")
    expect printed("issue terms time --expenses spent {through_april}").last() == "Amount due 12.00"
    change("spent", first, second)
    expect_refusal(
      "terms time --expenses spent --ledger book --through 2026-05-31",
      "there's nothing new to bill through 2026-05-31",
    )
  })
}

test "a ledger that billed an expense twice counts both as issued" with scenarios {
  with_example(() => {
    write_file("book", hotel_billed_twice)
    write_file("spent", hotel)
    expect_refusal(
      april_hotel,
      `"Hotel Two nights" on 2026-03-02, Atlas: the expenses come to 300.00, which is less than the 600.00 already issued`,
    )

    change("spent", "300", "650")
    expect printed("issue {april_hotel}").last() == "Amount due 50.00"
  })
}

test "a line break at the end of a description makes a new expense, and a space doesn't"
    with scenarios {
  inputs = "terms time --expenses spent {through_april}"
  with_march(() => {
    change("spent", "Train to the depot", "\"Train to the depot\n\"")
    expect printed("invoice {inputs}").last() == "Amount due 84.50"

    change("spent", "depot\n", "depot ")
    expect_refusal(inputs, "there's nothing new to bill through 2026-04-30")
  })
}

test "a person whose accent is encoded another way is another person" with scenarios {
  (composed, decomposed) = ("Jos\u{e9}", "Jose\u{301}")
  with_example(() => {
    for file in ["terms", "time"] { change(file, "Bo", composed) }
    expect printed("issue terms time {starting_march}").last() == "Amount due 2,813.44"

    change("time", composed, decomposed)
    expect_refusal(
      "terms time {through_april}",
      "{decomposed} on 2026-03-02, Atlas / interviews: the agreement's staff doesn't include this person",
    )

    change("terms", composed, decomposed)
    expect printed("issue terms time {through_april}").last() == "Amount due 1,288.43"
  })
}
