// The ledger's file: damage, failures to write it, and other programs that use it at once.

import sim
import tasks
import server/scenarios {
  CommandResult, check_all_or_nothing, check_concurrent, main_host, read_file, read_file_bytes,
  run_command, start_command, write_file,
}
import ./scenes {
  change, march_files, march_ledger, printed, starting_march, through_april, with_example,
  with_march,
}

const another_clients: [u8] = embed "../../test/data/first_format.ledger"

type Meddling = replaced | same_size | emptied | removed

// Changes the ledger as another program might, without taking its lock. Returns what's left.
fn meddle(how: Meddling) -> List<u8>? {
  match how {
    :replaced => write_file("book", another_clients)
    :same_size => change("book", "Acme", "Apex")
    :emptied => write_file("book", "")
    :removed => main_host().edit_disk(disk => _ = disk.files.swap_remove("book"))
  }

  read_file_bytes("book")
}

test "a ledger that's empty, cut short or not text is refused" with scenarios {
  with_march(() => {
    march = read_file_bytes("book") else panic("it was issued")
    half = copy march[..march.size / 2]
    for damaged in [[], half, half + [0xc3]] {
      write_file("book", damaged)
      for document in ["invoice", "report", "issue"] {
        outcome = run_command("{document} terms april {through_april}")
        expect (outcome.exit_code, outcome.stdout, read_file_bytes("book")) == (1, "", damaged)
        expect outcome.stderr.starts_with(
          "billable: book: the ledger is empty, cut short or malformed"
        )
      }
    }
  })
}

test "an invoice that can't be printed isn't recorded" with scenarios {
  with_march(() => {
    march = read_file("book")
    process = start_command("issue terms april {through_april}")
    process.close_output()
    expect process.wait_for_exit(1m) == 3
    expect read_file("book") == march
    expect run_command("issue terms april {through_april}").stdout.starts_with("Invoice 2 ")
  })
}

test "a ledger that can't be written exits with 3, before anything is printed" with scenarios {
  with_march(() => {
    expect run_command("issue {march_files} --ledger nowhere/book --first --through 2026-03-31")
      == CommandResult { exit_code: 3, stderr: "billable: nowhere/book: no such file or folder\n" }

    march = read_file("book")
    main_host().edit_disk(disk => disk.free_bytes = 0)
    outcome = run_command("issue terms april {through_april}")
    expect (outcome.exit_code, outcome.stdout, read_file("book")) == (3, "", march)
  })
}

test "whatever fails, the ledger is the old one or the new one" with scenarios {
  with_march(() => check_all_or_nothing("issue terms april {through_april}"))
}

test "whatever fails, a first ledger is whole or isn't there" with scenarios {
  with_example(() => check_all_or_nothing("issue {march_files} {starting_march}"))
}

test "two commands at once act as if one ran after the other" with scenarios {
  other = each(
    "issue terms april {through_april}",
    "issue terms april --ledger book --through 2026-05-31",
    "invoice terms april {through_april}",
  )
  with_march(() => check_concurrent("issue terms april {through_april}", other))
}

test "of two first invoices at once, just one is recorded, and only it succeeds" with scenarios {
  with_example(() => {
    dates = ["2026-03-02", "2026-03-31"]
    outcomes = tasks.map(
      dates,
      date => run_command("issue {march_files} --ledger book --first --through {date}"),
    )
    expect outcomes.count(outcome => outcome.exit_code == 0) == 1
    for at, outcome in outcomes {
      expect (read_file("book") else "").contains(`"through":"` + dates[at])
        == (outcome.exit_code == 0)
    }
  })
}

test "whenever another program changes the ledger, it's kept unless the new one is already written"
    with scenarios {
  (how, operation) = (each(Meddling.all), each(1..=40))
  with_march(() => {
    command = "issue terms april {through_april}"
    expect run_command(command).exit_code == 0
    issued = read_file_bytes("book")
    write_file("book", march_ledger)

    process = start_command(command)
    (exit_code, meddled) = sim.pause_at_file_operation(
      operation,
      1m,
      () => process.wait_for_exit(1m),
      _ => {
        is_written =
          main_host().edit_disk(disk => disk.files.any((_, contents) => contents == issued))
        (is_written and not process.stdout().is_empty(), meddle(how))
      },
    )

    if operation == 40 { expect meddled is none }  // So no operation was left out.
    (is_last_step, left) = meddled else return
    if is_last_step and exit_code == 0 { return }  // README.md gives this moment.

    expect read_file_bytes("book") == left
    if process.stdout().is_empty() {
      expect exit_code == if how is :removed { 2 } else { 1 }
    } else {
      expect exit_code == 3 and process.stderr().contains("Don't send this invoice")
    }
  })
}
