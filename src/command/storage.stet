// Reads, locks and saves the ledger's file. No other module changes a file.

import cli
import file_changes { Snapshot }
import io
import ./failures { Failure, describe, unreadable, unwritten }

// Returns the ledger's contents, or none if --first starts it.
pub fn read_saved(file: cli.File, is_first: Bool) -> List<u8>? fails Failure {
  if is_first {
    is_taken = io.exists(file.path()) catch e { fail unreadable(describe(file, e)) }
    if is_taken {
      fail unreadable("{file}: already exists, so --first can't start it")
    }

    return none
  }

  io.read(file.path()) catch e { fail unreadable(describe(file, e)) }
}

// Locks the ledger until the result is dropped, or two runs could bill the same records. A first
// invoice has no file to lock.
pub fn wait_for_turn(file: cli.File, is_first: Bool) -> io.File? fails Failure {
  if is_first { return none }

  lock_latest(file.path()) catch e {
    is_absent = e.reason is :missing | :is_folder | :not_folder
    fail if is_absent { unreadable(describe(file, e)) } else { unwritten(describe(file, e)) }
  }
}

// A save puts a new file at the path, so the one that was waited for may no longer be the ledger.
// This is pub only so that main's claims can name it.
pub fn lock_latest(path: Path) -> io.File fails io.Error {
  loop {
    held = io.open_to_write(path, create: false)
    held.lock()
    if io.stat(path) is some(latest) and latest.is_same_file(held.stat()) { return held }
  }
}

data Rehearsed {}

// Writes the new ledger beside the old one and abandons it, so that a full disk or a wrong folder
// is found before an invoice is printed.
pub fn rehearse_save(file: cli.File, saved: Str) fails Failure {
  file_changes.save_by_writer(file.path(), out => {
    out.add(saved)
    out.flush()
    fail Rehearsed {}
  }) catch stop {
    match stop {
      Rehearsed {} => {}
      io.Error(e) => fail unwritten(describe(file, e))
    }
  }
}

// The lock only holds off other runs of `issue`, and printing can take any time. So this fails
// unless the file still has the `previous` contents, or for a first invoice, doesn't exist.
pub fn record(file: cli.File, saved: Str, take previous: List<u8>?) fails Failure {
  claim never uses files except [io.save_new, Snapshot.replace_if_unchanged]

  {
    if previous is none {
      io.save_new(file.path(), saved)
    } else {
      Snapshot { bytes: previous }.replace_if_unchanged(file.path(), saved)
    }
  } catch e {
    fail unwritten("{describe(file, e)}. Don't send this invoice, as it may not have been recorded")
  }
}
