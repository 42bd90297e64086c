// The ways that the command can stop, each with its exit code.

import cli
import io

pub data Failure { exit_code: u8, message: Text }

pub fn refused(message: Str) -> Failure { Failure { exit_code: 1, message } }
pub fn unreadable(message: Str) -> Failure { Failure { exit_code: 2, message } }
pub fn unwritten(message: Str) -> Failure { Failure { exit_code: 3, message } }

// Names the file as the command line did.
pub fn describe(file: cli.File, e: io.Error) -> Text { "{file}: {e.reason}" }
