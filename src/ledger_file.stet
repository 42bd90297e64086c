// A ledger as text: JSON, with a checksum. A damaged name or figure could still be good JSON, and
// its record would then be billed again.

import crc
import json { Json, RawJson }
import ./inputs { Malformed }
import ./ledger { Ledger }

data Sealed { crc32: u32, ledger: RawJson }
Sealed is Json { is_saved = true }

pub fn write(book: Ledger) -> Text {
  contents = json.encode_raw(book)
  json.encode(Sealed { crc32: crc.crc32(0, contents.text()), ledger: contents })
}

// This takes bytes, since a file may have been cut short in the middle of a character.
pub fn read(saved: [u8]) -> Ledger fails Malformed {
  sealed = decode<Sealed>(saved)
  if crc.crc32(0, sealed.ledger.text()) != sealed.crc32 {
    fail Malformed { message: "the ledger is damaged: it has changed since it was written" }
  }

  decode<Ledger>(sealed.ledger.text())
}

fn decode<T: Json + Owned>(text: [u8]) -> T fails Malformed {
  json.decode_saved<T>(text) catch e {
    fail Malformed { message: "the ledger is empty, cut short or malformed: {e.public_message()}" }
  }
}
