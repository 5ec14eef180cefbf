// Why a unit refuses some bytes, whether they were meant as a table or as a set.
part of ratings

import codec

// The bytes aren't a table, or have changed since they were written.
pub data Damaged {}

Damaged is Shown {
  fn text(self) -> Text { "the bytes aren't an intact rating table" }
}

// The bytes are an intact table, but for the bridge with this id and not the one that was expected.
pub data OtherBridge { id: BridgeId }

OtherBridge is Shown {
  fn text(self) -> Text { "the table is for another bridge, \"{escaped(@id)}\"" }
}

// Writes in hex each byte that could be invisible, look like another, or seem to end the id.
fn escaped(id: Str) -> Text {
  claim is_printable(result.bytes) and unescaped(result.bytes) == id.bytes

  var text = ""
  for at, byte in id.bytes {
    // The text so far reads back as the bytes so far, and no escape in it is left unfinished.
    invariant is_printable(text.bytes) and unescaped(text.bytes) == id.bytes[..at]
    invariant every i in max(text.size - 3, 0)..text.size { text.bytes[i] != '\\' }

    if byte is ' '..='~' and byte is not '\\' | '"' {
      text.push(byte)
    } else {
      text.add(`\x`)
      codec.add_hex(edit text, [byte])
    }
  }

  text
}

spec fn is_printable(text: [u8]) -> Bool {
  every byte in text { ' ' <= byte <= '~' }
}

// Returns the bytes that escaped text stands for.
spec fn unescaped(text: [u8]) -> [u8] {
  last = text.last() else return []
  start = text.size - 4
  if start < 0 or text[start] != '\\' { return unescaped(text[..text.size - 1]) + [last] }
  unescaped(text[..start]) + [u8.wrap(16 * digit_value(text[start + 2]) + digit_value(last))]
}

spec fn digit_value(digit: u8) -> Int {
  if digit >= 'a' { digit - 'a' + 10 } else { digit - '0' }
}
