// Shows the start of any bytes on one line of a log.

const max_size = 100

// At worst, each of 100 bytes is shown as four, such as \x00, and three dots follow. This doesn't
// use `max_size`, so that a slip there can't loosen it.
pub spec fn is_short(text: [u8]) -> Bool { text.size <= 100 * 4 + 3 }

pub spec fn has_no_control(text: [u8]) -> Bool {
  every byte in text { byte >= 0x20 and byte != 0x7f }
}

// Returns the first 100 bytes, or fewer if that would split a character, with escapes for those
// that a log can't show. If any are left out, `...` follows.
pub fn of(bytes: [u8]) -> Text {
  claim is_short(result) and has_no_control(result)
  claim result.is_empty() == bytes.is_empty()

  var shown = "", at = 0
  while at < bytes.size {
    invariant at <= 100 and at <= shown.size <= 4 * at and has_no_control(shown)

    (piece, size) = piece_at(bytes, at)
    if at + size > max_size { return shown + "..." }
    shown.add(piece)
    at += size
  }

  shown
}

// Returns how to show the character or the stray byte at `at`, and how many bytes that is.
fn piece_at(bytes: [u8], at: Size) -> (Text, Size) {
  claim 1 <= result.1 <= result.0.size <= 4 and has_no_control(result.0)

  if bytes.decode_char(at) is some((_, size)) and size > 1 {
    return (bytes[at..at + size].utf8_lossy(), size)
  }

  (escaped(bytes[at]), 1)
}

fn escaped(byte: u8) -> Text {
  claim 1 <= result.size <= 4 and has_no_control(result)

  match byte {
    '\n' => `\n`
    '\r' => `\r`
    '\t' => `\t`
    '\\' => `\\`
    ' '..='~' => "{Char(byte)}"
    else => `\x` + byte.hex(2)
  }
}
