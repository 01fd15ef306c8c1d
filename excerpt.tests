fn a(count: Int) -> Text { "a".repeat(count) }

test "only the first 100 bytes are shown, and dots say that there's more" {
  expect of("") == ""
  expect of(a(100)) == a(100)
  expect of(a(each(101, 1_000_000))) == a(100) + "..."
}

test "a character isn't split" {
  char = each("é", "€", "😀")
  room = 100 - char.size
  expect of(a(room) + char) == a(room) + char
  expect of(a(room) + char + "b") == a(room) + char + "..."
  for count in room + 1..=100 { expect of(a(count) + char) == a(count) + "..." }
}

test "bytes that only begin like a character are cut like any others" {
  expect of(concat([a(99), [0xc3]])) == a(99) + `\xc3`
  expect of(concat([a(99), [0xc3], "b"])) == a(99) + `\xc3...`
  expect of(concat([a(98), [0xf0, 0x9f, 0x98]])) == a(98) + `\xf0\x9f...`
}

test "line endings, tabs and backslashes have short escapes" {
  expect of("\{\r\n\t\"dir\": \"C:\\tmp\"\n}") == `{\r\n\t"dir": "C:\\tmp"\n}`
}

test "other ASCII controls, and bytes that are no character's, are in hex" {
  expect of([0x00, 0xff, 0x41, 0xc3, 0xa9, 0x7f, 0xc3]) == `\x00\xffAé\x7f\xc3`
  expect of([0x1b, 0x1f, 0x20, 0x7e]) == `\x1b\x1f ~`

  // These are an overlong slash, a surrogate and a number past the last character.
  expect of([0xc0, 0xaf, 0xed, 0xa0, 0x80]) == `\xc0\xaf\xed\xa0\x80`
  expect of([0xf4, 0x90, 0x80, 0x80]) == `\xf4\x90\x80\x80`
}

test "all else is shown as it is" {
  text = "{Char.of(each(0x85, 0x2028, 0xfffd)) else panic("it's no character")}"
  expect of(text) == text
}

test "the bytes are counted before they're escaped" {
  expect of("\n".repeat(100)) == `\n`.repeat(100)
  expect of("\n".repeat(101)) == `\n`.repeat(100) + "..."
}

// README.md's rule under "When a request has no reply", a byte at a time.
fn model(bytes: [u8]) -> List<u8> {
  // Where the valid character ends that each byte is a part of.
  var ends = List<Int?>.filled(bytes.size, none)
  for start in 0..bytes.size {
    for end in start + 1..=min(start + 4, bytes.size) {
      if bytes[start..end].utf8() is some(text) and text.char_count() == 1 {
        for at in start..end { ends[at] = end }
      }
    }
  }

  var shown = List<u8>()
  for at, byte in bytes {
    if (ends[at] else at + 1) > 100 { continue }
    if "\n\r\t\\".bytes.find(byte) is some(index) {
      shown.extend(['\\', `nrt\`[index]])
    } else if byte < 0x20 or byte == 0x7f or ends[at] is none {
      shown.extend(['\\', 'x', "0123456789abcdef"[byte / 16], "0123456789abcdef"[byte % 16]])
    } else {
      shown.push(byte)
    }
  }

  if bytes.size > 100 { shown.extend("...") }
  shown
}

test "each byte is shown as the model shows it" {
  for byte in 0..256 { expect of([u8(byte)]).bytes == model([u8(byte)]) }
}

type Piece = byte(u8) | char(Char) | cut_short(Char)
type Padding = Int where 85 <= it <= 100

test "any bytes around the cut are shown as the model shows them" (
  padding: Padding,
  pieces: List<Piece>,
) {
  var bytes = a(padding).into_bytes()
  for piece in pieces {
    match piece {
      :byte(byte) => bytes.push(byte)
      :char(char) => bytes.extend("{char}")
      :cut_short(char) => bytes.extend("{char}".bytes[..char.utf8_size() - 1])
    }
  }

  expect of(bytes).bytes == model(bytes)
}
