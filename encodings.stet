// Undoes the encodings that can hide a credential. The input is any text at all, so unlike a strict
// decoder, these pass over what they can't decode.

// `form` is percent-encoding with + for a space, `json` is the escapes of a JSON string, and `html`
// is the character references of HTML and XML. Base64 comes in groups of four digits, and it may
// begin anywhere in a run of such digits, as it does in a URL's path. So `skip` says how many at
// the start of a run to leave out.
pub type Encoding = percent | form | json(Charset) | base64(skip: Int) | html(Charset)

// An escape stands for a character, which has to be written as the plain ones around it are.
pub type Charset = utf8 | latin1

// Any bytes at all can be read as Latin-1.
pub fn Charset.of(text: [u8]) -> Charset {
  if text.utf8() is none { :latin1 } else { :utf8 }
}

pub const all: List<Encoding> = [
  :percent,
  :form,
  :json(:utf8),
  :base64(0),
  :base64(1),
  :base64(2),
  :base64(3),
  :html(:utf8),
  :json(:latin1),
  :html(:latin1),
]

const blanks = ascii_set("\r\n \t")
const decimal_digits = ascii_set("0123456789")
const hex_digits = ascii_set("0123456789abcdefABCDEF")

const named_references: List<(Text, Char)> = [
  ("&amp;", '&'),
  ("&lt;", '<'),
  ("&gt;", '>'),
  ("&quot;", '"'),
  ("&apos;", '\''),
]

// Every character that these encodings write in place of others, or between them.
pub const characters = ascii_set_where(
  c => base64_digit(c) is not none or c is '=' | '%' | '\\' | '&' | '#' | ';' or blanks.has(c)
)

const base64_alphabets = ascii_set_where(c => base64_digit(c) is not none)
const base64_digits = List.filled_by(256, byte => base64_digit(u8(byte)))

// Returns the end of the piece of `text` that begins at `start`, and has to be decoded by itself.
// For base64 that's one run and what follows it, up to the next. The others take a text whole.
pub fn Encoding.end_of_piece(self, text: [u8], start: Int) -> Int {
  require 0 <= start <= text.size

  if self is not :base64(_) { return text.size }
  end = end_of_base64(text, start)
  end + text[end..].find_in_or_end(base64_alphabets)
}

// Calls `emit` with each decoded byte, and the start and end of the part of `text` that spells it.
pub fn Encoding.each_byte(self, text: [u8], emit: fn(u8, Int, Int)) {
  match self {
    :percent => each_percent_byte(text, false, emit)
    :form => each_percent_byte(text, true, emit)
    :json(charset) => each_unescaped_byte(text, charset, '\\', json_escape_at, emit)
    :base64(skip) => each_base64_byte(text, skip, emit)
    :html(charset) => each_unescaped_byte(text, charset, '&', reference_at, emit)
  }
}

pub fn Encoding.decode(self, text: [u8]) -> List<u8> {
  var decoded = List<u8>()
  decoded.reserve(text.size)
  @each_byte(text, (byte, _, _) => decoded.push(byte))
  decoded
}

fn each_percent_byte(text: [u8], plus_is_space: Bool, emit: fn(u8, Int, Int)) {
  var at = 0
  while at < text.size {
    if text[at] == '%' and hex_at(text, at + 1, 2) is some(code) {
      emit(u8(code), at, at + 3)
      at += 3
    } else {
      emit(if plus_is_space and text[at] == '+' { ' ' } else { text[at] }, at, at + 1)
      at += 1
    }
  }
}

// For an encoding whose escapes each begin with `opener`, and stand for one character.
fn each_unescaped_byte(
  text: [u8],
  charset: Charset,
  opener: u8,
  escape_at: fn([u8], Int) -> (Char, Int)?,
  emit: fn(u8, Int, Int),
) {
  var at = 0
  while at < text.size {
    if text[at] == opener and escape_at(text, at) is some((char, size)) {
      if charset is :latin1 and u8.of(Int(char)) is some(byte) {
        emit(byte, at, at + size)
      } else {
        for byte in "{char}".bytes { emit(byte, at, at + size) }
      }

      at += size
    } else {
      emit(text[at], at, at + 1)
      at += 1
    }
  }
}

// Returns the character that the backslash at `at` begins, and the size of its escape.
fn json_escape_at(text: [u8], at: Int) -> (Char, Int)? {
  if short_escape(try text.get(at + 1)) is some(byte) { return (Char(byte), 2) }

  unit = try utf16_escape_at(text, at)
  if Char.of(u32(unit)) is some(char) { return (char, 6) }

  low = try utf16_escape_at(text, at + 6)
  if unit >= 0xdc00 or low is not 0xdc00..=0xdfff { return none }
  (try Char.of(u32(0x10000 + (unit - 0xd800) * 0x400 + (low - 0xdc00))), 12)
}

table short_escape(letter: u8) -> u8? {
  '"'  => '"'
  '\\' => '\\'
  '/'  => '/'
  'b'  => 8
  'f'  => 12
  'n'  => '\n'
  'r'  => '\r'
  't'  => '\t'
  else => none
}

fn utf16_escape_at(text: [u8], at: Int) -> Int? {
  if text.get(at) == '\\' and text.get(at + 1) == 'u' { hex_at(text, at + 2, 4) } else { none }
}

fn hex_at(text: [u8], at: Int, digits: Int) -> Int? {
  (try text.slice(at, at + digits)).parse_digits(16)
}

pub fn has_reference(text: [u8]) -> Bool {
  for at, byte in text {
    if byte == '&' and reference_at(text, at) is not none { return true }
  }

  false
}

// Returns the character that the & at `at` begins, and the size of its reference.
fn reference_at(text: [u8], at: Int) -> (Char, Int)? {
  if text.get(at + 1) != '#' {
    (name, char) = try named_references.first_where(named => text[at..].starts_with(named.0))
    return (char, name.size)
  }

  is_hex = text.get(at + 2) is some('x' | 'X')
  start = if is_hex { at + 3 } else { at + 2 }
  end = text.skip(start, if is_hex { hex_digits } else { decimal_digits })
  if text.get(end) != ';' { return none }
  code = try text[start..end].parse_digits(if is_hex { 16 } else { 10 })
  (try Char.of(try u32.of(code)), end + 1 - at)
}

// Returns where the base64 that begins at `start` ends. It passes over a line break and the next
// line's indentation.
fn end_of_base64(text: [u8], start: Int) -> Int {
  var at = text.skip(start, base64_alphabets)
  while text.get(at) is some('\r' | '\n') {
    at = text.skip(text.skip(at, blanks), base64_alphabets)
  }

  at
}

// Reads the run that `text` begins with, in either alphabet. Each byte is spelled by the two digits
// that hold its bits, and the last one by the padding too.
fn each_base64_byte(text: [u8], skip: Int, emit: fn(u8, Int, Int)) {
  var position = -skip, previous: u8 = 0, previous_at = 0
  for at, character in text[..end_of_base64(text, 0)] {
    digit = base64_digits[character] else continue

    // Until the skipped digits have passed, the remainder is negative.
    match position % 4 {
      1 => emit((previous << 2) | (digit >> 4), previous_at, after_padding(text, at + 1, "=="))
      2 => emit((previous <<% 4) | (digit >> 2), previous_at, after_padding(text, at + 1, "="))
      3 => emit((previous <<% 6) | digit, previous_at, at + 1)
      else => {}
    }

    position += 1
    previous = digit
    previous_at = at
  }
}

fn after_padding(text: [u8], at: Int, padding: [u8]) -> Int {
  if text[at..].starts_with(padding) { at + padding.size } else { at }
}

fn base64_digit(character: u8) -> u8? {
  match character {
    'A'..='Z' => character - 'A'
    'a'..='z' => character - 'a' + 26
    '0'..='9' => character - '0' + 52
    '+' | '-' => 62
    '/' | '_' => 63
    else => none
  }
}
