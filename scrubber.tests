import codec
import ./helpers { forms_of, in_either_order, scrubber_of }

// What a scrub makes of a text, before it checks that.
pub fn unchecked_scrub(scrubber: Scrubber, text: Str) -> List<u8> {
  scrubber.replace(text, scrubber.targets_with(text, []), [])
}

test "every occurrence is replaced by a marker that names the label" {
  scrubber = scrubber_of([("api_token", "tok-123"), ("password", "pässword")])
  expect scrubber.scrub("tok-123tok-123 é pässword!")
    == "__SCRUBBED_api_token____SCRUBBED_api_token__ é __SCRUBBED_password__!"
}

test "a text with no credential comes back as it was" {
  text = each("", "tok-12", "TOK-123", "100% \\ \r\n é")
  expect scrubber_of([("api_token", "tok-123")]).scrub(text) == text
  expect Scrubber.new().scrub(text) == text
}

test "bytes that aren't text are scrubbed too" {
  expect scrubber_of([("key", "tok-123")]).scrub_bytes(concat([[0xff, 0], "tok-123", [0x80]]))
    == concat([[0xff, 0], "__SCRUBBED_key__", [0x80]])
}

test "credentials that overlap leave no piece behind, in either order" {
  a = ("a", "one-two")
  b = ("b", each("two-three", "two"))
  scrubber = in_either_order(a, b)
  expect scrubber.scrub("<one-two-three>")
    == if b.1 == "two" { "<__SCRUBBED_a__-three>" } else { "<__SCRUBBED_a____SCRUBBED_b__>" }
}

test "a label's values all get its marker" {
  scrubber = scrubber_of([("session", "first"), ("session", "second"), ("session", "first")])
  expect scrubber.scrub("first second") == "__SCRUBBED_session__ __SCRUBBED_session__"
}

test "a value that a marker spells is refused" {
  expect scrubber_of([("api_token", "token")]).scrub("a token") fails Leak { label: "api_token" }

  // Here it takes the marker and the text after it.
  scrubber = scrubber_of([("a", "tok-123"), ("b", "__:x")])
  expect scrubber.scrub("tok-123:x") fails Leak { label: "b" }
}

test "a check names the label of the value that it found" {
  scrubber = scrubber_of([("first", "tok-123"), ("middle", "hunter/22"), ("last", "s-77a1")])
  (text, label) = each(
    ("a tok-123", "first"),
    ("a hunter/22", "middle"),
    ("a hunter%2f22", "middle"),
    ("a s-77a1", "last"),
  )

  expect scrubber.check(text) fails Leak(leak) and leak.label == label
  expect scrubber.check("tok-12 hunter/2 s-77a") succeeds
}

test "a registration that can't work is refused" {
  var scrubber = scrubber_of([("api_token", "tok-123")])
  expect scrubber.register(each("", "a b", "a/b", "é", "\""), "value") fails :bad_label
  expect scrubber.register("password", "") fails :empty_value("password")
  expect scrubber.register("other", "tok-123") fails :already_registered("api_token")
  expect scrubber.scrub("value tok-123") == "value __SCRUBBED_api_token__"
}

test "a label can have letters of either case, digits, _, - and ." {
  expect scrubber_of([("X-Api.key_2", "tok-123")]).scrub("tok-123") == "__SCRUBBED_X-Api.key_2__"
}

test "each base64 and percent-encoded form is replaced, padding and all" {
  form = each("cD9+IH8+Pz8/Lw==", "cD9+IH8+Pz8/Lw", "cD9-IH8-Pz8_Lw==", "cD9-IH8-Pz8_Lw")
  scrubber = scrubber_of([("key", "p?~ \u{7f}>???/")])
  expect scrubber.scrub("a={form}&b") == "a=__SCRUBBED_key__&b"
  expect scrubber.scrub("a=p%3F~%20%7F%3E%3F%3F%3F%2F&b") == "a=__SCRUBBED_key__&b"
}

test "a credential that's another's base64 keeps its own marker, in either order" {
  a = ("password", "hunter")
  b = ("encoded", "aHVudGVy")
  scrubber = in_either_order(a, b)
  expect scrubber.scrub("hunter aHVudGVy") == "__SCRUBBED_password__ __SCRUBBED_encoded__"
}

const form_count = forms_of("a").size

type Value = Text where not it.is_empty()
type FormIndex = Int where 0 <= it < form_count
type Piece = filler(Text) | first(FormIndex) | second(FormIndex) | marker

test "whatever is run together, no form survives and a second scrub changes nothing" (
  first: Value,
  second: Value,
  pieces: List<Piece>,
) {
  scrubber = scrubber_of([("a", first), (if first == second { "a" } else { "b" }, second)])
  text = pieces
    .map(piece => match piece {
      :filler(filler) => filler
      :first(form) => forms_of(first)[form]
      :second(form) => forms_of(second)[form]
      :marker => marker("a")
    })
    .join("")

  // A short value can well be part of a marker. The next test has one that can't be refused.
  scrubbed = scrubber.scrub(text) catch _ { return }
  for form in forms_of(first) + forms_of(second) { expect not scrubbed.contains(form) }
  expect scrubber.scrub(scrubbed) == scrubbed
}

test "only the credential changes" (ending: Text, pieces: List<(Text, FormIndex?)>) {
  // The value is computed, since a string in this file could be drawn as a filler.
  value = "{codec.hex([0x9f, 0x3c, 0xe1, 0x7b])}?~>{ending}"
  var text = "", expected = ""
  for (filler, form) in pieces {
    text.add("{filler}<{if form is some(index) { forms_of(value)[index] } else { "" }}>")
    expected.add("{filler}<{if form is none { "" } else { "__SCRUBBED_key__" }}>")
  }

  expect scrubber_of([("key", value)]).scrub(text) == expected
}

test "a marker is the same whatever the value, and whatever else is registered" (ending: Text) {
  value = "tok-123{ending}"
  key = ("key", value[..])
  other = ("other", "hunter22")
  scrubber = if each(true, false) { scrubber_of([key]) } else { scrubber_of([other, key]) }
  expect scrubber.scrub(each(forms_of(value))) == "__SCRUBBED_key__"
}

test "a refusal is worded with the label alone" {
  expect "{Leak { label: "key" }}" == "the value of key would survive scrubbing"
  expect "{RegisterError.empty_value("key")}" == "the value of key is empty"
  expect "{RegisterError.already_registered("key")}" == "that value is already registered as key"
}

test "a value with percent escapes also counts as the text that it decodes to" {
  scrubber = scrubber_of([("session", "s%3Aab12.Xy%2Fz9")])
  expect scrubber.scrub(`{"sid":"s:ab12.Xy/z9"}`) == `{"sid":"__SCRUBBED_session__"}`
  expect scrubber.scrub("sid=s%3aab12.Xy%2fz9") == "sid=__SCRUBBED_session__"
  expect scrubber.scrub("sid=s%3Aab12.Xy/z9") == "sid=__SCRUBBED_session__"
  expect scrubber.check("s:ab12.Xy/z9") fails Leak { label: "session" }
}

test "a value is decoded once, with its + and any stray % kept, and only to text" {
  expect scrubber_of([("key", "a+b%2541%")]).scrub("a+b%41% a+bA% a b%41%")
    == "__SCRUBBED_key__ a+bA% a b%41%"

  bytes = concat(["p", [0xe4], "ss päss"])
  expect scrubber_of([("key", "p%E4ss")]).scrub_bytes(bytes) == bytes
}

test "a decoding that's itself registered has that value's label" {
  scrubber = in_either_order(("cookie", "s%3Aab12.Xy%2Fz9"), ("session", "s:ab12.Xy/z9"))
  expect scrubber.scrub("s%3Aab12.Xy%2Fz9 s:ab12.Xy/z9")
    == "__SCRUBBED_cookie__ __SCRUBBED_session__"
}

test "a decoding that several values share has the first of their labels" {
  scrubber = in_either_order(("b", "key%2Fone99"), ("a", "key%2fone99"))
  expect scrubber.scrub("key/one99 key%2Fone99") == "__SCRUBBED_a__ __SCRUBBED_b__"
}

type Escape = kept | lower | upper

// Percent-encodes `text`, taking the ways in turn. A % or a byte that isn't ASCII is never kept.
fn escaped_by(text: Str, ways: [Escape; 4]) -> Text {
  var escaped = ""
  for at, byte in text.bytes {
    hex = codec.hex([byte])
    escaped.add(match ways[at % ways.size] {
      :kept if byte < 0x80 and byte != '%' => "{Char(byte)}"
      :kept | :lower => "%{hex}"
      :upper => "%{hex.upper_ascii()}"
    })
  }

  escaped
}

test "however a value was percent-encoded, it's found as its decoding would be" (
  ending: Text,
  registered: [Escape; 4],
  echoed: [Escape; 4],
) {
  plain = "{codec.hex([0x9f, 0x3c, 0xe1, 0x7b])}:/+ é{ending}"
  scrubber = scrubber_of([("key", escaped_by(plain, registered))])
  for form in forms_of(plain) + [escaped_by(plain, echoed)] {
    expect scrubber.scrub("<{form}>") == "<__SCRUBBED_key__>"
  }

  basic = codec.base64("ann:{plain}:more")
  expect scrubber.scrub(basic) == scrubber_of([("key", plain)]).scrub(basic)
}

type ShortLabel = upper_b | a | a_2 | b
type Registrations = List<(ShortLabel, [Escape; 4])> where 1 <= it.size <= 5

test "each spelling has the same marker, whatever the order of registration" (
  drawn: Registrations,
) {
  plain = "k:/y/1"
  var labels = Map<Text, Text>()
  for (label, ways) in drawn {
    labels[escaped_by(plain, ways)] = if label is :upper_b { "B" } else { label.name }
  }

  var entries = labels.entry_list(), scrubber = Scrubber.new()
  if each(true, false) { entries.reverse() }
  for entry in entries { scrubber.register(entry.value, entry.key) }

  for value, label in labels { expect scrubber.scrub(value) == marker(label) }
  expected = labels.get(plain) else labels.values().sorted()[0]
  for text in [plain, codec.base64(plain), `k:\/y\/1`, "k&#58;/y/1"] {
    expect scrubber.scrub(text) == marker(expected)
  }
}

test "a value whose characters are all in Latin-1 also counts as those bytes" {
  scrubber = scrubber_of([("password", "pässword1")])
  expect scrubber.scrub("Basic YW5uOnDkc3N3b3JkMQ==") == "Basic YW5uO__SCRUBBED_password__"
  expect scrubber.scrub("pw=p%E4ssword1&x=1") == "pw=__SCRUBBED_password__&x=1"
  expect scrubber.scrub_bytes(concat(["p", [0xe4], "ssword1"])) == "__SCRUBBED_password__".bytes
  expect scrubber.scrub("p&#228;ssword1") == "__SCRUBBED_password__"
  expect scrubber.check("p%e4ssword1") fails Leak { label: "password" }
}

test "Latin-1 that's itself a registered value has that value's label" {
  // The Latin-1 of "Ã©" is the UTF-8 of "é".
  scrubber = in_either_order(("a", "cafÃ©99"), ("b", "café99"))
  expect scrubber.scrub("cafÃ©99 café99 caf%E999") == "__SCRUBBED_a__ __SCRUBBED_b__ __SCRUBBED_b__"
}

test "Latin-1 that's also another value's decoding has the first of their labels" {
  (latin1, escaped) = each(("a", "b"), ("b", "a"))
  scrubber = in_either_order((latin1, "cafÃ©99"), (escaped, "caf%C3%A999"))
  expect scrubber.scrub("café99") == "__SCRUBBED_a__"
}

// These are parts and spellings of one another, so that values made of them often collide.
const fragments: List<Text> = [
  "é",
  "©",
  "Ã",
  "ÿ",
  "%E9",
  "%A9",
  "%C3",
  "%c3",
  "%25",
  "&",
  "&amp;",
  "&#233;",
  `\u00a9`,
  "6TE=",
  "1",
  " ",
]

type Fragment = Int where 0 <= it < fragments.size
type Fragments = List<Fragment> where 1 <= it.size <= 3

test "where spellings collide, the order of registration changes no scrub" (
  values: [Fragments; 3],
  pieces: List<Fragment>,
) {
  var labels = Map<Text, Text>()
  for index, value in values {
    labels[value.map(at => copy fragments[at]).join("")] = "k{index}"
  }

  text = pieces.map(at => copy fragments[at]).join("") + labels.keys().join("")

  var forward = Scrubber.new(), backward = Scrubber.new()
  for value, label in labels { forward.register(label, value) }
  for entry in labels.entry_list().reversed() { backward.register(entry.value, entry.key) }

  // A short value can well be part of a marker, and then both have to refuse.
  scrubbed: Text? = forward.scrub(text) catch _ { none }
  other: Text? = backward.scrub(text) catch _ { none }
  expect scrubbed == other
}
