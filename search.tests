import codec
import json
import ./helpers { scrubber_of }
import ./markers { marker }
import ./scrubber { Leak, Scrubber, unchecked_scrub }

fn scrubbed(value: Str, text: Str) -> Text {
  scrubber_of([("key", value)]).scrub(text).replace("__SCRUBBED_key__", "#")
}

// Percent-encoding, as different encoders write it.
test scrubbed {
  "a/b c+d", "?q=a%2fb%20c%2bd&r=%20"   => "?q=#&r=%20"
  "a/b c+d", "/a/b%20c+d/"              => "/#/"
  "a/b c+d", "q=x+a%2Fb+c%2Bd+y"        => "q=x+#+y"
  "a/b c+d", "%61%2F%62%20%63%2B%64"    => "#"
  "a/b c+d", "next=a%252Fb%2520c%252Bd" => "next=#"
  "100%25", "100%2525 100%25"           => "# #"
  "ab cd", "%ab%20cd"                   => "%#"
  "a/b c+d", "a%2Fb%20c%20d"            => "a%2Fb%20c%20d"
}

// JSON's escapes.
test scrubbed {
  `a/"b"&\`, `{"k":"a\/\"b\"\u0026\\","n":"\n"}` => `{"k":"#","n":"\n"}`
  "é😀", `"\u00e9\ud83d\ude00"`                  => `"#"`
  "a/b c", `"https:\/\/x.test\/?k=a\/b%20c"`     => `"https:\/\/x.test\/?k=#"`
}

// Base64 of something longer. A digit that has any of the value's bits is replaced.
test scrubbed {
  "hunter22", "Basic YW46aHVudGVyMjI="      => "Basic YW46#"
  "hunter22", "Basic YW5uOmh1bnRlcjIy"      => "Basic YW5uO#"
  "hunter22", "Basic YW5uYTpodW50ZXIyMg=="  => "Basic YW5uYT#"
  "hunter22", "/keys/aHVudGVyMjI6eHl6/next" => "/keys/#6eHl6/next"
  "hunter22", "aHVudGVy\r\nMjI=\r\n"        => "#\r\n"
  "hunter22", "k=aHVudGVyMjI%3D&"           => "k=#&"
  "hunter22", "Basic YW46aHVudGVyMjM="      => "Basic YW46aHVudGVyMjM="
  "hunter22", "aHVudGVy MjI="               => "aHVudGVy MjI="
}

test "a value is found in base64 whose lines are indented" {
  // These are laid out as a property list and YAML lay out binary data.
  expect scrubbed("hunter22", "<data>\n\tYW46aHVu\n\tdGVyMjI=\n\t</data>")
    == "<data>\n\tYW46#\n\t</data>"
  expect scrubbed("hunter22", "k: !!binary |\n  aHVudGVy\n  MjI=\n") == "k: !!binary |\n  #\n"

  // A form writes the indentation as +, though the value has no space.
  expect scrubbed("hunter22", "k=aHVudGVy%0A++MjI%3D&") == "k=#&"
}

test "a value of a byte or two isn't read into ordinary words" {
  // As base64, "hAll" holds the byte "e", and "word" holds the two bytes of U+008A.
  expect scrubbed("e", "a hAll") == "a hAll"
  expect scrubbed("\u{8a}", "a word") == "a word"
  expect scrubbed("\u{8a}", "a woo=") == "a #"
}

type Wrapper = base64 | base64_url | base64_lines | base64_indented | percent | form | json | html

fn Wrapper.wrap(self, text: Str) -> Text {
  match self {
    :base64 => codec.base64(text)
    :base64_url => codec.base64_url(text)
    :base64_lines => codec.base64_wrapped(text, 8)
    :base64_indented => codec.base64_wrapped(text, 8).replace("\n", "\n \t")
    :percent => text.bytes.percent_encode()
    :form => text.bytes.percent_encode(space_is_plus: true)
    :json => json.quote(text)
    :html => text.char_list().map(html_escaped).join("")
  }
}

fn html_escaped(char: Char) -> Text {
  style: Style = if char is '+' | '=' | '\n' { :lower_hex } else { :named }
  style.write(char, 0)
}

// The ways that HTML can write a character. One that has no name is plain in place of named.
type Style = plain | named | decimal | lower_hex | upper_hex
type Zeros = Int where 0 <= it <= 30

fn Style.write(self, char: Char, zeros: Zeros) -> Text {
  match self {
    :plain => "{char}"
    :named => match char {
      '&' => "&amp;"
      '<' => "&lt;"
      '>' => "&gt;"
      '"' => "&quot;"
      '\'' => "&apos;"
      else => "{char}"
    }
    :decimal => "&#{"0".repeat(zeros)}{Int(char)};"
    :lower_hex => "&#x{"0".repeat(zeros)}{Int(char).to_radix(16)};"
    :upper_hex => "&#X{"0".repeat(zeros)}{Int(char).to_radix(16).upper_ascii()};"
  }
}

test "a value is found under any three encodings, with text beside it in each" {
  value: Text = "p?~ \"é\\n%41+/>\n"
  padding = each("", "a", ":b")
  var text = value, other = "p?~ \"é\\n%41+/<\n"
  for wrapper in [each(Wrapper.all), each(Wrapper.all), each(Wrapper.all)] {
    text = wrapper.wrap("{padding}{text}{padding}")
    other = wrapper.wrap("{padding}{other}{padding}")
    expect scrubber_of([("key", value)]).scrub(text).count("__SCRUBBED_key__") == 1
    expect scrubbed(value, other) == other
  }
}

type LineWidth = Int where 1 <= it <= 76
type Blank = space | tab

test "however base64 is laid out in lines, just the value's digits are replaced" (
  before: List<u8>,
  after: List<u8>,
  width: LineWidth,
  indent: List<Blank>,
) {
  // The value is computed, since a string in this file could be drawn. It has no space of its own.
  value = codec.hex([0x9f, 0x3c, 0xe1, 0x7b, 0x05])
  line_break =
    each("\n", "\r\n") + indent.map(blank => if blank is :tab { "\t" } else { " " }).join("")
  digits = codec.base64_url(concat([before, value, after]))
  text = digits.bytes.chunks(width).map(line => line.utf8_lossy()).join(line_break)

  first = before.size * 8 / 6
  end = ((before.size + value.size) * 8).ceil_div(6)
  expect scrubbed(value, text).replace(line_break, "") == "{digits[..first]}#{digits[end..]}"
}

test "a value is found at each of the four places where base64 can begin in a run" {
  start = "/".repeat(each(0..4))
  expect scrubbed("hunter22", "{start}YW5uOmh1bnRlcjIy") == "{start}YW5uO#"
}

test "a short value is still found wherever it's looked for" {
  expect scrubbed("abc", "eHh4YWJjeHh4") == "eHh4#eHh4"
  expect scrubbed("abc", "YW\nJj") == "#"
  expect scrubbed("abc", "%59WJj") == "#"
  expect scrubbed("/", "a%2fb") == "a#b"
}

// These differ in size and in the bytes that they use, and the first is too short for base64.
const several: List<Text> = ["§", "a long & winding pass phrase", "k!7?", "tok/8f3a+c41d"]

test "each of several credentials is found under any two encodings, and gets its own marker" {
  var scrubber = Scrubber.new()
  for index, value in several { scrubber.register("n{index}", value) }

  index = each(1..several.size)
  hidden = each(Wrapper.all).wrap("<{each(Wrapper.all).wrap("<{several[index]}>")}>")
  text = scrubber.scrub("{hidden};{hidden}")
  expect text.count("__SCRUBBED_n{index}__") == 2 and text.count("__SCRUBBED_") == 2
}

test "a value is found right after the byte that ends a stretch" {
  expect scrubbed("a/b", "a%2fb,a%2fb,a%2fb;a%2fb") == "#,#,#;#"
}

// The search with no shortcuts. It decodes the whole text in every way, and looks for one value.
fn plainly_hides(text: [u8], value: Str, times: Int) -> Bool {
  if times <= 0 { return false }
  for encoding in [
    Encoding.percent,
    :form,
    :json(:utf8),
    :base64(0),
    :base64(1),
    :base64(2),
    :base64(3),
    :html(:utf8),
  ] {
    if encoding is :base64(_) and value.size < 3 { continue }
    var start = 0
    while start < text.size {
      decoded = encoding.decode(text[start..])
      if decoded.contains(value) or plainly_hides(decoded, value, times - 1) { return true }
      start = encoding.end_of_piece(text, start)
    }
  }

  false
}

type Which = Int where 0 <= it < several.size
type Step = before(Char) | after(Char) | add(Which) | cut_short | wrap(Wrapper)
type Steps = List<Step> where it.size <= 8

test "the search agrees with a plain one, and a scrub fails just when that still finds one" (
  first: Which,
  steps: Steps,
) {
  var text = copy several[first]
  for step in steps {
    match step {
      :before(char) => text = "{char}{text}"
      :after(char) => text.push_char(char)
      :add(which) => text.add(several[which])
      :cut_short => _ = text.pop()
      :wrap(wrapper) => text = wrapper.wrap(text)
    }
  }

  var scrubber = Scrubber.new()
  for value in several {
    scrubber.register("key", value)
    var search = Search.new()
    search.add(Credential { label: "key", value: value.bytes, is_registered: true })
    is_found = text.contains(value) or not search.find_encoded(text).is_empty()
    expect is_found == (text.contains(value) or plainly_hides(text, value, 3))
  }

  marked = unchecked_scrub(scrubber, text)
  left: List<u8>? = scrubber.scrub_bytes(text) catch _ { none }
  expect left == if several.any(value => plainly_hides(marked, value, 3)) { none } else { marked }
}

test "a marker that completes the base64 of a value is refused" {
  // "AABrITc" ends in "k!7", and a marker's first _ is the digit that adds "?".
  scrubber = scrubber_of([("a", "k!7?"), ("b", "§")])
  expect scrubber.scrub("AABrITc") == "AABrITc"
  expect scrubber.scrub("AABrITc§") fails Leak { label: "a" }
}

// Character references, as HTML and XML write them.
test scrubbed {
  "Tr0ub&dor<3", "<pw>Tr0ub&amp;dor&lt;3</pw>"             => "<pw>#</pw>"
  "Tr0ub&dor<3", "<pw>Tr0ub&amp;amp;dor&amp;lt;3</pw>"     => "<pw>#</pw>"
  "Tr0ub&dor<3", `{"html":"Tr0ub\u0026amp;dor\u0026lt;3"}` => `{"html":"#"}`
  "Tr0ub&dor<3", "&lt;Tr0ub&dor&#60;3&gt;"                 => "&lt;#&gt;"
  "hunter22", "<v>aHVudGVy&#13;\nMjI=</v>"                 => "<v>#</v>"
}

test "references outside a credential stay as they're written" {
  expect scrubbed("k9+Qz/7Lw==", `<input value="k9&#x2B;Qz&#047;7Lw&#X3d;&#61;"> &amp; more`)
    == `<input value="#"> &amp; more`

  text = "Tom &amp; Jerry &#x41; &bogus; &#1114112; &#xD800; &#99999999999999999999999; &#; &"
  expect scrubbed("hunter22", text) == text
}

test "a check finds a value that's escaped for HTML" {
  text = each(
    "<pw>Tr0ub&amp;dor&lt;3</pw>",
    "<pw>Tr0ub&amp;amp;dor&amp;lt;3</pw>",
    `{"html":"Tr0ub\u0026amp;dor\u0026lt;3"}`,
  )

  expect scrubber_of([("password", "Tr0ub&dor<3")]).check(text) fails Leak { label: "password" }
}

test "however each character is written in HTML, just the value is replaced" (
  ending: Text,
  styles: [(Style, Zeros); 8],
) {
  // The value is computed, since a string in this file could be drawn. No & in it begins a
  // reference, since writing that one plain would spell another text.
  value = `&<>"'é😀` + codec.hex([0x9f, 0x3c, 0xe1]) + ending.replace("&", "& ")
  var written = ""
  for at, char in value.char_list() {
    (style, zeros) = styles[at % styles.size]
    written.add(style.write(char, zeros))
  }

  expect scrubbed(value, "&lt;&#x41;{written}&#065;&") == "&lt;&#x41;#&#065;&"
}

// Bytes that are no UTF-8, and the value that they are in Latin-1.
fn latin1_value(start: [u8], ending: [u8]) -> (List<u8>, Text) {
  bytes = concat([start, codec.hex([0x9f, 0x3c]), [0xe4], codec.hex([0xe1, 0x7b]), ending])
  (bytes, Text.from_latin1(bytes))
}

test "any value in Latin-1 is found, raw or encoded, whatever is beside it" (
  before: List<u8>,
  start: List<u8>,
  ending: List<u8>,
  after: List<u8>,
) {
  (bytes, value) = latin1_value(start, ending)
  whole = concat([before, bytes, after])
  digits = codec.base64_url(whole)
  first = before.size * 8 / 6
  end = ((before.size + bytes.size) * 8).ceil_div(6)
  (text, left, right) = each(
    (copy whole, copy before, copy after),
    (
      concat([whole.percent_encode()]),
      concat([before.percent_encode()]),
      concat([after.percent_encode()]),
    ),
    (concat([digits]), concat([digits[..first]]), concat([digits[end..]])),
  )

  // The label is computed, since a marker in this file could be drawn.
  label = codec.hex([0xab, 0xcd])
  result = scrubber_of([(label, value)]).scrub_bytes(text)
  (kept_left, rest) = result.cut_bytes(marker(label))
  kept_right = rest else panic("it wasn't found")

  // An escape that runs across an end of the value can spell it too, and is then replaced with it.
  openers = ascii_set(`\%&`)
  expect kept_left == left or before.find_in(openers) is not none and left.starts_with(kept_left)
  expect kept_right == right or ending.find_in(openers) is not none and right.ends_with(kept_right)
}

test "Latin-1 is found under any three encodings" {
  (bytes, value) = latin1_value([0xa9], [0xff])
  inner = each(codec.base64(concat(["ann:", bytes])), bytes.percent_encode())
  text = each(Wrapper.all).wrap("<{each(Wrapper.all).wrap("<{inner}>")}>")
  expect scrubber_of([("key", value)]).scrub(text).count("__SCRUBBED_key__") == 1
}

test "in a Latin-1 body, any of a value's characters may be escaped" (styles: [Style; 6]) {
  value: Text = "©ä&9ÿß"
  is_json = each(false, true)
  var body: List<u8> = [0xbb]
  for at, char in value.char_list() {
    if styles[at] is :plain | :named {
      body.push(u8(Int(char)))
    } else {
      body.extend(if is_json { `\u` + Int(char).hex(4) } else { styles[at].write(char, 0) })
    }
  }

  body.push(0xab)
  expect scrubber_of([("key", value)]).scrub_bytes(body)
    == concat([[0xbb], "__SCRUBBED_key__", [0xab]])
}

test "Latin-1 bytes aren't read into parts of other characters" {
  // In UTF-8, é ends with the Latin-1 of ©, and 中 begins with that of ä.
  (value, text) = each(("©2024pw", "é2024pw"), ("pw2024ä", "pw2024中"), ("§", "français"))
  escaped = text.char_list().map(char => Style.decimal.write(char, 0)).join("")
  for written in [copy text, text.bytes.percent_encode(), escaped, "{text}%20\\n&amp;"] {
    expect scrubbed(value, written) == written
  }
}

// Latin-1 at its edges.
test scrubbed {
  // The end of a run of base64 is no ÿ.
  "abcÿ", "YWJj YWJj="                      => "YWJj YWJj="
  "abcÿdef", "YWJj ZGVm"                    => "YWJj ZGVm"
  "abcÿdef", "eFlhYmP/ZGVm"                 => "eF#"
  // A value that's too short to look for in longer base64 is still found by itself.
  "é1", "6TE= %e91"                         => "# #"
  // A value with any other character has no Latin-1.
  "päss€1", "p%E4ss%AC1 p%E4ss%801 p%E4ss1" => "p%E4ss%AC1 p%E4ss%801 p%E4ss1"
  "pässĀ1", "p%E4ss%001"                    => "p%E4ss%001"
  // A reference is a character, and not a byte of one.
  "pässword1", "p&#xC3;&#xA4;ssword1"       => "p&#xC3;&#xA4;ssword1"
  // Where the decoding isn't UTF-8, a part of a character counts, and all of that is replaced.
  "©ä2024", "<é%E42024>"                    => "<#>"
  "ä2024Ã", "<%E42024é>"                    => "<#>"
}
