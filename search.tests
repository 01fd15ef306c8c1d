import codec
import json
import ./scrubber { scrubber_of }

fn scrubbed(value: Str, text: Str) -> Text {
  scrubber_of([("key", value)]).scrub(text).replace("__SCRUBBED_key__", "#")
}

// Percent-encoding, as different encoders write it.
test scrubbed {
  "a/b c+d", "?q=a%2fb%20c%2bd&r=%20"   => "?q=#&r=%20"
  "a/b c+d", "/a/b%20c+d/"              => "/#/"
  "a/b c+d", "q=x+a%2Fb+c%2Bd+y"        => "q=x+#+y"
  "a/b c+d", "%61%2F%62%20%63%2B%64"    => "#"
  "a/b c+d", "next=a%252Fb%2520c%252Bd" => "next=#"
  "100%25", "100%2525 100%25"           => "# #"
  "ab cd", "%ab%20cd"                   => "%#"
  "a/b c+d", "a%2Fb%20c%20d"            => "a%2Fb%20c%20d"
}

// JSON's escapes.
test scrubbed {
  `a/"b"&\`, `{"k":"a\/\"b\"\u0026\\","n":"\n"}` => `{"k":"#","n":"\n"}`
  "é😀", `"\u00e9\ud83d\ude00"`                  => `"#"`
  "a/b c", `"https:\/\/x.test\/?k=a\/b%20c"`     => `"https:\/\/x.test\/?k=#"`
}

// Base64 of something longer. A digit that has any of the value's bits is replaced.
test scrubbed {
  "hunter22", "Basic YW46aHVudGVyMjI="      => "Basic YW46#"
  "hunter22", "Basic YW5uOmh1bnRlcjIy"      => "Basic YW5uO#"
  "hunter22", "Basic YW5uYTpodW50ZXIyMg=="  => "Basic YW5uYT#"
  "hunter22", "/keys/aHVudGVyMjI6eHl6/next" => "/keys/#6eHl6/next"
  "hunter22", "aHVudGVy\r\nMjI=\r\n"        => "#\r\n"
  "hunter22", "k=aHVudGVyMjI%3D&"           => "k=#&"
  "hunter22", "Basic YW46aHVudGVyMjM="      => "Basic YW46aHVudGVyMjM="
  "hunter22", "aHVudGVy MjI="               => "aHVudGVy MjI="
}

test "a value of a byte or two isn't read into ordinary words" {
  // As base64, "hAll" holds the byte "e", and "word" holds the two bytes of U+008A.
  expect scrubbed("e", "a hAll") == "a hAll"
  expect scrubbed("\u{8a}", "a word") == "a word"
  expect scrubbed("\u{8a}", "a woo=") == "a #"
}

type Wrapper = base64 | base64_url | base64_lines | percent | form | json

fn Wrapper.wrap(self, text: Str) -> Text {
  match self {
    :base64 => codec.base64(text)
    :base64_url => codec.base64_url(text)
    :base64_lines => codec.base64_wrapped(text, 8)
    :percent => text.bytes.percent_encode()
    :form => text.bytes.percent_encode(space_is_plus: true)
    :json => json.quote(text)
  }
}

test "a value is found under any three encodings, with text beside it in each" {
  value: Text = "p?~ \"é\\n%41+/>\n"
  padding = each("", "a", ":b")
  var text = value, other = "p?~ \"é\\n%41+/<\n"
  for wrapper in [each(Wrapper.all), each(Wrapper.all), each(Wrapper.all)] {
    text = wrapper.wrap("{padding}{text}{padding}")
    other = wrapper.wrap("{padding}{other}{padding}")
    expect scrubbed(value, text).count("#") == 1
    expect scrubbed(value, other) == other
  }
}
