import codec
import json

fn decoded(encoding: Encoding, text: Str) -> Text { encoding.decode(text).utf8_lossy() }

test decoded {
  :percent, "a%2fb%2F+%C3%a9"                   => "a/b/+é"
  :percent, "%%41 %4 %zz %"                     => "%A %4 %zz %"
  :form, "a+b%2B"                               => "a b+"
  :json(:utf8), `\"\\n\/\n\u00e9\uD83D\ude00`   => "\"\\n/\né😀"
  :json(:utf8), `\x \u12 \ud83d \ude00\ud83d \` => `\x \u12 \ud83d \ude00\ud83d \`
}

test decoded {
  :html(:utf8), "&amp;&lt;&gt;&quot;&apos;&amp;lt;" => `&<>"'&lt;`
  :html(:utf8), "&#65;&#x4a;&#X4A;&&#000228;"       => "AJJ&ä"
  :html(:utf8), "&#0;&#xD7FF;&#xE000;&#1114111;"    => "\u{0}\u{d7ff}\u{e000}\u{10ffff}"
}

test "among Latin-1, an escape is written in Latin-1 if it can be" {
  expect Encoding.html(:latin1).decode("&#228;&#255;&#256;") == concat([[0xe4, 0xff], "Ā"])
  expect Encoding.json(:latin1).decode(`\u00e4\u00ff\u0100`) == concat([[0xe4, 0xff], "Ā"])
}

test "anything else after an & is plain text" {
  text = each(
    "& &; &amp &AMP; &auml; &#; &#x; &#65 &#4a; &#xg; &#+65; &# 65;",
    "&#xD800; &#xDFFF; &#1114112; &#4294967361; &#18446744073709551681;",
    "&",
    "&#",
    "&#x",
    "&#x41",
  )

  expect decoded(:html(:utf8), text) == text
  expect not has_reference(text)
}

test "each of JSON's short escapes, and the ends of the surrogates' ranges" {
  expect decoded(:json(:utf8), `\"\\\/\b\f\n\r\t`) == "\"\\/\u{8}\u{c}\n\r\t"
  expect decoded(:json(:utf8), `\ud800\udc00\udbff\udfff`) == "\u{10000}\u{10ffff}"
}

test "what an encoder writes is decoded" (text: Text) {
  expect decoded(:percent, text.bytes.percent_encode()) == text
  expect decoded(:form, text.bytes.percent_encode(space_is_plus: true)) == text
  expect decoded(:json(:utf8), json.quote(text)) == "\"{text}\""
}

test "base64 is decoded wherever it begins in a run" (bytes: List<u8>) {
  skip = each(0..4)
  text = each(codec.base64(bytes), codec.base64_url(bytes), codec.base64_wrapped(bytes, 4))
  decoding = Encoding.base64(skip).decode("x".repeat(skip) + text)
  expect decoding == bytes
}

test "each run of base64 is a piece by itself" {
  text = "YW\r\n Jj ZGU=, Zg"
  expect [0, 8, 14].map(start => Encoding.base64(0).end_of_piece(text, start)) == [8, 14, 16]
  expect decoded(:base64(0), text) == "abc"
  expect Encoding.percent.end_of_piece(text, 0) == text.size
}
