// Bodies of 16 MiB, the most that std's HTTP client accepts by default.

import codec
import fixtures { Scrubber }
import random
import ./saving { noise }

const size = 16 << 20
const token = "tok/8f3a+c41d 07be"

fn filled_with(unit: Str) -> Text { unit.repeat(size / unit.size) }

pub fn scrubber_of_ten() -> Scrubber {
  var scrubber = Scrubber.new()
  scrubber.register("token", token)
  scrubber.register("password", "pässword1")
  scrubber.register("session", "s%3Aab12.Xy%2Fz9")
  for number in 1..8 { scrubber.register("other_{number}", "secret-{number}") }
  scrubber
}

// Calls `visit` with each body's name, the body, and how many times it has the token.
pub fn each_body<E>(visit: fn(Str, [u8], Int) fails E) fails E {
  row = `{"url":"https:\/\/shop.example\/a%20b?k=` + token.bytes.percent_encode() + `","n":12345},`
  visit("JSON", filled_with(row), size / row.size)

  var rng = random.new(1)
  random_bytes = noise(edit rng, size)
  visit("binary", concat([random_bytes, token]), 1)
  visit("base64", codec.base64_wrapped(concat([random_bytes[..size / 4 * 3], token])), 1)
  visit("only the token", filled_with(token), size / token.size)
  visit("only escapes", filled_with(`%2525\\\\+a`) + token, 1)

  line = "<td>Tom &amp; Jerry&#39;s &lt;caf&#xE9;&gt; &amp;amp; tok&#47;8f3a&#x2B;c41d 07be</td>"
  visit("references", filled_with(line), size / line.size)
}
