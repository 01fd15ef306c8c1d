// Saves a thousand long cookies, 50,000 tokens in one reply, and a token of 1 MiB that's all one
// letter, each within its time.

import codec
import fixtures { DiskFolder, FixtureFolder, Headers, Recorder, Reply, Request, Scrubber, marker }
import grants
import io
import random

fn noise(edit rng: random.Rng, count: Int) -> List<u8> {
  List.filled_by(count, _ => u8(rng.below(256)))
}

// `record` is given the values, and then a marker for each, which has to make the very same file.
fn save_within(
  limit: Duration,
  values: [Text],
  label: Str,
  scrubber: Scrubber,
  record: fn([Text]) -> Recorder,
) {
  recorder = record(values)
  started = Clock.monotonic()
  recorder.save("saved.json", scrubber)
  taken = Clock.monotonic() - started
  Console.print("{values.size} of {label}: saved in {taken}")
  if taken >= limit { panic("{label}: it took over {limit}") }

  record(values.map(_ => marker(label))).save("expected.json", Scrubber.new())
  if io.read("tmp/many_values/saved.json") != io.read("tmp/many_values/expected.json") {
    panic("{label}: the fixture isn't as it should be")
  }
}

fn devices(tokens: [Text]) -> Recorder {
  rows = List.filled_by(tokens.size, at => {
    "\{\"id\": {at + 1}, \"name\": \"device {at + 1}\", \"token\": \"{tokens[at]}\"}"
  })

  var recorder = Recorder.new()
  recorder.capture(Request { url: "/devices" }, Reply { body: "[{rows.join(", ")}]".bytes })
  recorder.capture(Request { url: "/devices/{tokens[tokens.size - 1]}" }, Reply {})
  recorder
}

fn pages(cookies: [Text]) -> Recorder {
  var recorder = Recorder.new(), sent = Headers()
  for page, cookie in cookies {
    recorder.capture(
      Request { url: "/items?page={page}", headers: sent },
      Reply { headers: [("set-cookie", "sid={cookie}; Path=/")], body: "\{\"page\":{page}}".bytes },
    )

    sent = [("cookie", "sid={cookie}")]
  }

  recorder
}

fn main() {
  var rng = random.new(1), with_field = Scrubber.new(), with_cookie = Scrubber.new()
  with_field.name_place("token", :json_field("token"))
  with_cookie.name_place("session", :cookie("sid"))
  with_cookie.register("password", "hunter22")

  cookies = List.filled_by(1000, _ => codec.base64(noise(edit rng, 750)).bytes.percent_encode())
  tokens = List.filled_by(50_000, _ => codec.hex(noise(edit rng, 16)))
  with FixtureFolder = DiskFolder.new(grants.writable("tmp/many_values")) {
    save_within(5s, cookies, "session", with_cookie, pages)
    save_within(10s, tokens, "token", with_field, devices)
    save_within(10s, List.filled(3, "a".repeat(1 << 20)), "token", with_field, devices)
  }

  io.remove("tmp/many_values/saved.json")
  io.remove("tmp/many_values/expected.json")
}
