// Records and replays bodies of 16 MiB, the most that std's HTTP client accepts by default, on the
// real disk. It also sends each as a request that has no reply.

import codec
import fixtures { DiskFolder, FixtureFolder, Recorder, Replay, Reply, Request, Scrubber }
import grants
import io
import random

const size = 16 << 20
const token = "tok/8f3a+c41d 07be"

fn noise(count: Int) -> List<u8> {
  var rng = random.new(1)
  List.filled_by(count, _ => u8(rng.below(256)))
}

fn filled_with(unit: Str) -> Text { unit.repeat(size / unit.size) }

fn scrubber_of_ten() -> Scrubber {
  var scrubber = Scrubber.new()
  scrubber.register("token", token)
  scrubber.register("password", "pässword1")
  scrubber.register("session", "s%3Aab12.Xy%2Fz9")
  for number in 1..8 { scrubber.register("other_{number}", "secret-{number}") }
  scrubber
}

fn round_trip(name: Str, body: [u8], markers: Int) {
  started = Clock.monotonic()
  var recorder = Recorder.new()
  recorder.capture(Request { url: "/" }, Reply { body })
  recorder.save("large.json", scrubber_of_ten())
  Console.print("{name}: saved in {Clock.monotonic() - started}")

  var replay = Replay.load("large.json", scrubber_of_ten())
  found = replay.reply_to(Request { url: "/" }).body.utf8_lossy().count(fixtures.marker("token"))
  if found != markers {
    panic("{name}: expected {markers} markers, and found {found}")
  }

  refuse(name, edit replay, body)
}

fn refuse(name: Str, edit replay: Replay, body: [u8]) {
  started = Clock.monotonic()
  _ = replay.reply_to(Request { method: "POST", url: "/", body }) catch e {
    Console.print("{name}: refused in {Clock.monotonic() - started}")
    :not_recorded(_, quoted) = e.problem else panic("{name}: {e}")
    if quoted.size > 403 or not quoted.ends_with("...") or quoted.contains("8f3a") {
      panic("{name}: {e}")
    }

    return
  }

  panic("{name}: it was answered")
}

fn main() {
  with FixtureFolder = DiskFolder.new(grants.writable("tmp/large")) {
    row = `{"url":"https:\/\/shop.example\/a%20b?k=`
      + token.bytes.percent_encode()
      + `","n":12345},`
    round_trip("JSON", filled_with(row), size / row.size)
    round_trip("binary", concat([noise(size), token]), 1)
    round_trip("base64", codec.base64_wrapped(concat([noise(size / 4 * 3), token])), 1)
    round_trip("only the token", filled_with(token), size / token.size)
    round_trip("only escapes", filled_with(`%2525\\\\+a`) + token, 1)

    line = "<td>Tom &amp; Jerry&#39;s &lt;caf&#xE9;&gt; &amp;amp; tok&#47;8f3a&#x2B;c41d 07be</td>"
    round_trip("references", filled_with(line), size / line.size)
  }

  io.remove("tmp/large/large.json")
}
