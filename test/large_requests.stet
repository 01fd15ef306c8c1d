// Sends bodies of 16 MiB to a replay that has no reply for them.

import fixtures { DiskFolder, FixtureFolder, Recorder, Replay, Request }
import grants
import ./common/large_bodies { each_body, scrubber_of_ten }

// A quote has 100 bytes, each shown as at most four, and then three dots.
const max_quote_size = 100 * 4 + 3

fn refuse(name: Str, edit replay: Replay, body: [u8]) {
  started = Clock.monotonic()
  _ = replay.reply_to(Request { method: "POST", url: "/", body }) catch e {
    Console.print("{name}: refused in {Clock.monotonic() - started}")
    :not_recorded(_, quoted) = e.problem else panic("{name}: {e}")
    if quoted.size > max_quote_size or not quoted.ends_with("...") or quoted.contains("8f3a") {
      panic("{name}: {e}")
    }

    return
  }

  panic("{name}: it was answered")
}

fn main() {
  with FixtureFolder = DiskFolder.new(grants.writable("tmp/large_requests")) {
    Recorder.new().save("empty.json", scrubber_of_ten())
    var replay = Replay.load("empty.json", scrubber_of_ten())
    each_body((name, body, _) => refuse(name, edit replay, body))
  }
}
