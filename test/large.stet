// Records and replays bodies of 16 MiB on the real disk.

import fixtures { DiskFolder, FixtureFolder, Recorder, Replay, Reply, Request }
import grants
import io
import ./common/large_bodies { each_body, scrubber_of_ten }
import ./common/saving { timed_save }

fn round_trip(name: Str, body: [u8], markers: Int) {
  var recorder = Recorder.new()
  recorder.capture(Request { url: "/" }, Reply { body })
  _ = timed_save(name, recorder, scrubber_of_ten())

  var replay = Replay.load("saved.json", scrubber_of_ten())
  found = replay.reply_to(Request { url: "/" }).body.utf8_lossy().count(fixtures.marker("token"))
  if found != markers {
    panic("{name}: expected {markers} markers, and found {found}")
  }
}

fn main() {
  with FixtureFolder = DiskFolder.new(grants.writable("tmp/large")) {
    each_body((name, body, markers) => round_trip(name, body, markers))
  }

  io.remove("tmp/large/saved.json")
}
