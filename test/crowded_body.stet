// Values that are all in one large body, saved on the real disk: 50,000 different tokens, tokens of
// 1 MiB that are all one letter, and one token at so many places that they fill 16 MiB.

import codec
import fixtures { DiskFolder, FixtureFolder, Recorder, Replay, Reply, Request, Scrubber }
import grants
import io
import random
import ./common/saving { noise, save_within, saved_file, timed_save }

fn devices(tokens: [Text]) -> Recorder {
  rows = List.filled_by(tokens.size, at => {
    "\{\"id\": {at + 1}, \"name\": \"device {at + 1}\", \"token\": \"{tokens[at]}\"}"
  })

  var recorder = Recorder.new()
  recorder.capture(Request { url: "/devices" }, Reply { body: "[{rows.join(", ")}]".bytes })
  recorder.capture(Request { url: "/devices/{tokens[tokens.size - 1]}" }, Reply {})
  recorder
}

fn list_devices(name: Str, tokens: [Text]) {
  var scrubber = Scrubber.new()
  scrubber.name_place("token", :json_field("token"))
  save_within(name, 10s, tokens, "token", scrubber, devices)
}

// Each `*` in `row` is at a named place.
fn fill(name: Str, row: Str) {
  rows = (16 << 20) / row.replace("*", "tok-12345678").size
  var scrubber = Scrubber.new(), recorder = Recorder.new()
  scrubber.name_place("token", :json_field("token"))
  scrubber.name_place("token", :parameter("token"))
  body = row.replace("*", "tok-12345678").repeat(rows)
  recorder.capture(Request { url: "/", body: body.bytes }, Reply { status: 201 })
  _ = timed_save(name, recorder, scrubber)

  var replay = Replay.load("saved.json", scrubber)
  reply = replay.reply_to(Request { url: "/", body: row.replace("*", "x").repeat(rows).bytes })
  if reply.status != 201 or saved_file().contains("tok-12345678") {
    panic("{name}: it wasn't scrubbed")
  }
}

fn main() {
  var rng = random.new(1)
  with FixtureFolder = DiskFolder.new(grants.writable("tmp/crowded_body")) {
    list_devices("50,000 tokens", List.filled_by(50_000, _ => codec.hex(noise(edit rng, 16))))
    list_devices("tokens of 1 MiB", List.filled(3, "a".repeat(1 << 20)))
    fill("fields", `{"token":"*","n":12345},`)
    fill("parameters", "token=*&n=12345&")
  }

  io.remove("tmp/crowded_body/saved.json")
  io.remove("tmp/crowded_body/expected.json")
}
