// Records and replays, on the real disk, a thousand small exchanges that each renew a cookie, and
// a body of 16 MiB that's full of named places.

import codec
import fixtures { DiskFolder, FixtureFolder, Recorder, Replay, Reply, Request, Scrubber, marker }
import grants
import io
import random

const count = 1000

fn renew(name: Str, cookie_of: fn([u8]) -> Text) {
  var scrubber = Scrubber.new(), recorder = Recorder.new(), rng = random.new(1), cookie = ""
  scrubber.register("password", "correct horse/battery")
  scrubber.name_place("session", :cookie("sid"))
  for number in 0..count {
    request = Request {
      url: "https://shop.example/items?page={number}",
      headers: [("accept", "application/json"), ("cookie", "lang=en; sid={cookie}")],
    }

    cookie = cookie_of(List.filled_by(160, _ => u8(rng.below(256))))
    recorder.capture(request, Reply {
      headers: [("content-type", "application/json"), ("set-cookie", "sid={cookie}; Path=/")],
      body: "\{\"page\":{number},\"session\":\"{cookie}\"}".bytes,
    })
  }

  started = Clock.monotonic()
  recorder.save("many.json", scrubber)
  Console.print("{name}: saved in {Clock.monotonic() - started}")

  var replay = Replay.load("many.json", scrubber)
  for number in 0..count {
    reply = replay.reply_to(Request { url: "https://shop.example/items?page={number}" })
    if reply.body != "\{\"page\":{number},\"session\":\"{marker("session")}\"}".bytes
        or reply.headers[1].1 != "sid={marker("session")}; Path=/" {
      panic("{name}: reply {number} wasn't scrubbed")
    }
  }
}

// Each `*` in `row` is at a named place.
fn fill(name: Str, row: Str) {
  rows = (16 << 20) / row.replace("*", "tok-12345678").size
  var scrubber = Scrubber.new(), recorder = Recorder.new()
  scrubber.name_place("token", :json_field("token"))
  scrubber.name_place("token", :parameter("token"))
  body = row.replace("*", "tok-12345678").repeat(rows)
  recorder.capture(Request { url: "/", body: body.bytes }, Reply { status: 201 })

  started = Clock.monotonic()
  recorder.save("many.json", scrubber)
  Console.print("{name}: saved in {Clock.monotonic() - started}")

  var replay = Replay.load("many.json", scrubber)
  reply = replay.reply_to(Request { url: "/", body: row.replace("*", "x").repeat(rows).bytes })
  if reply.status != 201 or io.read("tmp/many/many.json").contains("tok-12345678") {
    panic("{name}: it wasn't scrubbed")
  }
}

fn main() {
  with FixtureFolder = DiskFolder.new(grants.writable("tmp/many")) {
    renew("hex", noise => codec.hex(noise[..16]))
    renew("percent escapes", noise => "s:{codec.base64(noise[..50])}".bytes.percent_encode())
    renew("long", noise => codec.base64_url(noise))
    fill("fields", `{"token":"*","n":12345},`)
    fill("parameters", "token=*&n=12345&")
  }

  io.remove("tmp/many/many.json")
}
