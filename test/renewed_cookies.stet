// Values that are spread over many exchanges. This records and replays, on the real disk, a
// thousand small exchanges that each renew a cookie.

import codec
import fixtures { DiskFolder, FixtureFolder, Recorder, Replay, Reply, Request, Scrubber, marker }
import grants
import io
import random
import ./common/saving { noise, save_within }

const page_count = 1000

fn url_of(page: Int) -> Text { "https://shop.example/items?page={page}" }

fn reply_of(page: Int, cookie: Str) -> Reply {
  Reply {
    headers: [("content-type", "application/json"), ("set-cookie", "sid={cookie}; Path=/")],
    body: "\{\"page\":{page},\"session\":\"{cookie}\"}".bytes,
  }
}

// Each request sends the cookie that the reply before it set.
fn pages(cookies: [Text]) -> Recorder {
  var recorder = Recorder.new()
  for page, cookie in cookies {
    previous: Str = if page == 0 { "" } else { cookies[page - 1] }
    request = Request {
      url: url_of(page),
      headers: [("accept", "application/json"), ("cookie", "lang=en; sid={previous}")],
    }

    recorder.capture(request, reply_of(page, cookie))
  }

  recorder
}

// Each cookie is `size` random bytes, as `encode` writes them.
fn renew(name: Str, size: Int, encode: fn([u8]) -> Text) {
  var scrubber = Scrubber.new(), rng = random.new(1)
  scrubber.register("password", "correct horse/battery")
  scrubber.register("password", "hunter22")
  scrubber.name_place("session", :cookie("sid"))

  cookies = List.filled_by(page_count, _ => encode(noise(edit rng, size)))
  save_within(name, 5s, cookies, "session", scrubber, pages)

  var replay = Replay.load("saved.json", scrubber)
  for page in 0..page_count {
    if replay.reply_to(Request { url: url_of(page) }) != reply_of(page, marker("session")) {
      panic("{name}: reply {page} wasn't scrubbed")
    }
  }
}

fn main() {
  with FixtureFolder = DiskFolder.new(grants.writable("tmp/renewed_cookies")) {
    renew("hex", 16, bytes => codec.hex(bytes))
    renew("percent escapes", 50, bytes => "s:{codec.base64(bytes)}".bytes.percent_encode())
    renew("long", 160, bytes => codec.base64_url(bytes))
    renew("1 KB with percent escapes", 750, bytes => codec.base64(bytes).bytes.percent_encode())
  }

  io.remove("tmp/renewed_cookies/saved.json")
  io.remove("tmp/renewed_cookies/expected.json")
}
