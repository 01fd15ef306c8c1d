// What the tests of several modules share. Saving and replaying use the caller's fixture folder.

import codec
import ./exchanges { Exchange, Headers, Reply, Request }
import ./fixture_file
import ./fixtures { FileName, FixtureFolder, Recorder, Replay }
import ./places { Place }
import ./scrubber { Scrubber }

pub fn scrubber_of(credentials: [(Str, Str)]) -> Scrubber {
  var scrubber = Scrubber.new()
  for (label, value) in credentials { scrubber.register(label, value) }
  scrubber
}

pub fn with_places(places: [(Str, Place)], credentials: [(Str, Str)] = []) -> Scrubber {
  var scrubber = scrubber_of(credentials)
  for (label, place) in places { scrubber.name_place(label, place) }
  scrubber
}

// Runs the test once for each order of registration.
pub fn in_either_order(a: (Str, Str), b: (Str, Str)) -> Scrubber {
  if each(true, false) { scrubber_of([a, b]) } else { scrubber_of([b, a]) }
}

// The forms of SPEC.md, made without the package's help.
pub fn forms_of(value: Str) -> List<Text> {
  padded = codec.base64(value)
  url_safe = padded.replace("+", "-").replace("/", "_")
  var percent = ""
  for byte in value.bytes {
    is_kept = byte.is_letter() or byte.is_digit() or "-._~".has(byte)
    percent.add(if is_kept { "{Char(byte)}" } else { "%{codec.hex([byte]).upper_ascii()}" })
  }

  [copy value, padded, padded.replace("=", ""), url_safe, url_safe.replace("=", ""), percent]
}

pub const sign_in_places: [(Str, Place)] = [
  ("state", :parameter("state")),
  ("otp", :json_field("otp")),
  ("auth", :header("authorization")),
]

pub const form_type: Headers = [("content-type", "application/x-www-form-urlencoded")]

pub fn get(url: Str, headers: Headers = []) -> Request { Request { url, headers } }

pub fn post(body: [u8], headers: Headers = []) -> Request {
  Request { method: "POST", url: "/", headers, body }
}

// An exchange in which only the request matters.
pub fn sent(url: Str, headers: Headers = [], body: [u8] = []) -> Exchange {
  Exchange { request: Request { url, headers, body }, reply: Reply {} }
}

// An exchange in which only the reply matters.
pub fn received(headers: Headers, body: [u8] = []) -> Exchange {
  Exchange { request: get("/"), reply: Reply { headers, body } }
}

pub fn answered(request: Request, body: [u8], status: u16 = 200) -> Exchange {
  Exchange { request, reply: Reply { status, body } }
}

// Gives these requests the replies 0, 1 and so on.
pub fn numbered(requests: [Request]) -> List<Exchange> {
  List.filled_by(requests.size, at => answered(requests[at], "{at}"))
}

pub fn save(exchanges: [Exchange], scrubber: Scrubber, file: Str = "a.json") {
  var recorder = Recorder.new()
  for exchange in exchanges { recorder.capture(exchange.request, exchange.reply) }
  recorder.save(file, scrubber)
}

// Returns what a reader gets back from a fixture.
pub fn read_back(file: FileName = "a.json") -> List<Exchange> {
  :found(contents) = FixtureFolder.load(file) else panic("it wasn't saved")
  fixture_file.decode(contents)
}

pub fn saved(exchanges: [Exchange], scrubber: Scrubber) -> List<Exchange> {
  save(exchanges, scrubber)
  read_back()
}

// Saves a.json with the real credentials, and loads it with the stand-ins. Both name the places.
pub fn replay_of(
  exchanges: [Exchange],
  real: [(Str, Str)] = [],
  stand_ins: [(Str, Str)] = [],
  places: [(Str, Place)] = [],
) -> Replay {
  save(exchanges, with_places(places, real))
  Replay.load("a.json", with_places(places, stand_ins))
}

// Returns the body of a request's reply.
pub fn answer(edit replay: Replay, request: Request) -> Text {
  replay.reply_to(request).body.utf8_lossy()
}

// The error for a request that has no reply: what it quotes, and its whole message.
pub data Refusal { line: Text, body: Text, message: Text }

pub fn refusal(edit replay: Replay, request: Request) -> Refusal {
  _ = replay.reply_to(request) catch e {
    :not_recorded(line, body) = e.problem else panic("it failed for another reason: {e}")
    expect body.is_empty() or "{e}".ends_with(" with the body: {body}")
    return Refusal { line, body, message: "{e}" }
  }

  panic("it was answered")
}
