// Loading a fixture, and matching requests. replay_places.tests has those with named places, and
// quotes.tests has what an error shows.

import codec
import ./helpers {
  answer, answered, get, post, read_back, refusal, replay_of, save, saved, scrubber_of,
}

with FixtureFolder = FakeFolder {}

const real_key: [(Str, Str)] = [("key", "real/key+1")]
const stand_in_key: [(Str, Str)] = [("key", "a stand-in")]

test "a fixture that can't be loaded says why" {
  FixtureFolder.files["cut.json"] = copy `{"exchanges":[`.bytes
  expect Replay.load("cut.json", Scrubber.new()) fails FixtureError { problem: :damaged(_), .. }
  expect Replay.load("a.json", Scrubber.new()) fails FixtureError { problem: :folder(:missing), .. }
  expect Replay.load("../a.json", Scrubber.new()) fails FixtureError { problem: :bad_name, .. }
  FixtureFolder.load.answer_next(:timed_out)
  expect Replay.load("cut.json", Scrubber.new()) fails FixtureError { problem: :no_answer, .. }
}

type Call = plain | other_method | other_url | other_body

fn Call.request(self) -> Request {
  match self {
    :plain => Request { url: "/a" }
    :other_method => Request { method: "PUT", url: "/a" }
    :other_url => Request { url: "/b" }
    :other_body => Request { url: "/a", body: [0xff] }
  }
}

test "each reply is used once, in order" (recorded: List<(Call, u16)>, calls: List<Call>) {
  captured = recorded.map(((call, status)) => answered(call.request(), "", status))
  var replay = replay_of(captured, real_key, stand_in_key)
  var model = copy recorded
  for call in calls {
    if model.find_where(entry => entry.0 == call) is some(at) {
      expect replay.reply_to(call.request()).status == model.remove(at).1
    } else {
      expect replay.reply_to(call.request()) fails FixtureError { problem: :not_recorded(_, _), .. }
    }
  }
}

// Stand-ins.

test "a request with a stand-in gets the reply that the real credential got" {
  real = Request { url: "/?k=real%2Fkey%2B1", headers: [("date", "1")], body: "real/key+1".bytes }
  var replay = replay_of([answered(real, "hello real/key+1", 201)], real_key, stand_in_key)
  request = Request { url: "/?k=a%20stand-in", headers: [("date", "2")], body: "a stand-in".bytes }
  expect replay.reply_to(request) == Reply { status: 201, body: "hello __SCRUBBED_key__".bytes }
}

test "a stand-in in the method is matched too" {
  real = Request { method: "real/key+1", url: "/" }
  var replay = replay_of([answered(real, "", 204)], real_key, stand_in_key)
  expect replay.reply_to(Request { method: "a stand-in", url: "/" }).status == 204
}

test "a marker from a reply can be sent back" {
  var replay = replay_of([answered(get("/real%2Fkey%2B1"), "", 204)], real_key, stand_in_key)
  expect replay.reply_to(Request { url: "/{marker("key").bytes.percent_encode()}" }).status == 204
}

test "a stand-in may also be an ordinary part of a request" {
  captured = [
    answered(get("/test/items?key=tok-123"), "", 201),
    answered(Request { url: "/test/items", body: "GET a test".bytes }, "", 202),
  ]

  stand_in = each("test", "GET", "/", "t")
  var replay = replay_of(captured, [("key", "tok-123")], [("key", stand_in)])
  expect replay.reply_to(Request { url: "/test/items", body: "GET a test".bytes }).status == 202
  expect replay.reply_to(Request { url: "/test/items?key=other" }) fails FixtureError {
    problem: :not_recorded(_, _),
    ..,
  }

  expect replay.reply_to(Request { url: "/test/items?key={stand_in}" }).status == 201
}

test "a stand-in that a marker spells is refused, and the other requests are still answered" {
  captured = [answered(get("/?k=tok-123"), "", 201), answered(get("/"), "a token", 202)]
  var replay = replay_of(captured, [("api_token", "tok-123")], [("api_token", "token")])
  expect replay.reply_to(Request { url: "/" }) == Reply { status: 202, body: "a token".bytes }
  expect replay.reply_to(Request { url: "/?k=token" }) fails FixtureError {
    problem: :leak("api_token"),
    ..,
  }
}

// Stand-ins that are encoded.

test "a stand-in of the same size is matched inside longer base64" {
  real = Request { url: "/", body: codec.base64("ann:real/key+1:more").into_bytes() }
  var replay = replay_of([answered(real, "", 201)], real_key, stand_in_key)
  request = Request { url: "/", body: codec.base64("ann:a stand-in:more").into_bytes() }
  expect replay.reply_to(request).status == 201
}

test "inside longer base64, a stand-in needs the size of the value as it's escaped there" {
  captured = [answered(post(codec.base64("key=tok%2F8f3a%2Bc41d&x=1")), "ok")]
  expect saved(captured, scrubber_of([("key", "tok/8f3a+c41d")]))
    == [answered(post("a2V5P__SCRUBBED_key__Jng9MQ=="), "ok")]

  // The value has 13 bytes, and 17 once it's escaped.
  var replay = Replay.load("a.json", scrubber_of([("key", "stand-in-12345678")]))
  expect answer(edit replay, post(codec.base64("key=stand-in-12345678&x=1"))) == "ok"
  replay = Replay.load("a.json", scrubber_of([("key", "stand-in-1234")]))
  expect refusal(edit replay, post(codec.base64("key=stand-in-1234&x=1"))).line == "POST /"
}

test "a password that's escaped for XML isn't saved, and its stand-in is matched" {
  real = Request { method: "POST", url: "/login", body: "<pw>Tr0ub&amp;dor&lt;3</pw>".bytes }
  save([answered(real, "ok")], scrubber_of([("password", "Tr0ub&dor<3")]))
  expect not FixtureFolder.files["a.json"].contains("Tr0ub")

  var replay = Replay.load("a.json", scrubber_of([("password", "stand&in")]))
  expect replay.reply_to(Request { ..real, body: "<pw>stand&amp;in</pw>".bytes }).body == "ok".bytes
  expect replay.reply_to(Request { url: "/?pw=stand&#38;in" }) fails FixtureError {
    problem: :not_recorded("GET /?pw=__SCRUBBED_password__", ""),
    ..,
  }
}

test "a cookie that's echoed decoded isn't saved, and its stand-in is matched" {
  save([answered(get("/s:ab12.Xy/z9"), "s:ab12.Xy/z9")], scrubber_of([
    ("session", "s%3Aab12.Xy%2Fz9"),
  ]))
  expect not FixtureFolder.files["a.json"].contains("ab12")

  var replay = Replay.load("a.json", scrubber_of([("session", "s%3Astand-in")]))
  expect replay.reply_to(Request { url: "/s:stand-in" }).body == "__SCRUBBED_session__".bytes
  expect replay.reply_to(Request { url: "/s:stand-in" }) fails FixtureError {
    problem: :not_recorded("GET /__SCRUBBED_session__", ""),
    ..,
  }
}

test "a password in Latin-1 isn't saved, and its stand-in is matched" {
  body = concat([[0xbb], "p", [0xe4], "ssword1", [0xab]])
  save([answered(get("/?pw=p%E4ssword1"), body)], scrubber_of([("password", "pässword1")]))
  expect not FixtureFolder.files["a.json"].contains("ssword1")

  var replay = Replay.load("a.json", scrubber_of([("password", "ständ-in")]))
  request = Request { url: "/?pw=st%E4nd-in" }
  expect replay.reply_to(request).body == concat([[0xbb], "__SCRUBBED_password__", [0xab]])
  expect replay.reply_to(request) fails FixtureError {
    problem: :not_recorded("GET /?pw=__SCRUBBED_password__", ""),
    ..,
  }
}

test "a password that ends in a backslash leaves JSON whole, and its stand-in is matched" {
  vars = `{"vars":"{\"pw\":\"*\",\"n\":1}"}`
  real = post(vars.replace("*", `hunter22\\\\`))
  save([answered(real, `{"error":"bad password \"hunter22\\\""}`)], scrubber_of([
    ("pw", `hunter22\`),
  ]))
  expect read_back()[0].request == post(vars.replace("*", marker("pw")))

  var replay = Replay.load("a.json", scrubber_of([("pw", "stand-in")]))
  expect answer(edit replay, post(vars.replace("*", "stand-in")))
    == `{"error":"bad password \"__SCRUBBED_pw__\""}`
}
