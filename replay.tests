import codec
import gzip
import ./scrubber { forms_of, scrubber_of, with_places }

with FixtureFolder = FakeFolder {}

fn replay_of(exchanges: [(Request, Reply)]) -> Replay {
  var recorder = Recorder.new()
  for (request, reply) in exchanges { recorder.capture(request, reply) }
  recorder.save("a.json", scrubber_of([("key", "real/key+1")]))
  Replay.load("a.json", scrubber_of([("key", "a stand-in")]))
}

test "a request with a stand-in gets the reply that the real credential got" {
  real = Request { url: "/?k=real%2Fkey%2B1", headers: [("date", "1")], body: "real/key+1".bytes }
  var replay = replay_of([(real, Reply { status: 201, body: "hello real/key+1".bytes })])
  request = Request { url: "/?k=a%20stand-in", headers: [("date", "2")], body: "a stand-in".bytes }
  expect replay.reply_to(request) == Reply { status: 201, body: "hello __SCRUBBED_key__".bytes }
}

test "a stand-in may also be an ordinary part of a request" {
  var recorder = Recorder.new()
  recorder.capture(Request { url: "/test/items?key=tok-123" }, Reply { status: 201 })
  recorder.capture(Request { url: "/test/items", body: "GET a test".bytes }, Reply { status: 202 })
  recorder.save("a.json", scrubber_of([("key", "tok-123")]))

  stand_in = each("test", "GET", "/", "t")
  var replay = Replay.load("a.json", scrubber_of([("key", stand_in)]))
  expect replay.reply_to(Request { url: "/test/items", body: "GET a test".bytes }).status == 202
  expect replay.reply_to(Request { url: "/test/items?key=other" }) fails FixtureError {
    problem: :not_recorded(_, _),
    ..,
  }

  expect replay.reply_to(Request { url: "/test/items?key={stand_in}" }).status == 201
}

test "a stand-in that a marker spells is refused, and the other requests are still answered" {
  var recorder = Recorder.new()
  recorder.capture(Request { url: "/?k=tok-123" }, Reply { status: 201 })
  recorder.capture(Request { url: "/" }, Reply { status: 202, body: "a token".bytes })
  recorder.save("a.json", scrubber_of([("api_token", "tok-123")]))

  var replay = Replay.load("a.json", scrubber_of([("api_token", "token")]))
  expect replay.reply_to(Request { url: "/" }) == Reply { status: 202, body: "a token".bytes }
  expect replay.reply_to(Request { url: "/?k=token" }) fails FixtureError {
    problem: :leak("api_token"),
    ..,
  }
}

test "a stand-in of the same size is matched inside longer base64" {
  real = Request { url: "/", body: codec.base64("ann:real/key+1:more").into_bytes() }
  var replay = replay_of([(real, Reply { status: 201 })])
  request = Request { url: "/", body: codec.base64("ann:a stand-in:more").into_bytes() }
  expect replay.reply_to(request).status == 201
}

test "a stand-in in the method is matched too" {
  var replay = replay_of([(Request { method: "real/key+1", url: "/" }, Reply { status: 204 })])
  expect replay.reply_to(Request { method: "a stand-in", url: "/" }).status == 204
}

test "a marker from a reply can be sent back" {
  var replay = replay_of([(Request { url: "/real%2Fkey%2B1" }, Reply { status: 204 })])
  expect replay.reply_to(Request { url: "/{marker("key").bytes.percent_encode()}" }).status == 204
}

type Call = plain | other_method | other_url | other_body

fn Call.request(self) -> Request {
  match self {
    :plain => Request { url: "/a" }
    :other_method => Request { method: "PUT", url: "/a" }
    :other_url => Request { url: "/b" }
    :other_body => Request { url: "/a", body: [0xff] }
  }
}

test "each reply is used once, in order" (recorded: List<(Call, u16)>, calls: List<Call>) {
  var replay = replay_of(recorded.map(((call, status)) => (call.request(), Reply { status })))
  var model = copy recorded
  for call in calls {
    if model.find_where(entry => entry.0 == call) is some(at) {
      expect replay.reply_to(call.request()).status == model.remove(at).1
    } else {
      expect replay.reply_to(call.request()) fails FixtureError { problem: :not_recorded(_, _), .. }
    }
  }
}

test "a request that can't be answered isn't quoted with its credential" {
  var replay = replay_of([])
  expect replay.reply_to(Request { url: "/?k=a+stand-in" }) fails FixtureError {
    file: "a.json",
    problem: :not_recorded("GET /?k=__SCRUBBED_key__", ""),
  }

  replay = Replay.load("a.json", scrubber_of([("key", "SCRUBBED")]))
  expect replay.reply_to(Request { url: "/SCRUBBED" }) fails FixtureError {
    problem: :leak("key"),
    ..,
  }
}

test "a fixture that can't be loaded says why" {
  FixtureFolder.files["cut.json"] = copy `{"exchanges":[`.bytes
  expect Replay.load("cut.json", Scrubber.new()) fails FixtureError { problem: :damaged(_), .. }
  expect Replay.load("a.json", Scrubber.new()) fails FixtureError { problem: :folder(:missing), .. }
  expect Replay.load("../a.json", Scrubber.new()) fails FixtureError { problem: :bad_name, .. }
  FixtureFolder.load.answer_next(:timed_out)
  expect Replay.load("cut.json", Scrubber.new()) fails FixtureError { problem: :no_answer, .. }
}

test "a damaged fixture's error doesn't quote a credential" {
  // The reader's message names the field that's wrong, and here that name is a credential.
  FixtureFolder.files["a.json"] = copy `{"exchanges":1}`.bytes
  expect Replay.load("a.json", scrubber_of([("key", "exchanges")])) fails FixtureError {
    file: "a.json",
    problem: :damaged(`"__SCRUBBED_key__": must be a list`),
  }
}

test "a fixture that can't be loaded isn't named with its credential" {
  expect Replay.load("tok-123", scrubber_of([("key", "tok-123")])) fails FixtureError {
    file: "__SCRUBBED_key__",
    problem: :folder(:missing),
  }
}

test "a password that's escaped for XML isn't saved, and its stand-in is matched" {
  var recorder = Recorder.new()
  real = Request { method: "POST", url: "/login", body: "<pw>Tr0ub&amp;dor&lt;3</pw>".bytes }
  recorder.capture(real, Reply { body: "ok".bytes })
  recorder.save("a.json", scrubber_of([("password", "Tr0ub&dor<3")]))
  expect not FixtureFolder.files["a.json"].contains("Tr0ub")

  var replay = Replay.load("a.json", scrubber_of([("password", "stand&in")]))
  expect replay.reply_to(Request { ..real, body: "<pw>stand&amp;in</pw>".bytes }).body == "ok".bytes
  expect replay.reply_to(Request { url: "/?pw=stand&#38;in" }) fails FixtureError {
    problem: :not_recorded("GET /?pw=__SCRUBBED_password__", ""),
    ..,
  }
}

test "a cookie that's echoed decoded isn't saved, and its stand-in is matched" {
  var recorder = Recorder.new()
  recorder.capture(Request { url: "/s:ab12.Xy/z9" }, Reply { body: "s:ab12.Xy/z9".bytes })
  recorder.save("a.json", scrubber_of([("session", "s%3Aab12.Xy%2Fz9")]))
  expect not FixtureFolder.files["a.json"].contains("ab12")

  var replay = Replay.load("a.json", scrubber_of([("session", "s%3Astand-in")]))
  expect replay.reply_to(Request { url: "/s:stand-in" }).body == "__SCRUBBED_session__".bytes
  expect replay.reply_to(Request { url: "/s:stand-in" }) fails FixtureError {
    problem: :not_recorded("GET /__SCRUBBED_session__", ""),
    ..,
  }
}

test "a password in Latin-1 isn't saved, and its stand-in is matched" {
  var recorder = Recorder.new()
  reply = Reply { body: concat([[0xbb], "p", [0xe4], "ssword1", [0xab]]) }
  recorder.capture(Request { url: "/?pw=p%E4ssword1" }, reply)
  recorder.save("a.json", scrubber_of([("password", "pässword1")]))
  expect not FixtureFolder.files["a.json"].contains("ssword1")

  var replay = Replay.load("a.json", scrubber_of([("password", "ständ-in")]))
  request = Request { url: "/?pw=st%E4nd-in" }
  expect replay.reply_to(request).body == concat([[0xbb], "__SCRUBBED_password__", [0xab]])
  expect replay.reply_to(request) fails FixtureError {
    problem: :not_recorded("GET /?pw=__SCRUBBED_password__", ""),
    ..,
  }
}

test "a password that ends in a backslash leaves JSON whole, and its stand-in is matched" {
  vars = `{"vars":"{\"pw\":\"*\",\"n\":1}"}`
  var recorder = Recorder.new()
  recorder.capture(post(vars.replace("*", `hunter22\\\\`)), Reply {
    body: `{"error":"bad password \"hunter22\\\""}`.bytes,
  })

  recorder.save("a.json", scrubber_of([("pw", `hunter22\`)]))
  expect fixture_file.decode(FixtureFolder.files["a.json"])[0].request
    == post(vars.replace("*", marker("pw")))

  var replay = Replay.load("a.json", scrubber_of([("pw", "stand-in")]))
  expect replay.answer(post(vars.replace("*", "stand-in")))
    == `{"error":"bad password \"__SCRUBBED_pw__\""}`
}

const named: List<(Text, Place)> = [
  ("state", :parameter("state")),
  ("otp", :json_field("otp")),
  ("auth", :header("authorization")),
]

fn naming(credentials: [(Str, Str)] = []) -> Scrubber {
  with_places(named.map(((label, place)) => (label[..], place)), credentials)
}

// Records these requests, with the replies 0, 1 and so on.
fn replay_with_places(
  requests: [Request],
  real: [(Str, Str)] = [],
  stand_ins: [(Str, Str)] = [],
) -> Replay {
  var recorder = Recorder.new()
  for index, request in requests { recorder.capture(request, Reply { body: "{index}".bytes }) }
  recorder.save("a.json", naming(real))
  Replay.load("a.json", naming(stand_ins))
}

// Returns the reply's body, or the request as the error quotes it.
fn Replay.answer(edit self, request: Request) -> Text {
  reply = @reply_to(request) catch e {
    return if e.problem is :not_recorded(quoted, _) { quoted } else { "{e}" }
  }

  reply.body.utf8_lossy()
}

fn get(url: Str) -> Request { Request { url } }

fn post(body: [u8], headers: Headers = []) -> Request {
  Request { method: "POST", url: "/", headers, body }
}

test "any value at a place matches any other, in the order that they were recorded" {
  var replay =
    replay_with_places([get("/cb?state=r4nd0m-one&n=1"), get("/cb?state=r4nd0m-two&n=1")])
  expect replay.answer(get("/cb?n=1")) == "GET /cb?n=1"
  expect replay.answer(get("/cb?state=&n=1")) == "GET /cb?state=&n=1"
  expect replay.answer(get("/cb?state=x&n=1")) == "0"
  expect replay.answer(get("/cb?state=__SCRUBBED_state__&n=1")) == "1"
  expect replay.answer(get("/cb?state=my-real-secret&n=2"))
    == "GET /cb?state=__SCRUBBED_state__&n=2"
  expect replay.answer(get("/cb?state=x&n=1")) == "GET /cb?state=__SCRUBBED_state__&n=1"
}

test "a value at a place is matched whatever label it had, and even if it's in the URL too" {
  var replay = replay_with_places(
    [get("/callback?state=real-key"), get("/callback?state=x"), get("/callback?state=")],
    [("key", "real-key")],
    [("key", "stand-in")],
  )

  request = get("/callback?state={each("q", "stand-in", "callback", "%FF", marker("other"))}")
  expect replay.answer(request) == "0" and replay.answer(request) == "1"
  expect replay.answer(request).starts_with("GET ")
  expect replay.answer(get("/callback?state=")) == "2"
}

test "a field's number matches a string, and nothing else there does" {
  var replay = replay_with_places([post(each(`{"otp":482913}`, `{"otp":"tok-12345678"}`))])
  expect replay.answer(post(each(`{"otp":null}`, `{"otp":""}`, `{"otp": 1}`))) == "POST /"
  expect replay.answer(post(each(`{"otp":1}`, `{"otp":"a\"b"}`))) == "0"
}

test "a body's parameters match only if it's a form" {
  plain: Headers = [("content-type", "text/plain")]
  form: Headers = [("content-type", "application/x-www-form-urlencoded")]
  var replay = replay_with_places([post("state=a", plain), post("state=a", form)])
  expect replay.answer(post("state=b", plain)) == "POST /"
  expect replay.answer(post("state=b", each(form, []))) == "1"
  expect replay.answer(post("state=a", plain)) == "0"
}

test "the white space that ends a form is compared like the rest of it" {
  var replay = replay_with_places([post("a=1&state=abc\r\n")])
  expect replay.answer(post(each("a=1&state=xyz", "a=1&state=xyz\n"))) == "POST /"
  expect replay.answer(post("a=1&state=xyz\r\n")) == "0"
}

test "a parameter after a fragment's ? is matched, and isn't quoted" {
  var replay = replay_with_places([get("/#/YQ==?state=r4nd0m-one")])
  expect replay.answer(get("/#/YQ==?state=x")) == "0"
  expect replay.answer(get("/#/YQ==?state=x")) == "GET /#/YQ==?state=__SCRUBBED_state__"
}

test "a request is matched though each marker in its fragment makes a new place" {
  request = get("/#state=a?b&m=?state=c?d&n=?state=e")
  var replay = replay_with_places([request])
  expect replay.answer(request) == "0"
}

test "JSON with no content-type is compared to its end" {
  first = post(`{"u":"/cb?s=1&state=a","item":1}`)
  second = post(`{"u":"/cb?s=1&state=a","item":2}`)
  var replay = replay_with_places([first, second])
  expect replay.answer(second) == "1" and replay.answer(first) == "0"
}

test "a form that begins with a stand-in is matched, though that begins as JSON does" {
  real = each("real-key", "[real]")
  var replay = replay_with_places([post("{real}&state=a")], [("key", real)], [("key", "[fake]")])
  expect replay.answer(post("[fake]&state=b")) == "0"
}

test "a stand-in is still matched beside a place, in its name, or across its end" {
  stand_in = each("stand-in", "s&b", "e=")
  var replay = replay_with_places(
    [get("/real-key?state=real-key&n=1")],
    [("key", "real-key")],
    [("key", stand_in)],
  )

  expect replay.answer(get("/{stand_in}?state={stand_in}&n=1")) == "0"
}

test "an error has a stand-in's own marker, and hides a request's long values elsewhere too" {
  var replay = replay_with_places([], [], [("key", "fake")])
  expect replay.answer(get("/?state=fake")) == "GET /?state=__SCRUBBED_key__"

  request = Request {
    url: "/me?t=tok%2F12345678",
    headers: [("authorization", "Bearer tok/12345678")],
  }

  expect replay.answer(request) == "GET /me?t=__SCRUBBED_auth__"

  // That value was only this request's.
  expect replay.answer(get(request.url)) == "GET /me?t=tok%2F12345678"
}

test "a fixture that was saved before its places were named is matched too" {
  var recorder = Recorder.new()
  recorder.capture(get("/cb?state=r4nd0m-one"), Reply { body: "0".bytes })
  recorder.save("a.json", Scrubber.new())
  var replay = Replay.load("a.json", naming())
  expect replay.answer(get("/cb?state=x")) == "0"
}

fn shop() -> Replay {
  var recorder = Recorder.new()
  recorder.capture(to_cart("item=1"), Reply { body: "ok".bytes })
  recorder.save("shop.json", Scrubber.new())
  Replay.load("shop.json", Scrubber.new())
}

fn to_cart(body: [u8]) -> Request { Request { method: "POST", url: "/cart", body } }

// Returns the error's message for a request that has no reply.
fn Replay.refusal(edit self, request: Request) -> Text {
  _ = @reply_to(request) catch e { return "{e}" }
  panic("it was answered")
}

// Returns what that message shows for the body.
fn Replay.quote(edit self, request: Request) -> Text {
  message = @refusal(request)
  message.cut_text(" with the body: ").1 else panic("no body was quoted")
}

test "an error quotes the body of a request that has no reply" {
  start = "fixture shop.json: it has no unused reply to"
  var replay = shop()
  expect replay.refusal(to_cart("item=2")) == "{start} POST /cart with the body: item=2"
  expect replay.reply_to(to_cart("item=1")).body == "ok".bytes
  expect replay.refusal(to_cart("item=1")) == "{start} POST /cart with the body: item=1"
  expect replay.refusal(get("/cart?page=2")) == "{start} GET /cart?page=2 with no body"
}

test "a quoted body is cut and escaped" {
  a = "a".repeat(100)
  var replay = shop()
  expect replay.quote(to_cart(a)) == a
  expect replay.quote(to_cart("a".repeat(101))) == "{a}..."
  expect replay.quote(to_cart("a".repeat(1_000_000))) == "{a}..."
  expect replay.quote(to_cart("{a[..98]}é")) == "{a[..98]}é"
  expect replay.quote(to_cart("{a[..99]}é")) == "{a[..99]}..."
  expect replay.quote(to_cart("\{\r\n\t\"dir\": \"C:\\tmp\"\n}")) == `{\r\n\t"dir": "C:\\tmp"\n}`
  expect replay.quote(to_cart([0x00, 0xff, 0x41, 0xc3, 0xa9, 0x7f, 0xc3])) == `\x00\xffAé\x7f\xc3`
  expect replay.quote(to_cart("\n".repeat(101))) == `\n`.repeat(100) + "..."
}

test "a credential in a quoted body gets its marker, wherever the cut falls" {
  value = "s3cr\\ét/\t+key"
  latin1 = concat(["s3cr\\", [0xe9], "t/\t+key"])
  written = each(forms_of(value).map(form => copy form.bytes) + [latin1])
  var replay = replay_with_places([], [], [("key", value)])
  for count in 75..=101 {
    before = " ".repeat(count)
    expect replay.quote(to_cart(concat([before, written]))) == excerpt.of(before + marker("key"))
  }
}

test "a value at a place in a quoted body gets a marker, wherever the cut falls" {
  (written, scrubbed) = each(
    ("&state=q7&n=1", "&state=__SCRUBBED_state__&n=1"),
    ("&state=%FFq7", "&state=__SCRUBBED_state__"),
    ("&state=fake", "&state=__SCRUBBED_key__"),
    (`{"otp":482913}`, `{"otp":"__SCRUBBED_otp__"}`),
    (`{"otp":"tok-12345678"}`, `{"otp":"__SCRUBBED_otp__"}`),
  )

  var replay = replay_with_places([], [], [("key", "fake")])
  for count in 70..=101 {
    before = " ".repeat(count)
    expect replay.quote(post(before + written)) == excerpt.of(before + scrubbed)
  }
}

test "the 100 bytes are those of the scrubbed body" {
  var replay = replay_with_places([])
  expect replay.quote(post("state={"x".repeat(500)}&n=1")) == "state=__SCRUBBED_state__&n=1"
  expect replay.quote(post("state=x&".repeat(5))) == "state=__SCRUBBED_state__&".repeat(4) + "..."
}

test "a quoted body's parameters are places only if it's a form" {
  var replay = replay_with_places([])
  expect replay.quote(post("state=a", [("content-type", "text/plain")])) == "state=a"
}

test "a quoted body hides a long value whose place is elsewhere in the request" {
  body = "t=tok%2F12345678&n=" + "1".repeat(100)
  (request, label) = each(
    (post(body, [("authorization", "Bearer tok/12345678")]), "auth"),
    (Request { ..post(body), url: "/?state=tok/12345678" }, "state"),
    (post("{body}&state=tok/12345678"), "state"),
  )

  var replay = replay_with_places([])
  expect replay.quote(request).starts_with("t={marker(label)}&n=111")
}

test "a body is withheld if a marker, an escape or the dots would spell a credential" {
  var replay = replay_with_places([])
  expect replay.quote(post("state=SCRUBBED")) == "(withheld, since it has the value of state)"

  (body, value) = each(("pass\nword", `pass\nword`), ("a\\b", `a\\b`), ("q".repeat(101), "q.."))
  replay = replay_with_places([], [], [("key", value)])
  expect replay.quote(post(body)) == "(withheld, since it has the value of key)"
}

test "a compressed body is withheld, unless there's nothing to hide" {
  request = each(
    post(gzip.compress("state=tok-12345678&key=a stand-in")),
    post([0x1b, 0xff], [("content-encoding", "br")]),
  )

  var replay = if each(true, false) { replay_of([]) } else { replay_with_places([]) }
  expect replay.quote(request) == "(withheld, since it's compressed)"

  replay = shop()
  expect replay.quote(request) == excerpt.of(request.body)
}

test "a body that only says that it's compressed is quoted" {
  headers: Headers = [("content-encoding", "gzip")]
  var replay = replay_with_places([])
  expect replay.quote(post("state=a", headers)) == "state=__SCRUBBED_state__"
  expect replay.refusal(post("", headers)).ends_with(" with no body")
}

test "stand-ins tell two users' requests apart, unless they're at a place" {
  alice = Request { method: "POST", url: "/in", body: "password=alice-pw-1".bytes }
  bob = Request { ..alice, body: "password=bob-pw-22".bytes }
  var recorder = Recorder.new()
  recorder.capture(alice, Reply { body: "Alice".bytes })
  recorder.capture(bob, Reply { body: "Bob".bytes })

  real = [("alice", "alice-pw-1"[..]), ("bob", "bob-pw-22"[..])]
  place = ("pw", Place.parameter("password"))
  recorder.save("a.json", scrubber_of(real))
  recorder.save("b.json", with_places([place], real))
  expect FixtureFolder.files["a.json"] == FixtureFolder.files["b.json"]

  stand_ins = [("alice", "fake-a"[..]), ("bob", "fake-b"[..])]
  request = Request { ..bob, body: "password=fake-b".bytes }
  var replay = Replay.load("a.json", scrubber_of(stand_ins))
  expect replay.answer(request) == "Bob"
  replay = Replay.load("b.json", with_places([place], stand_ins))
  expect replay.answer(request) == "Alice"
}

test "inside longer base64, a stand-in needs the size of the value as it's escaped there" {
  var recorder = Recorder.new()
  recorder.capture(post(codec.base64("key=tok%2F8f3a%2Bc41d&x=1")), Reply { body: "ok".bytes })
  recorder.save("a.json", scrubber_of([("key", "tok/8f3a+c41d")]))
  expect fixture_file.decode(FixtureFolder.files["a.json"])[0].request
    == post("a2V5P__SCRUBBED_key__Jng9MQ==")

  (stand_in, expected) = each(("stand-in-12345678", "ok"), ("stand-in-1234", "POST /"))
  var replay = Replay.load("a.json", scrubber_of([("key", stand_in)]))
  expect replay.answer(post(codec.base64("key={stand_in}&x=1"))) == expected
}
