import codec
import gzip
import ./helpers {
  answer, answered, form_type, forms_of, get, numbered, post, read_back, refusal, replay_of, save,
  saved, scrubber_of, with_places,
}

with FixtureFolder = FakeFolder {}

const real_key: [(Str, Str)] = [("key", "real/key+1")]
const stand_in_key: [(Str, Str)] = [("key", "a stand-in")]

test "a request with a stand-in gets the reply that the real credential got" {
  real = Request { url: "/?k=real%2Fkey%2B1", headers: [("date", "1")], body: "real/key+1".bytes }
  var replay = replay_of([answered(real, "hello real/key+1", 201)], real_key, stand_in_key)
  request = Request { url: "/?k=a%20stand-in", headers: [("date", "2")], body: "a stand-in".bytes }
  expect replay.reply_to(request) == Reply { status: 201, body: "hello __SCRUBBED_key__".bytes }
}

test "a stand-in may also be an ordinary part of a request" {
  captured = [
    answered(get("/test/items?key=tok-123"), "", 201),
    answered(Request { url: "/test/items", body: "GET a test".bytes }, "", 202),
  ]

  stand_in = each("test", "GET", "/", "t")
  var replay = replay_of(captured, [("key", "tok-123")], [("key", stand_in)])
  expect replay.reply_to(Request { url: "/test/items", body: "GET a test".bytes }).status == 202
  expect replay.reply_to(Request { url: "/test/items?key=other" }) fails FixtureError {
    problem: :not_recorded(_, _),
    ..,
  }

  expect replay.reply_to(Request { url: "/test/items?key={stand_in}" }).status == 201
}

test "a stand-in that a marker spells is refused, and the other requests are still answered" {
  captured = [answered(get("/?k=tok-123"), "", 201), answered(get("/"), "a token", 202)]
  var replay = replay_of(captured, [("api_token", "tok-123")], [("api_token", "token")])
  expect replay.reply_to(Request { url: "/" }) == Reply { status: 202, body: "a token".bytes }
  expect replay.reply_to(Request { url: "/?k=token" }) fails FixtureError {
    problem: :leak("api_token"),
    ..,
  }
}

test "a stand-in of the same size is matched inside longer base64" {
  real = Request { url: "/", body: codec.base64("ann:real/key+1:more").into_bytes() }
  var replay = replay_of([answered(real, "", 201)], real_key, stand_in_key)
  request = Request { url: "/", body: codec.base64("ann:a stand-in:more").into_bytes() }
  expect replay.reply_to(request).status == 201
}

test "a stand-in in the method is matched too" {
  real = Request { method: "real/key+1", url: "/" }
  var replay = replay_of([answered(real, "", 204)], real_key, stand_in_key)
  expect replay.reply_to(Request { method: "a stand-in", url: "/" }).status == 204
}

test "a marker from a reply can be sent back" {
  var replay = replay_of([answered(get("/real%2Fkey%2B1"), "", 204)], real_key, stand_in_key)
  expect replay.reply_to(Request { url: "/{marker("key").bytes.percent_encode()}" }).status == 204
}

type Call = plain | other_method | other_url | other_body

fn Call.request(self) -> Request {
  match self {
    :plain => Request { url: "/a" }
    :other_method => Request { method: "PUT", url: "/a" }
    :other_url => Request { url: "/b" }
    :other_body => Request { url: "/a", body: [0xff] }
  }
}

test "each reply is used once, in order" (recorded: List<(Call, u16)>, calls: List<Call>) {
  captured = recorded.map(((call, status)) => answered(call.request(), "", status))
  var replay = replay_of(captured, real_key, stand_in_key)
  var model = copy recorded
  for call in calls {
    if model.find_where(entry => entry.0 == call) is some(at) {
      expect replay.reply_to(call.request()).status == model.remove(at).1
    } else {
      expect replay.reply_to(call.request()) fails FixtureError { problem: :not_recorded(_, _), .. }
    }
  }
}

test "a request that can't be answered isn't quoted with its credential" {
  var replay = replay_of([], stand_ins: stand_in_key)
  expect replay.reply_to(Request { url: "/?k=a+stand-in" }) fails FixtureError {
    file: "a.json",
    problem: :not_recorded("GET /?k=__SCRUBBED_key__", ""),
  }

  replay = Replay.load("a.json", scrubber_of([("key", "SCRUBBED")]))
  expect replay.reply_to(Request { url: "/SCRUBBED" }) fails FixtureError {
    problem: :leak("key"),
    ..,
  }
}

test "a fixture that can't be loaded says why" {
  FixtureFolder.files["cut.json"] = copy `{"exchanges":[`.bytes
  expect Replay.load("cut.json", Scrubber.new()) fails FixtureError { problem: :damaged(_), .. }
  expect Replay.load("a.json", Scrubber.new()) fails FixtureError { problem: :folder(:missing), .. }
  expect Replay.load("../a.json", Scrubber.new()) fails FixtureError { problem: :bad_name, .. }
  FixtureFolder.load.answer_next(:timed_out)
  expect Replay.load("cut.json", Scrubber.new()) fails FixtureError { problem: :no_answer, .. }
}

test "a damaged fixture's error doesn't quote a credential" {
  // The reader's message names the field that's wrong, and here that name is a credential.
  FixtureFolder.files["a.json"] = copy `{"exchanges":1}`.bytes
  expect Replay.load("a.json", scrubber_of([("key", "exchanges")])) fails FixtureError {
    file: "a.json",
    problem: :damaged(`"__SCRUBBED_key__": must be a list`),
  }
}

test "a fixture that can't be loaded isn't named with its credential" {
  expect Replay.load("tok-123", scrubber_of([("key", "tok-123")])) fails FixtureError {
    file: "__SCRUBBED_key__",
    problem: :folder(:missing),
  }
}

test "a password that's escaped for XML isn't saved, and its stand-in is matched" {
  real = Request { method: "POST", url: "/login", body: "<pw>Tr0ub&amp;dor&lt;3</pw>".bytes }
  save([answered(real, "ok")], scrubber_of([("password", "Tr0ub&dor<3")]))
  expect not FixtureFolder.files["a.json"].contains("Tr0ub")

  var replay = Replay.load("a.json", scrubber_of([("password", "stand&in")]))
  expect replay.reply_to(Request { ..real, body: "<pw>stand&amp;in</pw>".bytes }).body == "ok".bytes
  expect replay.reply_to(Request { url: "/?pw=stand&#38;in" }) fails FixtureError {
    problem: :not_recorded("GET /?pw=__SCRUBBED_password__", ""),
    ..,
  }
}

test "a cookie that's echoed decoded isn't saved, and its stand-in is matched" {
  save([answered(get("/s:ab12.Xy/z9"), "s:ab12.Xy/z9")], scrubber_of([
    ("session", "s%3Aab12.Xy%2Fz9"),
  ]))
  expect not FixtureFolder.files["a.json"].contains("ab12")

  var replay = Replay.load("a.json", scrubber_of([("session", "s%3Astand-in")]))
  expect replay.reply_to(Request { url: "/s:stand-in" }).body == "__SCRUBBED_session__".bytes
  expect replay.reply_to(Request { url: "/s:stand-in" }) fails FixtureError {
    problem: :not_recorded("GET /__SCRUBBED_session__", ""),
    ..,
  }
}

test "a password in Latin-1 isn't saved, and its stand-in is matched" {
  body = concat([[0xbb], "p", [0xe4], "ssword1", [0xab]])
  save([answered(get("/?pw=p%E4ssword1"), body)], scrubber_of([("password", "pässword1")]))
  expect not FixtureFolder.files["a.json"].contains("ssword1")

  var replay = Replay.load("a.json", scrubber_of([("password", "ständ-in")]))
  request = Request { url: "/?pw=st%E4nd-in" }
  expect replay.reply_to(request).body == concat([[0xbb], "__SCRUBBED_password__", [0xab]])
  expect replay.reply_to(request) fails FixtureError {
    problem: :not_recorded("GET /?pw=__SCRUBBED_password__", ""),
    ..,
  }
}

test "a password that ends in a backslash leaves JSON whole, and its stand-in is matched" {
  vars = `{"vars":"{\"pw\":\"*\",\"n\":1}"}`
  real = post(vars.replace("*", `hunter22\\\\`))
  save([answered(real, `{"error":"bad password \"hunter22\\\""}`)], scrubber_of([
    ("pw", `hunter22\`),
  ]))
  expect read_back()[0].request == post(vars.replace("*", marker("pw")))

  var replay = Replay.load("a.json", scrubber_of([("pw", "stand-in")]))
  expect answer(edit replay, post(vars.replace("*", "stand-in")))
    == `{"error":"bad password \"__SCRUBBED_pw__\""}`
}

const named: [(Str, Place)] = [
  ("state", :parameter("state")),
  ("otp", :json_field("otp")),
  ("auth", :header("authorization")),
]

test "any value at a place matches any other, in the order that they were recorded" {
  var replay = replay_of(
    numbered([get("/cb?state=r4nd0m-one&n=1"), get("/cb?state=r4nd0m-two&n=1")]),
    places: named,
  )
  expect refusal(edit replay, get("/cb?n=1")).line == "GET /cb?n=1"
  expect refusal(edit replay, get("/cb?state=&n=1")).line == "GET /cb?state=&n=1"
  expect answer(edit replay, get("/cb?state=x&n=1")) == "0"
  expect answer(edit replay, get("/cb?state=__SCRUBBED_state__&n=1")) == "1"
  expect refusal(edit replay, get("/cb?state=my-real-secret&n=2")).line
    == "GET /cb?state=__SCRUBBED_state__&n=2"
  expect refusal(edit replay, get("/cb?state=x&n=1")).line == "GET /cb?state=__SCRUBBED_state__&n=1"
}

test "a value at a place is matched whatever label it had, and even if it's in the URL too" {
  var replay = replay_of(
    numbered([get("/callback?state=real-key"), get("/callback?state=x"), get("/callback?state=")]),
    [("key", "real-key")],
    [("key", "stand-in")],
    places: named,
  )

  request = get("/callback?state={each("q", "stand-in", "callback", "%FF", marker("other"))}")
  expect answer(edit replay, request) == "0" and answer(edit replay, request) == "1"
  expect refusal(edit replay, request).line.starts_with("GET ")
  expect answer(edit replay, get("/callback?state=")) == "2"
}

test "a field's number matches a string, and nothing else there does" {
  var replay =
    replay_of(numbered([post(each(`{"otp":482913}`, `{"otp":"tok-12345678"}`))]), places: named)
  expect refusal(edit replay, post(each(`{"otp":null}`, `{"otp":""}`, `{"otp": 1}`))).line
    == "POST /"
  expect answer(edit replay, post(each(`{"otp":1}`, `{"otp":"a\"b"}`))) == "0"
}

test "a body's parameters match only if it's a form" {
  plain: Headers = [("content-type", "text/plain")]
  var replay =
    replay_of(numbered([post("state=a", plain), post("state=a", form_type)]), places: named)
  expect refusal(edit replay, post("state=b", plain)).line == "POST /"
  expect answer(edit replay, post("state=b", each(form_type, []))) == "1"
  expect answer(edit replay, post("state=a", plain)) == "0"
}

test "the white space that ends a form is compared like the rest of it" {
  var replay = replay_of(numbered([post("a=1&state=abc\r\n")]), places: named)
  expect refusal(edit replay, post(each("a=1&state=xyz", "a=1&state=xyz\n"))).line == "POST /"
  expect answer(edit replay, post("a=1&state=xyz\r\n")) == "0"
}

test "a parameter after a fragment's ? is matched, and isn't quoted" {
  var replay = replay_of(numbered([get("/#/YQ==?state=r4nd0m-one")]), places: named)
  expect answer(edit replay, get("/#/YQ==?state=x")) == "0"
  expect refusal(edit replay, get("/#/YQ==?state=x")).line == "GET /#/YQ==?state=__SCRUBBED_state__"
}

test "a request is matched though each marker in its fragment makes a new place" {
  request = get("/#state=a?b&m=?state=c?d&n=?state=e")
  var replay = replay_of(numbered([request]), places: named)
  expect answer(edit replay, request) == "0"
}

test "JSON with no content-type is compared to its end" {
  first = post(`{"u":"/cb?s=1&state=a","item":1}`)
  second = post(`{"u":"/cb?s=1&state=a","item":2}`)
  var replay = replay_of(numbered([first, second]), places: named)
  expect answer(edit replay, second) == "1" and answer(edit replay, first) == "0"
}

test "a form that begins with a stand-in is matched, though that begins as JSON does" {
  real = each("real-key", "[real]")
  var replay = replay_of(
    numbered([post("{real}&state=a")]),
    [("key", real)],
    [("key", "[fake]")],
    places: named,
  )
  expect answer(edit replay, post("[fake]&state=b")) == "0"
}

test "a stand-in is still matched beside a place, in its name, or across its end" {
  stand_in = each("stand-in", "s&b", "e=")
  var replay = replay_of(
    numbered([get("/real-key?state=real-key&n=1")]),
    [("key", "real-key")],
    [("key", stand_in)],
    places: named,
  )

  expect answer(edit replay, get("/{stand_in}?state={stand_in}&n=1")) == "0"
}

test "an error has a stand-in's own marker, and hides a request's long values elsewhere too" {
  var replay = replay_of([], stand_ins: [("key", "fake")], places: named)
  expect refusal(edit replay, get("/?state=fake")).line == "GET /?state=__SCRUBBED_key__"

  request = Request {
    url: "/me?t=tok%2F12345678",
    headers: [("authorization", "Bearer tok/12345678")],
  }

  expect refusal(edit replay, request).line == "GET /me?t=__SCRUBBED_auth__"

  // That value was only this request's.
  expect refusal(edit replay, get(request.url)).line == "GET /me?t=tok%2F12345678"
}

test "a fixture that was saved before its places were named is matched too" {
  save(numbered([get("/cb?state=r4nd0m-one")]), Scrubber.new())
  var replay = Replay.load("a.json", with_places(named))
  expect answer(edit replay, get("/cb?state=x")) == "0"
}

test "an error quotes the body of a request that has no reply" {
  start = "fixture a.json: it has no unused reply to"
  var replay = replay_of([answered(post("item=1"), "ok")])
  expect refusal(edit replay, post("item=2")).message == "{start} POST / with the body: item=2"
  expect replay.reply_to(post("item=1")).body == "ok".bytes
  expect refusal(edit replay, post("item=1")).message == "{start} POST / with the body: item=1"
  expect refusal(edit replay, get("/cart?page=2")).message
    == "{start} GET /cart?page=2 with no body"
}

test "a quoted body is cut and escaped" {
  a = "a".repeat(100)
  var replay = replay_of([])
  expect refusal(edit replay, post(a)).body == a
  expect refusal(edit replay, post("a".repeat(101))).body == "{a}..."
  expect refusal(edit replay, post("a".repeat(1_000_000))).body == "{a}..."
  expect refusal(edit replay, post("{a[..98]}é")).body == "{a[..98]}é"
  expect refusal(edit replay, post("{a[..99]}é")).body == "{a[..99]}..."
  expect refusal(edit replay, post("\{\r\n\t\"dir\": \"C:\\tmp\"\n}")).body
    == `{\r\n\t"dir": "C:\\tmp"\n}`
  expect refusal(edit replay, post([0x00, 0xff, 0x41, 0xc3, 0xa9, 0x7f, 0xc3])).body
    == `\x00\xffAé\x7f\xc3`
  expect refusal(edit replay, post("\n".repeat(101))).body == `\n`.repeat(100) + "..."
}

test "a credential in a quoted body gets its marker, wherever the cut falls" {
  value = "s3cr\\ét/\t+key"
  latin1 = concat(["s3cr\\", [0xe9], "t/\t+key"])
  written = each(forms_of(value).map(form => copy form.bytes) + [latin1])
  var replay = replay_of([], stand_ins: [("key", value)], places: named)
  for count in 75..=101 {
    before = " ".repeat(count)
    expect refusal(edit replay, post(concat([before, written]))).body
      == excerpt.of(before + marker("key"))
  }
}

test "a value at a place in a quoted body gets a marker, wherever the cut falls" {
  (written, scrubbed) = each(
    ("&state=q7&n=1", "&state=__SCRUBBED_state__&n=1"),
    ("&state=%FFq7", "&state=__SCRUBBED_state__"),
    ("&state=fake", "&state=__SCRUBBED_key__"),
    (`{"otp":482913}`, `{"otp":"__SCRUBBED_otp__"}`),
    (`{"otp":"tok-12345678"}`, `{"otp":"__SCRUBBED_otp__"}`),
  )

  var replay = replay_of([], stand_ins: [("key", "fake")], places: named)
  for count in 70..=101 {
    before = " ".repeat(count)
    expect refusal(edit replay, post(before + written)).body == excerpt.of(before + scrubbed)
  }
}

test "the 100 bytes are those of the scrubbed body" {
  var replay = replay_of([], places: named)
  expect refusal(edit replay, post("state={"x".repeat(500)}&n=1")).body
    == "state=__SCRUBBED_state__&n=1"
  expect refusal(edit replay, post("state=x&".repeat(5))).body
    == "state=__SCRUBBED_state__&".repeat(4) + "..."
}

test "a quoted body's parameters are places only if it's a form" {
  var replay = replay_of([], places: named)
  expect refusal(edit replay, post("state=a", [("content-type", "text/plain")])).body == "state=a"
}

test "a quoted body hides a long value whose place is elsewhere in the request" {
  body = "t=tok%2F12345678&n=" + "1".repeat(100)
  (request, label) = each(
    (post(body, [("authorization", "Bearer tok/12345678")]), "auth"),
    (Request { ..post(body), url: "/?state=tok/12345678" }, "state"),
    (post("{body}&state=tok/12345678"), "state"),
  )

  var replay = replay_of([], places: named)
  expect refusal(edit replay, request).body.starts_with("t={marker(label)}&n=111")
}

test "a body is withheld if a marker, an escape or the dots would spell a credential" {
  var replay = replay_of([], places: named)
  expect refusal(edit replay, post("state=SCRUBBED")).body
    == "(withheld, since it has the value of state)"

  (body, value) = each(("pass\nword", `pass\nword`), ("a\\b", `a\\b`), ("q".repeat(101), "q.."))
  replay = replay_of([], stand_ins: [("key", value)], places: named)
  expect refusal(edit replay, post(body)).body == "(withheld, since it has the value of key)"
}

test "a compressed body is withheld, unless there's nothing to hide" {
  request = each(
    post(gzip.compress("state=tok-12345678&key=a stand-in")),
    post([0x1b, 0xff], [("content-encoding", "br")]),
  )

  var replay = if each(true, false) {
    replay_of([], stand_ins: stand_in_key)
  } else {
    replay_of([], places: named)
  }

  expect refusal(edit replay, request).body == "(withheld, since it's compressed)"

  replay = replay_of([])
  expect refusal(edit replay, request).body == excerpt.of(request.body)
}

test "a body that only says that it's compressed is quoted" {
  headers: Headers = [("content-encoding", "gzip")]
  var replay = replay_of([], places: named)
  expect refusal(edit replay, post("state=a", headers)).body == "state=__SCRUBBED_state__"
  expect refusal(edit replay, post("", headers)).message.ends_with(" with no body")
}

test "stand-ins tell two users' requests apart, unless they're at a place" {
  alice = Request { method: "POST", url: "/in", body: "password=alice-pw-1".bytes }
  bob = Request { ..alice, body: "password=bob-pw-22".bytes }
  captured = [answered(alice, "Alice"), answered(bob, "Bob")]

  real = [("alice", "alice-pw-1"[..]), ("bob", "bob-pw-22"[..])]
  place = ("pw", Place.parameter("password"))
  save(captured, scrubber_of(real))
  save(captured, with_places([place], real), "b.json")
  expect FixtureFolder.files["a.json"] == FixtureFolder.files["b.json"]

  stand_ins = [("alice", "fake-a"[..]), ("bob", "fake-b"[..])]
  request = Request { ..bob, body: "password=fake-b".bytes }
  var replay = Replay.load("a.json", scrubber_of(stand_ins))
  expect answer(edit replay, request) == "Bob"
  replay = Replay.load("b.json", with_places([place], stand_ins))
  expect answer(edit replay, request) == "Alice"
}

test "inside longer base64, a stand-in needs the size of the value as it's escaped there" {
  captured = [answered(post(codec.base64("key=tok%2F8f3a%2Bc41d&x=1")), "ok")]
  expect saved(captured, scrubber_of([("key", "tok/8f3a+c41d")]))
    == [answered(post("a2V5P__SCRUBBED_key__Jng9MQ=="), "ok")]

  // The value has 13 bytes, and 17 once it's escaped.
  var replay = Replay.load("a.json", scrubber_of([("key", "stand-in-12345678")]))
  expect answer(edit replay, post(codec.base64("key=stand-in-12345678&x=1"))) == "ok"
  replay = Replay.load("a.json", scrubber_of([("key", "stand-in-1234")]))
  expect refusal(edit replay, post(codec.base64("key=stand-in-1234&x=1"))).line == "POST /"
}
