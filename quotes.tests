import gzip
import ./helpers { answered, forms_of, get, post, refusal, replay_of, scrubber_of, sign_in_places }

with FixtureFolder = FakeFolder {}

// A fixture's name, and why it's damaged.

test "a fixture that can't be loaded isn't named with its credential" {
  expect Replay.load("tok-123", scrubber_of([("key", "tok-123")])) fails FixtureError {
    file: "__SCRUBBED_key__",
    problem: :folder(:missing),
  }
}

test "a damaged fixture's error doesn't quote a credential" {
  // The reader's message names the field that's wrong, and here that name is a credential.
  FixtureFolder.files["a.json"] = copy `{"exchanges":1}`.bytes
  expect Replay.load("a.json", scrubber_of([("key", "exchanges")])) fails FixtureError {
    file: "a.json",
    problem: :damaged(`"__SCRUBBED_key__": must be a list`),
  }
}

// A request's method and URL.

test "a request that can't be answered isn't quoted with its credential" {
  var replay = replay_of([], stand_ins: [("key", "a stand-in")])
  expect replay.reply_to(Request { url: "/?k=a+stand-in" }) fails FixtureError {
    file: "a.json",
    problem: :not_recorded("GET /?k=__SCRUBBED_key__", ""),
  }

  replay = Replay.load("a.json", scrubber_of([("key", "SCRUBBED")]))
  expect replay.reply_to(Request { url: "/SCRUBBED" }) fails FixtureError {
    problem: :leak("key"),
    ..,
  }
}

test "an error has a stand-in's own marker, and hides a request's long values elsewhere too" {
  var replay = replay_of([], stand_ins: [("key", "fake")], places: sign_in_places)
  expect refusal(edit replay, get("/?state=fake")).line == "GET /?state=__SCRUBBED_key__"

  request = Request {
    url: "/me?t=tok%2F12345678",
    headers: [("authorization", "Bearer tok/12345678")],
  }

  expect refusal(edit replay, request).line == "GET /me?t=__SCRUBBED_auth__"

  // That value was only this request's.
  expect refusal(edit replay, get(request.url)).line == "GET /me?t=tok%2F12345678"
}

// A request's body.

test "an error quotes the body of a request that has no reply" {
  start = "fixture a.json: it has no unused reply to"
  var replay = replay_of([answered(post("item=1"), "ok")])
  expect refusal(edit replay, post("item=2")).message == "{start} POST / with the body: item=2"
  expect replay.reply_to(post("item=1")).body == "ok".bytes
  expect refusal(edit replay, post("item=1")).message == "{start} POST / with the body: item=1"
  expect refusal(edit replay, get("/cart?page=2")).message
    == "{start} GET /cart?page=2 with no body"
}

test "a quoted body is cut and escaped" {
  a = "a".repeat(100)
  var replay = replay_of([])
  expect refusal(edit replay, post(a)).body == a
  expect refusal(edit replay, post("a".repeat(101))).body == "{a}..."
  expect refusal(edit replay, post("a".repeat(1_000_000))).body == "{a}..."
  expect refusal(edit replay, post("{a[..98]}é")).body == "{a[..98]}é"
  expect refusal(edit replay, post("{a[..99]}é")).body == "{a[..99]}..."
  expect refusal(edit replay, post("\{\r\n\t\"dir\": \"C:\\tmp\"\n}")).body
    == `{\r\n\t"dir": "C:\\tmp"\n}`
  expect refusal(edit replay, post([0x00, 0xff, 0x41, 0xc3, 0xa9, 0x7f, 0xc3])).body
    == `\x00\xffAé\x7f\xc3`
  expect refusal(edit replay, post("\n".repeat(101))).body == `\n`.repeat(100) + "..."
}

test "a credential in a quoted body gets its marker, wherever the cut falls" {
  value = "s3cr\\ét/\t+key"
  latin1 = concat(["s3cr\\", [0xe9], "t/\t+key"])
  written = each(forms_of(value).map(form => copy form.bytes) + [latin1])
  var replay = replay_of([], stand_ins: [("key", value)], places: sign_in_places)
  for count in 75..=101 {
    before = " ".repeat(count)
    expect refusal(edit replay, post(concat([before, written]))).body
      == excerpt.of(before + marker("key"))
  }
}

test "a value at a place in a quoted body gets a marker, wherever the cut falls" {
  (written, scrubbed) = each(
    ("&state=q7&n=1", "&state=__SCRUBBED_state__&n=1"),
    ("&state=%FFq7", "&state=__SCRUBBED_state__"),
    ("&state=fake", "&state=__SCRUBBED_key__"),
    (`{"otp":482913}`, `{"otp":"__SCRUBBED_otp__"}`),
    (`{"otp":"tok-12345678"}`, `{"otp":"__SCRUBBED_otp__"}`),
  )

  var replay = replay_of([], stand_ins: [("key", "fake")], places: sign_in_places)
  for count in 70..=101 {
    before = " ".repeat(count)
    expect refusal(edit replay, post(before + written)).body == excerpt.of(before + scrubbed)
  }
}

test "the 100 bytes are those of the scrubbed body" {
  var replay = replay_of([], places: sign_in_places)
  expect refusal(edit replay, post("state={"x".repeat(500)}&n=1")).body
    == "state=__SCRUBBED_state__&n=1"
  expect refusal(edit replay, post("state=x&".repeat(5))).body
    == "state=__SCRUBBED_state__&".repeat(4) + "..."
}

test "a quoted body's parameters are places only if it's a form" {
  var replay = replay_of([], places: sign_in_places)
  expect refusal(edit replay, post("state=a", [("content-type", "text/plain")])).body == "state=a"
}

test "a quoted body hides a long value whose place is elsewhere in the request" {
  body = "t=tok%2F12345678&n=" + "1".repeat(100)
  (request, label) = each(
    (post(body, [("authorization", "Bearer tok/12345678")]), "auth"),
    (Request { ..post(body), url: "/?state=tok/12345678" }, "state"),
    (post("{body}&state=tok/12345678"), "state"),
  )

  var replay = replay_of([], places: sign_in_places)
  expect refusal(edit replay, request).body.starts_with("t={marker(label)}&n=111")
}

// A body that's withheld.

test "a body is withheld if a marker, an escape or the dots would spell a credential" {
  var replay = replay_of([], places: sign_in_places)
  expect refusal(edit replay, post("state=SCRUBBED")).body
    == "(withheld, since it has the value of state)"

  (body, value) = each(("pass\nword", `pass\nword`), ("a\\b", `a\\b`), ("q".repeat(101), "q.."))
  replay = replay_of([], stand_ins: [("key", value)], places: sign_in_places)
  expect refusal(edit replay, post(body)).body == "(withheld, since it has the value of key)"
}

test "a compressed body is withheld, unless there's nothing to hide" {
  request = each(
    post(gzip.compress("state=tok-12345678&key=a stand-in")),
    post([0x1b, 0xff], [("content-encoding", "br")]),
  )

  var replay = if each(true, false) {
    replay_of([], stand_ins: [("key", "a stand-in")])
  } else {
    replay_of([], places: sign_in_places)
  }

  expect refusal(edit replay, request).body == "(withheld, since it's compressed)"

  replay = replay_of([])
  expect refusal(edit replay, request).body == excerpt.of(request.body)
}

test "a body that only says that it's compressed is quoted" {
  headers: Headers = [("content-encoding", "gzip")]
  var replay = replay_of([], places: sign_in_places)
  expect refusal(edit replay, post("state=a", headers)).body == "state=__SCRUBBED_state__"
  expect refusal(edit replay, post("", headers)).message.ends_with(" with no body")
}
