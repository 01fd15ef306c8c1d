// Matching requests in a replay that has named places.

import ./fixtures { FakeFolder, FixtureFolder, Headers, Place, Replay, Request, Scrubber, marker }
import ./helpers {
  answer, answered, form_type, get, numbered, post, refusal, replay_of, save, scrubber_of,
  sign_in_places, with_places,
}

with FixtureFolder = FakeFolder {}

// Values at a place.

test "any value at a place matches any other, in the order that they were recorded" {
  var replay = replay_of(
    numbered([get("/cb?state=r4nd0m-one&n=1"), get("/cb?state=r4nd0m-two&n=1")]),
    places: sign_in_places,
  )
  expect refusal(edit replay, get("/cb?n=1")).line == "GET /cb?n=1"
  expect refusal(edit replay, get("/cb?state=&n=1")).line == "GET /cb?state=&n=1"
  expect answer(edit replay, get("/cb?state=x&n=1")) == "0"
  expect answer(edit replay, get("/cb?state=__SCRUBBED_state__&n=1")) == "1"
  expect refusal(edit replay, get("/cb?state=my-real-secret&n=2")).line
    == "GET /cb?state=__SCRUBBED_state__&n=2"
  expect refusal(edit replay, get("/cb?state=x&n=1")).line == "GET /cb?state=__SCRUBBED_state__&n=1"
}

test "a value at a place is matched whatever label it had, and even if it's in the URL too" {
  var replay = replay_of(
    numbered([get("/callback?state=real-key"), get("/callback?state=x"), get("/callback?state=")]),
    [("key", "real-key")],
    [("key", "stand-in")],
    places: sign_in_places,
  )

  request = get("/callback?state={each("q", "stand-in", "callback", "%FF", marker("other"))}")
  expect answer(edit replay, request) == "0" and answer(edit replay, request) == "1"
  expect refusal(edit replay, request).line.starts_with("GET ")
  expect answer(edit replay, get("/callback?state=")) == "2"
}

test "a field's number matches a string, and nothing else there does" {
  var replay = replay_of(
    numbered([post(each(`{"otp":482913}`, `{"otp":"tok-12345678"}`))]),
    places: sign_in_places,
  )
  expect refusal(edit replay, post(each(`{"otp":null}`, `{"otp":""}`, `{"otp": 1}`))).line
    == "POST /"
  expect answer(edit replay, post(each(`{"otp":1}`, `{"otp":"a\"b"}`))) == "0"
}

test "a fixture that was saved before its places were named is matched too" {
  save(numbered([get("/cb?state=r4nd0m-one")]), Scrubber.new())
  var replay = Replay.load("a.json", with_places(sign_in_places))
  expect answer(edit replay, get("/cb?state=x")) == "0"
}

// Fragments.

test "a parameter after a fragment's ? is matched, and isn't quoted" {
  var replay = replay_of(numbered([get("/#/YQ==?state=r4nd0m-one")]), places: sign_in_places)
  expect answer(edit replay, get("/#/YQ==?state=x")) == "0"
  expect refusal(edit replay, get("/#/YQ==?state=x")).line == "GET /#/YQ==?state=__SCRUBBED_state__"
}

test "a request is matched though each marker in its fragment makes a new place" {
  request = get("/#state=a?b&m=?state=c?d&n=?state=e")
  var replay = replay_of(numbered([request]), places: sign_in_places)
  expect answer(edit replay, request) == "0"
}

// Forms.

test "a body's parameters match only if it's a form" {
  plain: Headers = [("content-type", "text/plain")]
  var replay = replay_of(
    numbered([post("state=a", plain), post("state=a", form_type)]),
    places: sign_in_places,
  )
  expect refusal(edit replay, post("state=b", plain)).line == "POST /"
  expect answer(edit replay, post("state=b", each(form_type, []))) == "1"
  expect answer(edit replay, post("state=a", plain)) == "0"
}

test "the white space that ends a form is compared like the rest of it" {
  var replay = replay_of(numbered([post("a=1&state=abc\r\n")]), places: sign_in_places)
  expect refusal(edit replay, post(each("a=1&state=xyz", "a=1&state=xyz\n"))).line == "POST /"
  expect answer(edit replay, post("a=1&state=xyz\r\n")) == "0"
}

test "JSON with no content-type is compared to its end" {
  first = post(`{"u":"/cb?s=1&state=a","item":1}`)
  second = post(`{"u":"/cb?s=1&state=a","item":2}`)
  var replay = replay_of(numbered([first, second]), places: sign_in_places)
  expect answer(edit replay, second) == "1" and answer(edit replay, first) == "0"
}

// Stand-ins at or beside a place.

test "stand-ins tell two users' requests apart, unless they're at a place" {
  alice = Request { method: "POST", url: "/in", body: "password=alice-pw-1".bytes }
  bob = Request { ..alice, body: "password=bob-pw-22".bytes }
  captured = [answered(alice, "Alice"), answered(bob, "Bob")]

  real = [("alice", "alice-pw-1"[..]), ("bob", "bob-pw-22"[..])]
  place = ("pw", Place.parameter("password"))
  save(captured, scrubber_of(real))
  save(captured, with_places([place], real), "b.json")
  expect FixtureFolder.files["a.json"] == FixtureFolder.files["b.json"]

  stand_ins = [("alice", "fake-a"[..]), ("bob", "fake-b"[..])]
  request = Request { ..bob, body: "password=fake-b".bytes }
  var replay = Replay.load("a.json", scrubber_of(stand_ins))
  expect answer(edit replay, request) == "Bob"
  replay = Replay.load("b.json", with_places([place], stand_ins))
  expect answer(edit replay, request) == "Alice"
}

test "a stand-in is still matched beside a place, in its name, or across its end" {
  stand_in = each("stand-in", "s&b", "e=")
  var replay = replay_of(
    numbered([get("/real-key?state=real-key&n=1")]),
    [("key", "real-key")],
    [("key", stand_in)],
    places: sign_in_places,
  )

  expect answer(edit replay, get("/{stand_in}?state={stand_in}&n=1")) == "0"
}

test "a form that begins with a stand-in is matched, though that begins as JSON does" {
  real = each("real-key", "[real]")
  var replay = replay_of(
    numbered([post("{real}&state=a")]),
    [("key", real)],
    [("key", "[fake]")],
    places: sign_in_places,
  )
  expect answer(edit replay, post("[fake]&state=b")) == "0"
}
