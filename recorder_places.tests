// Saving with named places, by example, from what's captured to what a reader gets back.
// recorder_places_drawn.tests does the same with drawn recordings.

import ./exchanges { Exchange, Headers, Reply, Request }
import ./fixtures { FakeFolder, FixtureError, FixtureFolder, Place, Scrubber, marker }
import ./helpers { form_type, forms_of, received, save, saved, sent, with_places }

with FixtureFolder = FakeFolder {}

fn naming_code() -> Scrubber { with_places([("code", :parameter("code"))]) }

// Where a value that's found is sought.

test "a sign-in is saved without the tokens and the cookie that the service issued" {
  scrubber = with_places([
    ("access", :json_field("access_token")),
    ("refresh", :json_field("refresh_token")),
    ("session", :cookie("sid")),
  ])

  captured = [
    received(
      [("Set-Cookie", "sid=abcDEF123456; Path=/"), ("content-length", "85")],
      `{"access_token": "[REDACTED]", "refresh_token": "1\/\/0gRefresh987", "ttl": 60}`,
    ),
    sent("/me?t=1%2F%2F0gRefresh987", [
      ("authorization", "Bearer [REDACTED]"),
      ("cookie", "lang=en; sid=abcDEF123456"),
    ]),
  ]

  expected = [
    received(
      [("Set-Cookie", "sid=__SCRUBBED_session__; Path=/"), ("content-length", "91")],
      `{"access_token": "[REDACTED]", "refresh_token": "__SCRUBBED_refresh__", "ttl": 60}`,
    ),
    sent("/me?t=__SCRUBBED_refresh__", [
      ("authorization", "Bearer [REDACTED]"),
      ("cookie", "lang=en; sid=__SCRUBBED_session__"),
    ]),
  ]

  expect saved(captured, scrubber) == expected
  save(expected, scrubber, "again.json")
  expect FixtureFolder.files["again.json"] == FixtureFolder.files["a.json"]
}

test "a value at a place is replaced in earlier exchanges too, and in no other fixture" {
  scrubber = with_places([("key", :header("X-Api-Key"))])
  first = received([], "Basic YW5uOms5UXo3THc0eA==")
  expect saved([first, sent("/", [("x-api-key", "k9Qz7Lw4x")])], scrubber)
    == [received([], "Basic YW5uO__SCRUBBED_key__"), sent("/", [("x-api-key", marker("key"))])]
  expect saved([first], scrubber) == [first]
}

test "a value at a place is replaced in each form and spelling" {
  form = each(forms_of("s%3Aé?~>z9") + ["s:é?~>z9", "s%253A%E9%3F~%3Ez9", "s:&#233;?~&gt;z9"])
  exchanges = [received([], "<{form}>"), sent("/", [("cookie", "sid=s%3Aé?~>z9")])]
  expect saved(exchanges, with_places([("session", :cookie("sid"))]))
    == [received([], "<__SCRUBBED_session__>"), sent("/", [("cookie", "sid=__SCRUBBED_session__")])]
}

test "a value is sought elsewhere only if it has 8 bytes" {
  (value, expected) = each(("1234567", "1234567"), ("12345678", marker("a")), ("éééé", marker("a")))
  expect saved([received([("x-key", value)], value)], with_places([("a", :header("x-key"))]))
    == [received([("x-key", marker("a"))], expected)]
}

test "a Basic header's base64 is sought, and the password inside it isn't" {
  captured = Exchange {
    request: Request { url: "/", headers: [("authorization", "Basic [REDACTED]")] },
    reply: Reply { body: "[REDACTED] hunter22".bytes },
  }

  expect saved([captured], with_places([("auth", :header("authorization"))])) == [
    Exchange {
      request: Request { url: "/", headers: [("authorization", "Basic [REDACTED]")] },
      reply: Reply { body: "[REDACTED] hunter22".bytes },
    },
  ]
}

test "a value at a place that ends in a backslash leaves the escaped quote after it" {
  captured = [sent("/", [], `{"pw":"hunter22\\"}`), received([], `["bad \"hunter22\\\""]`)]
  expect saved(captured, with_places([("pw", :json_field("pw"))]))
    == [sent("/", [], `{"pw":"__SCRUBBED_pw__"}`), received([], `["bad \"__SCRUBBED_pw__\""]`)]
}

test "scrubbing or checking a bare text ignores the places" {
  scrubber = with_places([("session", :cookie("sid"))])
  save([received([("set-cookie", "sid=abcDEF123456")])], scrubber)
  expect scrubber.scrub("set-cookie: sid=abcDEF123456") == "set-cookie: sid=abcDEF123456"
  expect scrubber.check("sid=abcDEF123456") succeeds
}

// What counts as a value.

test "an empty value or a marker stays as it is, and so does a place that never occurs" {
  value = each("", " ", marker("key"), marker("an.other-1"))
  exchange = received([("x-key", value), ("set-cookie", "sid={value}")], value)
  scrubber =
    with_places([("key", :header("x-key")), ("key", :cookie("sid")), ("b", :cookie("never"))])
  expect saved([exchange], scrubber) == [exchange]
}

test "a value that only looks like a marker is replaced" {
  value = each(
    "__SCRUBBED_a__tok-123",
    "__SCRUBBED_tok 123__",
    "__SCRUBBED_a__tok-123__SCRUBBED_b__",
    "__SCRUBBED___",
  )

  expect saved([received([("x-key", value)])], with_places([("key", :header("x-key"))]))
    == [received([("x-key", marker("key"))])]
}

fn setting(cookies: [Str]) -> Headers { cookies.map(cookie => ("set-cookie", cookie)) }

test "a short value gets its marker where it stands, and what's around a value stays" {
  cookies = [
    "sid=deleted; Max-Age=0",
    `sid="abcDEF123456"`,
    "sid=; Path=/",
    "theme=dark; sid=notAcookie99",
  ]
  expected = [
    "sid=__SCRUBBED_session__; Max-Age=0",
    `sid="__SCRUBBED_session__"`,
    cookies[2],
    cookies[3],
  ]
  expect saved([received(setting(cookies), "1 item deleted")], with_places([
    ("session", :cookie("sid")),
  ])) == [received(setting(expected), "1 item deleted")]
}

// Which label a value gets.

test "a registered value keeps its label, a short one takes its place's, and a long one the first" {
  (value, at_b, at_upper_c) = each(
    ("pin1", "z", "z"),
    ("tok-12345678", "z", "z"),
    ("pin2", "b", "C"),
    ("tok-87654321", "C", "C"),
    // The whole value goes, and not just the part that's registered.
    ("x-pin1", "b", "C"),
    ("x-tok-12345678", "C", "C"),
  )

  scrubber =
    with_places([("b", :cookie("b")), ("C", :cookie("c"))], [("z", "pin1"), ("z", "tok-12345678")])

  expect saved([sent("/", [("cookie", "b={value}; c={value}")])], scrubber)
    == [sent("/", [("cookie", "b={marker(at_b)}; c={marker(at_upper_c)}")])]
}

test "a value under several labels takes the first, unless it's registered" {
  field = ("b", Place.json_field("token"))
  header = ("a", Place.header("authorization"))
  var scrubber = with_places(each([field, header], [header, field]))
  label = each("a", "z")
  if label == "z" { scrubber.register("z", "tok-12345678") }

  captured = [
    received([], `{"token":"tok-12345678"}`),
    sent("/", [("authorization", "Bearer tok-12345678")]),
  ]
  expect saved(captured, scrubber) == [
    received([], "\{\"token\":\"{marker(label)}\"}"),
    sent("/", [("authorization", "Bearer {marker(label)}")]),
  ]
}

test "a registered value keeps its label at a parameter, as it's written or as it decodes" {
  scrubber = with_places([("c", :parameter("code"))], [("z", each("a/b", "a%2fb"))])
  expect saved([sent("/?code=a%2fb")], scrubber) == [sent("/?code=__SCRUBBED_z__")]
}

test "of two places that have the very same value, the first label's marker is used" {
  inner = ("b", Place.parameter("k"))
  outer = ("a", Place.parameter("x?k"))
  expect saved([sent("/#z=1&x?k=q7")], with_places(each([inner, outer], [outer, inner])))
    == [sent("/#z=1&x?k=__SCRUBBED_a__")]
}

test "a label can have a marker's own words in it" {
  label = each("__SCRUBBED_a__", "SCRUBBED_a", "_")
  expect saved([sent("/?code=q7")], with_places([(label, :parameter("code"))]))
    == [sent("/?code={marker(label)}")]
}

// Places that overlap, or that scrubbing changes.

test "a place inside another gets no marker of its own, and its value is still sought" {
  scrubber = with_places([("all", :header("cookie")), ("session", :cookie("sid"))])
  expect saved([sent("/abcDEF123456", [("cookie", "a=1; sid=abcDEF123456")])], scrubber)
    == [sent("/__SCRUBBED_session__", [("cookie", marker("all"))])]
}

test "a place is still seen where its name is scrubbed, and a credential around it goes whole" {
  scrubber = with_places([("a", :cookie("sid"))], [("z", each("sid", "cookie"))])
  expect not saved([sent("/", [("cookie", "sid=q7")])], scrubber)[0].request.headers[0].1
    .contains("q7")

  around = with_places([("a", :header("authorization"))], [("z", "ann q7")])
  expect saved([sent("/", [("authorization", "ann q7")])], around)
    == [sent("/", [("authorization", marker("z"))])]
}

test "where scrubbing leaves more than a marker at a place, that's replaced too" {
  scrubber = with_places(
    [("a", :cookie("sid")), ("b", :parameter("code"))],
    [("z", "7; Pa"), ("z", "-type")],
  )
  (captured, expected) = each(
    // The registered value runs out of the cookie.
    (
      received([("set-cookie", "sid=q7; Path=/; Secure")]),
      received([("set-cookie", "sid=__SCRUBBED_a__; Secure")]),
    ),
    // The body has no content-type once that name is scrubbed.
    (
      received([("content-type", "text/plain")], "code=q7"),
      received([("content__SCRUBBED_z__", "text/plain")], "code=__SCRUBBED_b__"),
    ),
  )

  expect saved([captured], scrubber) == [expected]
  expect saved([expected], scrubber) == [expected]
}

test "a content-length that's a named place gets its marker" {
  scrubber = with_places([("size", :header("content-length"))], [("z", "tok-123")])
  expect saved([received([("content-length", "7")], "tok-123")], scrubber)
    == [received([("content-length", marker("size"))], marker("z"))]
}

// Parameters.

test "a parameter is found in a form and in a redirect, and its decoded value is sought" {
  scrubber = with_places([("password", :parameter("user[password]")), ("code", :parameter("code"))])
  headers: Headers = [("content-type", "application/x-www-form-urlencoded; charset=utf-8")]
  exchange = Exchange {
    request: Request {
      url: "/",
      headers,
      body: "user%5Bpassword%5D=open+sesame%21&zipcode=12345678".bytes,
    },
    reply: Reply {
      headers: [("Location", "/cb?x=1#code=SplxlOBeZQQ")],
      body: "hello, open sesame!".bytes,
    },
  }

  expect saved([exchange], scrubber) == [
    Exchange {
      request: Request {
        url: "/",
        headers,
        body: "user%5Bpassword%5D=__SCRUBBED_password__&zipcode=12345678".bytes,
      },
      reply: Reply {
        headers: [("Location", "/cb?x=1#code=__SCRUBBED_code__")],
        body: "hello, __SCRUBBED_password__".bytes,
      },
    },
  ]
}

test "a parameter that's short once it's decoded, or isn't text, isn't sought elsewhere" {
  value = each("%61%62%63", "%FFabcdefgh")
  expect saved([sent("/{value}?code={value}", [], "code={value}")], with_places([
    ("c", :parameter("code")),
  ])) == [sent("/{value}?code=__SCRUBBED_c__", [], "code=__SCRUBBED_c__")]
}

test "a parameter after a fragment's ? is found, though a = comes before that" {
  route = each("/invite/YW5uQHguaW8=", "/cb;lang=en")
  captured = [received([("location", "/app#{route}?code=SplxlOBeZQQ")]), sent("/use/SplxlOBeZQQ")]
  expect saved(captured, naming_code()) == [
    received([("location", "/app#{route}?code=__SCRUBBED_code__")]),
    sent("/use/__SCRUBBED_code__"),
  ]
}

test "a value in a fragment is replaced whole, though it has the fragment's ? in it" {
  expect saved([sent("/app#code=ab?cd&next=/a?b=1")], naming_code())
    == [sent("/app#code=__SCRUBBED_code__&next=/a?b=1")]

  // Here one value is inside another, and both are sought.
  expect saved(
    [sent("/#code=a?code=SplxlOBeZQQ", [], "a?code=SplxlOBeZQQ SplxlOBeZQQ")],
    naming_code(),
  ) == [sent("/#code=__SCRUBBED_code__", [], "__SCRUBBED_code__ __SCRUBBED_code__")]
}

// Forms.

test "the last value of a form that ends in a line feed is sought without it" {
  captured = [
    received(form_type, "access_token=[REDACTED]\n"),
    sent("/", [("authorization", "Bearer [REDACTED]")]),
  ]
  expect saved(captured, with_places([("tok", :parameter("access_token"))])) == [
    received(form_type, "access_token=[REDACTED]\n"),
    sent("/", [("authorization", "Bearer [REDACTED]")]),
  ]
}

fn saved_body(body: Str) -> Text {
  saved([sent("/", [], body)], naming_code())[0].request.body.utf8_lossy()
}

// The white space that ends a form stays, and any other is part of a value.
test saved_body {
  "a=1&code=abc\r\n"     => "a=1&code=__SCRUBBED_code__\r\n"
  "a=2&code=\n"          => "a=2&code=\n"
  "a=3&code=abc%0A"      => "a=3&code=__SCRUBBED_code__"
  "code=a\n&code= b+ \t" => "code=__SCRUBBED_code__&code=__SCRUBBED_code__ \t"
  "code=a\u{c}\n"        => "code=__SCRUBBED_code__\n"
}

test "JSON or markup with no content-type isn't read as a form" {
  body = each(`{"next":"/cb?s=1&code=*","total":6}`, "\n" + `<a href="/cb?s=1&code=*">go</a>`)
  reply = received([], body.replace("*", "SplxlOBeZQQ"))
  expect saved([reply], naming_code()) == [reply]
  expect saved([reply, sent("/cb?code=SplxlOBeZQQ")], naming_code())
    == [received([], body.replace("*", marker("code"))), sent("/cb?code=__SCRUBBED_code__")]
}

test "a content-type decides whether a body is a form, however it begins" {
  expect saved_body("[a]=1&code=xyz") == "[a]=1&code=xyz"
  expect saved([sent("/", form_type, "[a]=1&code=xyz")], naming_code())
    == [sent("/", form_type, "[a]=1&code=__SCRUBBED_code__")]
}

test "a body is a form if any content-type says so, and isn't if that's empty" {
  both: Headers = [("content-type", "text/plain")] + form_type
  expect saved([sent("/", both, "code=xyz")], naming_code())
    == [sent("/", both, "code=__SCRUBBED_code__")]

  untyped = sent("/", [("content-type", "")], "code=xyz")
  expect saved([untyped], naming_code()) == [untyped]
}

// JSON's fields.

test "a number's marker is put in quotes at its field, and nowhere else" {
  scrubber = with_places([("otp", :json_field("otp"))], [("z", "7654")])
  (body, expected) = each(
    (
      `data: {"a":[{"otp" : 482913}],"otp":null,"id":482913,"note":"otp"}`,
      `data: {"a":[{"otp" : "__SCRUBBED_otp__"}],"otp":null,"id":482913,"note":"otp"}`,
    ),
    (`{"otp":48291377,"id":48291377}`, `{"otp":"__SCRUBBED_otp__","id":__SCRUBBED_otp__}`),
    (`{"otp":7654,"otp":76543}`, `{"otp":"__SCRUBBED_z__","otp":"__SCRUBBED_otp__"}`),
  )

  expect saved([received([], body)], scrubber) == [received([], expected)]
}

test "a field is found in a body that isn't text, even if its value isn't" {
  value = concat(["p", [0xe4], "ssword1"])
  expect saved([sent("/", [], concat([value, `"pw":"`, value, `"`]))], with_places([
    ("pw", :json_field("pw")),
  ])) == [sent("/", [], concat([value, `"pw":"__SCRUBBED_pw__"`]))]
}

// Refusals.

test "a found value in the file's name is refused, and isn't quoted" {
  scrubber = with_places([("session", :cookie("sid"))])
  exchange = received([("set-cookie", "sid=abcDEF123456")])
  expect save([exchange], scrubber, "abcDEF123456.json") fails FixtureError(error)
    and "{error}"
      == "fixture __SCRUBBED_session__.json: the value of session would survive scrubbing"

  expect save([exchange], scrubber, "../abcDEF123456") fails FixtureError {
    file: "../__SCRUBBED_session__",
    problem: :bad_name,
  }

  expect save([exchange, received([], [0x1f, 0x8b])], scrubber, "abcDEF123456") fails FixtureError {
    file: "__SCRUBBED_session__",
    problem: :compressed_body,
  }

  expect FixtureFolder.save never called
}

test "a found value that a marker or the file's format spells is refused" {
  exchange = received([("set-cookie", "sid={each("SCRUBBED", "exchanges")}")])
  expect save([exchange], with_places([("session", :cookie("sid"))])) fails FixtureError {
    file: "a.json",
    problem: :leak("session"),
  }

  expect FixtureFolder.save never called
}
