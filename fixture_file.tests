const sample = `
  {"exchanges":[{
  "request":{"method":"POST","url":"/login","headers":[["accept","*/*"]],"body":{"text":"hé"}},
  "reply":{"status":201,"headers":[],"body":{"base64":"/wA="}}}]}
  `

test "a body is saved as text if it is text, and as base64 if not" {
  request = Request {
    method: "POST",
    url: "/login",
    headers: [("accept", "*/*")],
    body: "hé".bytes,
  }

  exchanges = [Exchange { request, reply: Reply { status: 201, body: [0xff, 0] } }]
  expect decode(sample) == exchanges
  expect encode(exchanges).words().list().join("") == sample.words().list().join("")
}

test "a fixture reads back as it was written" (exchanges: List<Exchange>) {
  expect decode(encode(exchanges)) == exchanges
}

test "a damaged fixture is refused" {
  file = each("", "\{}", sample.replace("body", "boddy"), sample.replace("201", "-1"))
  expect decode(file) fails json.Error { .. }
}
