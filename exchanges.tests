import ./helpers { scrubber_of }

fn exchange_with(text: Str) -> Exchange {
  headers: Headers = [("x-{text}", "a"), ("cookie", "id={text}")]
  Exchange {
    request: Request { method: "M{text}", url: "/?k={text}", headers, body: concat(["<{text}>"]) },
    reply: Reply { status: 201, headers, body: concat([[0xff], text]) },
  }
}

test "every part of an exchange is scrubbed" {
  expect scrub(exchange_with("tok-123"), scrubber_of([("key", "tok-123")]))
    == exchange_with("__SCRUBBED_key__")
}

test "a new content-length that spells a value is refused" {
  reply = Reply { headers: [("content-length", "7")], body: "tok-123".bytes }
  scrubber = scrubber_of([("key", "tok-123"), ("pin", "16")])
  expect scrub(Exchange { request: Request { url: "/" }, reply }, scrubber) fails Leak {
    label: "pin",
  }
}

test "content-length follows a body that changed, and no other" {
  request = Request { url: "/", headers: [("content-length", "99")], body: "plain".bytes }
  reply = Reply { headers: [("Content-Length", "7")], body: "tok-123".bytes }
  scrubbed = scrub(Exchange { request, reply }, scrubber_of([("key", "tok-123")]))
  expect scrubbed.request == request
  expect scrubbed.reply.headers == [("Content-Length", "16")]
}
