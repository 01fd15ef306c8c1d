// A request and its reply, and how they're scrubbed.

import ./scrubber { Leak, Scrubber }

// Names and values, in order. A name may repeat, as set-cookie does.
pub type Headers = List<(Text, Text)>

pub data Request { method: Text = "GET", url: Text, headers: Headers = [], body: List<u8> = [] }
pub data Reply { status: u16 = 200, headers: Headers = [], body: List<u8> = [] }
pub data Exchange { request: Request, reply: Reply }

// Each part is scrubbed before it's put in a file's format, where a marker could break that format.
pub fn scrub(exchange: Exchange, scrubber: Scrubber) -> Exchange fails Leak {
  (headers, body) = scrub_content(exchange.reply.headers, exchange.reply.body, scrubber)
  reply = Reply { status: exchange.reply.status, headers, body }
  Exchange { request: scrub_request(exchange.request, scrubber), reply }
}

fn scrub_request(request: Request, scrubber: Scrubber) -> Request fails Leak {
  (headers, body) = scrub_content(request.headers, request.body, scrubber)
  Request {
    method: scrubber.scrub(request.method),
    url: scrubber.scrub(request.url),
    headers,
    body,
  }
}

fn scrub_content(headers: Headers, body: [u8], scrubber: Scrubber) -> (Headers, List<u8>) {
  scrubbed_body = scrubber.scrub_bytes(body)
  var scrubbed_headers = Headers()
  for (name, value) in headers {
    // The old length would be wrong in a replay, and would give away the credential's.
    is_stale = scrubbed_body.size != body.size and name.equals_no_case_ascii("content-length")
    scrubbed_value = if is_stale { "{scrubbed_body.size}" } else { scrubber.scrub(value) }
    scrubbed_headers.push((scrubber.scrub(name), scrubbed_value))
  }

  (scrubbed_headers, scrubbed_body)
}
