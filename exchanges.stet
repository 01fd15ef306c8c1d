// A request and its reply, and how they're scrubbed.

part exchanges_terms

import ./places { Part, Site }
import ./rounds { Scrubbable }
import ./scrubber { Leak, Scrubber }

// Names and values, in order. A name may repeat, as set-cookie does.
pub type Headers = List<(Text, Text)>

pub data Request { method: Text = "GET", url: Text, headers: Headers = [], body: List<u8> = [] }
pub data Reply { status: u16 = 200, headers: Headers = [], body: List<u8> = [] }
pub data Exchange { request: Request, reply: Reply }

internal fn Request.exposed(self, scrubber: Scrubber) -> List<Site> {
  scrubber.exposed(:url, @url) + exposed_in(@headers, @body, scrubber)
}

fn exposed_in(headers: Headers, body: [u8], scrubber: Scrubber) -> List<Site> {
  claim result.is_empty() == has_nothing_exposed(headers, body, scrubber)

  headers.flat_map(((name, value)) => scrubber.exposed(:header(name), value))
    + scrubber.exposed(Part.of_body(headers, body), body)
}

pub fn scrub(exchange: Exchange, scrubber: Scrubber) -> Exchange fails Leak {
  claim if succeeds {
    result.is_clean(scrubber) and result.exposed(scrubber).is_empty()
  }

  claim if exchange.has_no_credential(scrubber) and exchange.has_nothing_exposed(scrubber) {
    succeeds and result == exchange
  }

  claim if fails Leak { label } { exchange.leaks(label, scrubber) }

  rounds.scrub(exchange, scrubber)
}

pub Exchange is Scrubbable {
  // Each part is scrubbed before it's put in a file's format, where a marker could break that
  // format.
  fn scrub_once(self, scrubber: Scrubber) -> Exchange fails Leak {
    claim if succeeds { result.is_clean(scrubber) }
    claim if @has_no_credential(scrubber) and @has_nothing_exposed(scrubber) {
      succeeds and result == self
    }

    claim if fails Leak { label } { @leaks_at_once(label, scrubber) }

    (headers, body) = scrub_content(@reply.headers, @reply.body, scrubber)
    reply = Reply { status: @reply.status, headers, body }
    Exchange { request: scrub_request(@request, scrubber), reply }
  }

  fn exposed(self, scrubber: Scrubber) -> List<Site> {
    claim result.is_empty() == @has_nothing_exposed(scrubber)

    @request.exposed(scrubber) + exposed_in(@reply.headers, @reply.body, scrubber)
  }
}

fn scrub_request(request: Request, scrubber: Scrubber) -> Request fails Leak {
  claim if succeeds {
    scrubber.is_clean(result.method)
      and scrubber.is_clean(result.url)
      and scrubber.is_clean(result.body)
      and every (name, value) in result.headers {
        scrubber.is_clean(name) and scrubber.is_clean(value)
      }
  }

  claim if scrubber.is_absent_from(request.method)
      and scrubber.is_absent_from(request.url)
      and has_no_credential(request.headers, request.body, scrubber)
      and scrubber.exposed(:url, request.url).is_empty()
      and has_nothing_exposed(request.headers, request.body, scrubber) {
    succeeds and result == request
  }

  claim if fails Leak { label } {
    scrubber.survives(label, request.method, [])
      or scrubber.survives_in(label, :url, request.url)
      or leaks(label, request.headers, request.body, scrubber)
  }

  (headers, body) = scrub_content(request.headers, request.body, scrubber)
  Request {
    method: scrubber.scrub(request.method),
    url: scrubber.scrub_text_part(:url, request.url),
    headers,
    body,
  }
}

fn scrub_content(headers: Headers, body: [u8], scrubber: Scrubber) -> (Headers, List<u8>) {
  claim if succeeds {
    scrubber.is_clean(result.1)
      and every (name, value) in result.0 { scrubber.is_clean(name) and scrubber.is_clean(value) }
  }

  claim if has_no_credential(headers, body, scrubber)
      and has_nothing_exposed(headers, body, scrubber) {
    succeeds and result.0 == headers and result.1 == body
  }

  claim if fails Leak { label } { leaks(label, headers, body, scrubber) }

  scrubbed_body = scrubber.scrub_part(Part.of_body(headers, body), body)
  var scrubbed_headers = Headers()
  for at, (name, value) in headers {
    invariant if has_no_credential(headers, body, scrubber)
        and has_nothing_exposed(headers, body, scrubber) {
      scrubbed_headers == headers[..at]
    }

    // The old length would be wrong in a replay, and would give away the credential's.
    is_stale = scrubbed_body.size != body.size and name.equals_no_case_ascii("content-length")
    current = if is_stale { "{scrubbed_body.size}" } else { copy value }

    // The new length could itself spell a value, and a marker there would be no length.
    if is_stale and scrubber.exposed(:header(name), current).is_empty() { scrubber.check(current) }
    scrubbed_value = scrubber.scrub_text_part(:header(name), current)
    scrubbed_headers.push((scrubber.scrub(name), scrubbed_value))
  }

  (scrubbed_headers, scrubbed_body)
}
