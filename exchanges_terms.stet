// The terms that the claims about an exchange are written in. None of this runs.

part of exchanges

// Whether no text or body in it has a listed form of a credential.
pub spec fn Exchange.is_clean(self, scrubber: Scrubber) -> Bool {
  scrubber.is_clean(@request.method)
    and scrubber.is_clean(@request.url)
    and scrubber.is_clean(@request.body)
    and scrubber.is_clean(@reply.body)
    and every (name, value) in @request.headers + @reply.headers {
      scrubber.is_clean(name) and scrubber.is_clean(value)
    }
}

// Whether no text or body in it has a credential in any form that's searched for.
pub spec fn Exchange.has_no_credential(self, scrubber: Scrubber) -> Bool {
  scrubber.is_absent_from(@request.method)
    and scrubber.is_absent_from(@request.url)
    and has_no_credential(@request.headers, @request.body, scrubber)
    and has_no_credential(@reply.headers, @reply.body, scrubber)
}

spec fn has_no_credential(headers: Headers, body: [u8], scrubber: Scrubber) -> Bool {
  scrubber.is_absent_from(body) and every (name, value) in headers {
    scrubber.is_absent_from(name) and scrubber.is_absent_from(value)
  }
}

// Whether each of its named places is empty or has just a marker.
pub spec fn Exchange.has_nothing_exposed(self, scrubber: Scrubber) -> Bool {
  scrubber.exposed(:url, @request.url).is_empty()
    and has_nothing_exposed(@request.headers, @request.body, scrubber)
    and has_nothing_exposed(@reply.headers, @reply.body, scrubber)
}

spec fn has_nothing_exposed(headers: Headers, body: [u8], scrubber: Scrubber) -> Bool {
  opaque

  scrubber.exposed(Part.of_body(headers, body), body).is_empty()
    and every (name, value) in headers { scrubber.exposed(:header(name), value).is_empty() }
}

spec data Rounds { count: Int }

// Whether a value with this label would survive some round of its scrubbing.
pub spec fn Exchange.leaks(self, label: [u8], scrubber: Scrubber) -> Bool {
  opaque

  any later: Exchange {
    any taken: Rounds {
      rounds.becomes(self, later, taken.count, scrubber) and later.leaks_at_once(label, scrubber)
    }
  }
}

// Whether a value with this label would survive the scrubbing of some text or body in it.
spec fn Exchange.leaks_at_once(self, label: [u8], scrubber: Scrubber) -> Bool {
  scrubber.survives(label, @request.method, [])
    or scrubber.survives_in(label, :url, @request.url)
    or leaks(label, @request.headers, @request.body, scrubber)
    or leaks(label, @reply.headers, @reply.body, scrubber)
}

spec fn leaks(label: [u8], headers: Headers, body: [u8], scrubber: Scrubber) -> Bool {
  opaque

  part = Part.of_body(headers, body)
  scrubber.survives_in(label, part, body) or any (name, value) in headers {
    scrubber.survives(label, name, [])
      or scrubber.survives_in(label, :header(name), value)
      or name.equals_no_case_ascii("content-length") and any length: Text {
        length == signed_decimal(scrubber.part_with_markers(part, body).size)
          and (scrubber.label_is_in(label, length)
            or scrubber.survives_in(label, :header(name), length))
      }
  }
}
