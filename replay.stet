// Answers requests from a fixture, with no service to call.

part of fixtures

// What a request has to share with a recorded one. Headers are left out, since dates, trace ids and
// the like differ from run to run.
data RequestKey { method: Text, url: List<u8>, body: List<u8> }

// Recorded requests go through this too, since a stand-in such as `test` may also be an ordinary
// part of one, and both sides then have to lose it alike.
fn RequestKey.of(request: Request, scrubber: Scrubber) -> RequestKey fails Leak {
  RequestKey {
    method: scrubber.scrub(request.method),
    url: comparable(:url, request.url, scrubber),
    body: comparable(:body(ContentType.of(request.headers)), request.body, scrubber),
  }
}

// A request's URL or body, as it's scrubbed for comparing. A marker can change whether a body is a
// form, so its part is worked out again in each round.
data Compared { field: Field, bytes: List<u8> }
type Field = url | body(ContentType)

fn Compared.part(self) -> Part {
  match @field {
    :url => :url
    :body(content_type) => content_type.part(@bytes)
  }
}

Compared is Scrubbable {
  fn scrub_once(self, scrubber: Scrubber) -> Compared fails Leak {
    Compared { field: @field, bytes: scrubber.make_alike(@part(), @bytes) }
  }

  fn exposed(self, scrubber: Scrubber) -> List<Site> { scrubber.exposed(@part(), @bytes) }
}

// Scrubs `bytes`, and gives each value at a place that place's own marker, so that all are alike.
fn comparable(field: Field, bytes: [u8], scrubber: Scrubber) -> List<u8> fails Leak {
  scrubbed = rounds.scrub(Compared { field, bytes }, scrubber)
  if scrubber.all_sites(scrubbed.part(), scrubbed.bytes).is_empty() { return scrubbed.bytes }

  // A stand-in that runs past the end of a place has left its own marker there.
  scrubbed.scrub_once(scrubber).bytes
}

pub type Replay { file: Text, scrubber: Scrubber, unused: Map<RequestKey, Deque<Reply>> }

// Loads a fixture. Requests will be scrubbed before they're matched, so `scrubber` should have the
// stand-ins that the test sends, under the labels that the real credentials had. A value at
// one of its named places needs no stand-in.
pub fn Replay.load(file: Str, take scrubber: Scrubber) -> Replay fails FixtureError
    uses FixtureFolder.load {
  claim if fails FixtureError(error) { error.is_printable(old scrubber) }

  name = FileName.of(copy file) else fail fixture_error(file, :bad_name, scrubber)
  contents = match FixtureFolder.load(name) {
    :found(found) => found
    :failed(cause) => fail fixture_error(file, :folder(cause), scrubber)
    :timed_out | :canceled | :malformed => fail fixture_error(file, :no_answer, scrubber)
  }

  recorded = fixture_file.decode(contents) catch e {
    fail fixture_error(file, :damaged(printable("{e}", scrubber)), scrubber)
  }

  var unused = Map<RequestKey, Deque<Reply>>()
  for exchange in take recorded {
    // If a marker spells a stand-in, `reply_to` refuses this request, and says which label.
    key = RequestKey.of(exchange.request, scrubber) catch _ { continue }
    unused.get_or_insert(key, Deque()).push_back(exchange.reply)
  }

  Replay { file, scrubber, unused }
}

// Returns the first unused reply that was recorded for this method, URL and body.
pub fn Replay.reply_to(edit self, request: Request) -> Reply fails FixtureError uses nothing {
  claim if fails FixtureError(error) { error.is_printable((old self).scrubber_for(request)) }

  // Whatever was sent, its quote fits on a line.
  claim if fails FixtureError { problem: :not_recorded(_, body), .. } {
    fits_on_a_line(body, (old self).scrubber_for(request))
  }

  key = RequestKey.of(request, @scrubber) catch leak {
    fail fixture_error(@file, :leak(leak.label), @scrubber_for(request))
  }

  if edit @unused.get(key) is some(replies) and replies.pop_front() is some(reply) { return reply }

  scrubber = @scrubber_for(request)
  problem =
    Problem.not_recorded(printable_line(request, scrubber), printable_body(request, scrubber))
  fail fixture_error(@file, problem, scrubber)
}

// This is only for errors. A match that sought the request's values elsewhere would depend on them.
fn Replay.scrubber_for(self, request: Request) -> Scrubber {
  @scrubber.with_values(request.exposed(@scrubber))
}
