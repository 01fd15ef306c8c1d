// Captures exchanges, and saves them as a fixture.

part of fixtures

// What was captured still has its credentials, so it's kept from debug traces as they are.
sealed Unscrubbed

// Exchanges stay in memory, as they were, until they're saved. So a credential that only a reply
// reveals, such as a session cookie, can be registered after it was captured.
pub type Recorder { captured: Unscrubbed<List<Exchange>> }

fn Recorder.unscrubbed(self) -> [Exchange] { reveal @captured }

pub fn Recorder.new() -> Recorder {
  claim result.unscrubbed().is_empty()

  Recorder { captured: Unscrubbed(List<Exchange>()) }
}

pub fn Recorder.capture(edit self, take request: Request, take reply: Reply) uses nothing {
  claim @unscrubbed()
    == (old self).unscrubbed() + [Exchange { request: old request, reply: old reply }]

  reveal @captured.push(Exchange { request, reply })
}

// Whether a value with this label is in the file's name, survives the scrubbing of an exchange, or
// is spelled by the file that the scrubbed exchanges make.
spec fn Recorder.would_leak(self, label: [u8], file: [u8], scrubber: Scrubber) -> Bool {
  scrubber.label_is_in(label, file)
    or any exchange in @unscrubbed() { exchange.leaks(label, scrubber) }
    or @scrubbed(scrubber) returns scrubbed
      and scrubber.label_is_in(label, fixture_file.encode(scrubbed))
}

// Scrubs all that has been captured, and saves it in the fixture folder as `file`.
pub fn Recorder.save(self, file: Str, scrubber: Scrubber) fails FixtureError
    uses FixtureFolder.save {
  // This has the registered values, and those that were found at the named places.
  spec full = @extend(scrubber)

  claim before FixtureFolder.save(name, contents) {
    name == file and full.is_clean(name) and full.is_clean(contents)
  }

  claim before FixtureFolder.save(_, contents) {
    scrubber.is_clean(contents) and every exchange in @unscrubbed() {
      every site in exchange.exposed(scrubber) {
        if site.text is some(value) and value.size >= 8 { not scrubbing.shows(contents, value) }
      }
    }
  }

  // A body is escaped or in base64 there, so this is about what a reader gets back from the file.
  claim before FixtureFolder.save(_, contents) {
    if fixture_file.decode(contents) returns saved {
      every exchange in saved {
        exchange.is_clean(full) and exchange.exposed(full).is_empty()
      }
    }
  }

  // `encode` claims that this reads back as it was written.
  claim before FixtureFolder.save(_, contents) { contents == fixture_file.encode(@scrubbed(full)) }

  claim before FixtureFolder.save(_, _) {
    every exchange in @unscrubbed() { not compression.is_compressed(exchange) }
  }

  claim if fails FixtureError { problem: :leak(_) | :compressed_body | :bad_name, .. } {
    FixtureFolder.save never called
  }

  claim succeeds == (FixtureFolder.save returned :saved)
  claim FixtureFolder.save.calls.size <= 1

  // It only gives up without asking the folder for one of these three reasons, and each is true.
  claim if FixtureFolder.save never called {
    fails FixtureError { problem: :leak(_) | :compressed_body | :bad_name, .. }
  }

  claim if fails FixtureError { problem: :bad_name, .. } { FileName.of(copy file) is none }
  claim if fails FixtureError { problem: :compressed_body, .. } {
    any exchange in @unscrubbed() { compression.is_compressed(exchange) }
  }

  claim if fails FixtureError { problem: :leak(label), .. } { @would_leak(label, file, full) }
  claim if fails FixtureError(error) and full.is_absent_from(file) { error.file == file }
  claim if fails FixtureError(error) { error.is_printable(full) }

  // This comes first, since an error mustn't quote a value that was found either.
  extended = @extend(scrubber)
  name = FileName.of(copy file) else fail fixture_error(file, :bad_name, extended)
  if @unscrubbed().any(compression.is_compressed) {
    fail fixture_error(file, :compressed_body, extended)
  }

  contents = @scrubbed_contents(name, extended) catch leak {
    fail fixture_error(file, :leak(leak.label), extended)
  }

  match FixtureFolder.save(name, contents) {
    :saved => {}
    :failed(cause) => fail fixture_error(file, :folder(cause), extended)
    :timed_out | :canceled | :malformed => fail fixture_error(file, :no_answer, extended)
  }
}

// Returns `scrubber` with the values at this fixture's named places registered.
fn Recorder.extend(self, scrubber: Scrubber) -> Scrubber {
  claim every bytes: List<u8> {
    if result.is_clean(bytes) { scrubber.is_clean(bytes) }
  }

  claim every exchange in @unscrubbed() {
    every site in exchange.exposed(scrubber) {
      if site.text is some(value) and value.size >= 8 { result.has_value(value) }
    }
  }

  scrubber.with_values(@unscrubbed().flat_map(exchange => exchange.exposed(scrubber)))
}

fn Recorder.scrubbed_contents(self, name: FileName, scrubber: Scrubber) -> Text fails Leak {
  claim if succeeds { scrubber.is_clean(name) and scrubber.is_clean(result) }
  claim if succeeds { result == fixture_file.encode(@scrubbed(scrubber)) }
  claim if fails Leak { label } { @would_leak(label, name, scrubber) }
  claim if succeeds and fixture_file.decode(result) returns saved {
    every exchange in saved {
      exchange.is_clean(scrubber) and exchange.exposed(scrubber).is_empty()
    }
  }

  // The name reaches the disk too.
  scrubber.check(name)

  // The format's own words and escapes could spell a value, so check the very bytes to be written.
  contents = fixture_file.encode(@scrubbed(scrubber))
  scrubber.check(contents)
  contents
}

fn Recorder.scrubbed(self, scrubber: Scrubber) -> List<Exchange> fails Leak {
  spec captured = @unscrubbed()

  claim if succeeds {
    result.size == captured.size and every i, exchange in result {
      exchange == exchanges.scrub(captured[i], scrubber)
        and exchange.is_clean(scrubber)
        and exchange.exposed(scrubber).is_empty()
    }
  }

  claim if fails Leak { label } {
    any exchange in captured { exchange.leaks(label, scrubber) }
  }

  var scrubbed = List<Exchange>()
  for at, exchange in @unscrubbed() {
    invariant scrubbed.size == at and every i, done in scrubbed {
      done == exchanges.scrub(captured[i], scrubber)
        and done.is_clean(scrubber)
        and done.exposed(scrubber).is_empty()
    }

    scrubbed.push(exchanges.scrub(exchange, scrubber))
  }

  scrubbed
}
