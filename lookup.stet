// Keeps the credentials and each listed form of them, so that one pass over a text finds them all.

import ./credentials { Credential }
import ./forms { Form }
import ./occurrences { CredentialIndex, Occurrence }
import ./sieve { Candidate, Sieve }

// One form of one credential.
data Source { form: Form, index: CredentialIndex }

data Match { start: Size, end: Size, source: Source }

fn Match.occurrence(self) -> Occurrence {
  Occurrence { start: @start, end: @end, subject: @source.index }
}

// The credentials are in the order that they were added. What's found is in the order that
// `precedes` gives.
pub type Lookup {
  pub readonly credentials: List<Credential>,
  sources: Map<List<u8>, List<Source>>,
  sieve: Sieve,
}
  // The table has every form of every value and nothing else, and the sieve stops none of them.
  claim every index, credential in @credentials {
    every form in Form.all {
      is_listed(@sources, form.written(credential.value), Source { form, index })
    }
  }

  claim every written, sources in @sources {
    @sieve.lets_through(written) and every source in sources {
      @credentials.get(source.index) is some(credential)
        and written == source.form.written(credential.value)
    }
  }

spec fn is_listed(sources: Map<List<u8>, List<Source>>, written: [u8], source: Source) -> Bool {
  sources.get(written) is some(listed) and listed.has(source)
}

pub fn Lookup.new() -> Lookup {
  claim result.credentials.is_empty()

  Lookup { credentials: [], sources: Map(), sieve: Sieve.new() }
}

pub fn Lookup.add(edit self, take credential: Credential) {
  require not credential.value.is_empty()
  claim @credentials == old @credentials + [old credential]

  index = @credentials.size
  @credentials.push(credential)
  value = @credentials[index].value
  for done, form in Form.all {
    invariant every earlier, other in old @credentials {
      every each_form in Form.all {
        is_listed(@sources, each_form.written(other.value), Source {
          form: each_form,
          index: earlier,
        })
      }
    }

    invariant every earlier in Form.all[..done] {
      is_listed(@sources, earlier.written(value), Source { form: earlier, index })
    }

    invariant every written, sources in @sources {
      @sieve.lets_through(written) and every source in sources {
        @credentials.get(source.index) is some(other)
          and written == source.form.written(other.value)
      }
    }

    written = form.of(value)
    @sieve.add(written)
    @sources.get_or_insert(written, []).push(Source { form, index })
  }
}

// Returns the index of each credential whose value is exactly this.
pub fn Lookup.indexes_of(self, value: [u8]) -> List<CredentialIndex> {
  claim every index in result {
    @credentials.get(index) is some(other) and other.value == value
  }

  claim every index, other in @credentials {
    if other.value == value { result.has(index) }
  }

  sources = @sources.get(value) else return []
  sources.filter(source => source.form is :raw).map(source => source.index)
}

// Returns each place where a value is in a listed form that counts there, even where they overlap.
pub fn Lookup.find_listed(self, text: [u8]) -> List<Occurrence> {
  claim every one in result {
    @credentials.get(one.subject) is some(credential) and any form in Form.all {
      occurrences.spells(one, text, form.written(credential.value))
    }
  }

  claim every credential in @credentials {
    every form in Form.all {
      if form.counts_in(text.utf8() is not none, credential.value) {
        occurrences.has_all(result, text, form.written(credential.value))
      }
    }
  }

  is_utf8 = text.utf8() is not none
  counted = @matches(text).filter(one => @counts(one.source, is_utf8))
  prove every index, credential in @credentials {
    every form in Form.all {
      if form.counts_in(is_utf8, credential.value) {
        has_each(counted, text, form.written(credential.value), Source { form, index })
      }
    }
  }

  counted.map(one => one.occurrence())
}

// Returns each place where a value is as it stands, if it counts there. `text` may be a part or a
// decoding of another, so the caller says whether to treat it as UTF-8.
pub fn Lookup.find_raw(self, text: [u8], is_utf8: Bool) -> List<Occurrence> {
  claim every one in result {
    @credentials.get(one.subject) is some(credential)
      and text.contains(credential.value)
      and one.end - one.start == credential.value.size
  }

  @matches(text)
    .filter(one => one.source.form is :raw and @counts(one.source, is_utf8))
    .map(one => one.occurrence())
}

fn Lookup.counts(self, source: Source, is_text_utf8: Bool) -> Bool {
  source.form.counts_in(is_text_utf8, @credentials[source.index].value)
}

fn Lookup.matches(self, text: [u8]) -> List<Match> {
  claim every one in result { @is_true(one, text) }
  claim every index, credential in @credentials {
    every form in Form.all {
      has_each(result, text, form.written(credential.value), Source { form, index })
    }
  }

  candidates = @candidates(text)
  var matches = candidates.flat_map(candidate => @matches_at(candidate, text))
  prove every index, credential in @credentials {
    every form in Form.all {
      has_each(matches, text, form.written(credential.value), Source { form, index })
    }
  } by {
    spec written = form.written(credential.value)
    prove is_listed(@sources, written, Source { form, index }) and @sieve.lets_through(written)
    prove every start in 0..text.size {
      if appears_at(text, written, start) {
        matches.has(Match { start, end: start + written.size, source: Source { form, index } })
      }
    } by {
      spec end = start + written.size
      prove text[start..end] == written
      prove candidates.has(Candidate { start, end })
      prove @matches_at(Candidate { start, end }, text)
        .has(Match { start, end, source: Source { form, index } })
    }
  }

  matches.sort_with((a, b) => @precedes(a.source, b.source))
  matches
}

// Of two credentials in the very same place, the one that's listed first gets its marker. So a raw
// value wins over another's encoded form, a registered value wins over another's spelling, and of
// two spellings, the one with the first label wins.
fn Lookup.precedes(self, a: Source, b: Source) -> Bool {
  if a.form != b.form { return Int(a.form) < Int(b.form) }

  first = @credentials[a.index]
  second = @credentials[b.index]
  if first.is_registered != second.is_registered { return first.is_registered }
  if not first.is_registered and first.label != second.label { return first.label < second.label }
  a.index < b.index
}

// Returns each place where a form is, and maybe a few others.
fn Lookup.candidates(self, text: [u8]) -> List<Candidate> {
  claim every one in result { one.start < one.end <= text.size }
  claim every written, _ in @sources { has_places(result, text, written) }

  sifted = @sieve.candidates(text)
  prove every written, _ in @sources { has_places(sifted, text, written) } by {
    prove every start in 0..text.size {
      if appears_at(text, written, start) { text[start..start + written.size] == written }
    }
  }

  // Long runs of one byte pass the sieve at nearly every place. Then it's quicker to seek each form
  // by itself than to read all of those.
  if sifted.sum(one => one.end - one.start) <= text.size * @sources.size { return sifted }
  @sources.keys().flat_map(written => places_of(written, text))
}

fn places_of(written: [u8], text: [u8]) -> List<Candidate> {
  claim every one in result { one.end == one.start + written.size and one.end <= text.size }
  claim has_places(result, text, written)

  var found = List<Candidate>(), from = 0
  while from <= text.size {
    invariant every start in 0..from {
      if appears_at(text, written, start) {
        found.has(Candidate { start, end: start + written.size })
      }
    }

    start = from + (text[from..].find_bytes(written) else break)
    found.push(Candidate { start, end: start + written.size })
    from = start + 1
  }

  found
}

fn Lookup.matches_at(self, candidate: Candidate, text: [u8]) -> List<Match> {
  Candidate { start, end } = candidate
  sources = @sources.get(text[start..end]) else return []
  sources.map(source => Match { start, end, source })
}

spec fn Lookup.is_true(self, one: Match, text: [u8]) -> Bool {
  @credentials.get(one.source.index) is some(credential)
    and appears_at(text, one.source.form.written(credential.value), one.start)
    and one.end == one.start + one.source.form.written(credential.value).size
}

// Whether each place where `written` occurs is among the matches, with this source.
spec fn has_each(matches: [Match], text: [u8], written: [u8], source: Source) -> Bool {
  every start in 0..text.size {
    if appears_at(text, written, start) {
      matches.has(Match { start, end: start + written.size, source })
    }
  }
}

spec fn has_places(found: [Candidate], text: [u8], written: [u8]) -> Bool {
  every start in 0..text.size {
    if appears_at(text, written, start) {
      found.has(Candidate { start, end: start + written.size })
    }
  }
}
