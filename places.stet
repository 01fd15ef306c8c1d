// The places where a service puts its credentials, and how to find the values there.

import ./scrubber { Label }

pub type Place = header(Text) | cookie(Text) | parameter(Text)

pub fn Place.name(self) -> Str {
  match self {
    :header(name) | :cookie(name) | :parameter(name) => name
  }
}

internal fn Place.is_same_as(self, other: Place) -> Bool {
  if self is :header(name) and other is :header(other_name) {
    return name.equals_no_case_ascii(other_name)
  }

  self == other
}

pub data NamedPlace { label: Label, place: Place }

// Which part of a request or a reply a text is.
pub type Part = url | header(name: Str) | body(is_form: Bool)

// A body with no content-type is read as a form too.
pub fn Part.of_body(headers: [(Text, Text)]) -> Part {
  types = headers.filter(((name, _)) => name.equals_no_case_ascii("content-type"))
  :body(
    types.is_empty() or types.any(((_, value)) => {
      value.cut(';').0.trim().equals_no_case_ascii("application/x-www-form-urlencoded")
    })
  )
}

// One occurrence of a named place. The bytes from `start` up to `end` spell its value, and `text`
// is what they decode to, or none if that isn't text.
pub data Site { label: Label, start: Size, end: Size, text: Text? }

data Span { start: Size, end: Size }

const token_characters =
  ascii_set_where(c => c is 'a'..='z' | 'A'..='Z' | '0'..='9' or "!#$%&'*+-.^_`|~".has(c))

// Returns each occurrence of this place in `bytes`, apart from those whose value is empty.
pub fn NamedPlace.sites(self, part: Part, bytes: [u8]) -> List<Site> {
  whole = Span { start: 0, end: bytes.size }
  spans: List<Span> = match (@place, part) {
    (:header(name), :header(header)) if name.equals_no_case_ascii(header) => [
      header_value(header, bytes),
    ]
    (:cookie(name), :header(header)) if header.equals_no_case_ascii("cookie") =>
      cookie_values(name, bytes, whole)
    (:cookie(name), :header(header)) if header.equals_no_case_ascii("set-cookie") =>
      cookie_values(name, bytes, Span { start: 0, end: bytes.find_or_end(';') })
    (:parameter(name), :url) => url_values(name, bytes, whole)
    (:parameter(name), :header(header)) if header.equals_no_case_ascii("location") =>
      url_values(name, bytes, whole.trimmed(bytes))
    (:parameter(name), :body(true)) => parameter_values(name, bytes, whole)
    else => []
  }

  spans.filter(span => span.start < span.end).map(span => Site {
    label: @label,
    start: span.start,
    end: span.end,
    text: @place.decode(span.of(bytes)),
  })
}

fn Place.decode(self, written: [u8]) -> Text? {
  match self {
    :header(_) | :cookie(_) => copy written.utf8()
    :parameter(_) => written.percent_decode_lenient(plus_is_space: true).into_text()
  }
}

fn header_value(header: Str, bytes: [u8]) -> Span {
  value = Span { start: 0, end: bytes.size }.trimmed(bytes)
  if header.lower_ascii() is not "authorization" | "proxy-authorization" { return value }

  scheme_end = bytes.skip(value.start, token_characters)
  has_scheme = scheme_end < value.end and bytes[scheme_end].is_space()
  if has_scheme { Span { ..value, start: scheme_end }.trimmed(bytes) } else { value }
}

fn cookie_values(name: Str, bytes: [u8], pairs: Span) -> List<Span> {
  pair_values(bytes, pairs, ';', written => written.trim() == name.bytes).map(span => {
    value = span.trimmed(bytes)
    if value.of(bytes) is ['"', .., '"'] {
      Span { start: value.start + 1, end: value.end - 1 }
    } else {
      value
    }
  })
}

fn url_values(name: Str, bytes: [u8], url: Span) -> List<Span> {
  hash = url.start + url.of(bytes).find_or_end('#')
  query = Span { ..url, end: hash }.after('?', bytes)
  var fragment = url.after('#', bytes)

  // A page's router puts a path first, as in #/callback?code=1.
  if fragment.of(bytes).cut('=').0.has('?') { fragment = fragment.after('?', bytes) }
  parameter_values(name, bytes, query) + parameter_values(name, bytes, fragment)
}

fn parameter_values(name: Str, bytes: [u8], pairs: Span) -> List<Span> {
  pair_values(bytes, pairs, '&', written => {
    written.percent_decode_lenient(plus_is_space: true) == name.bytes
  })
}

// Returns the value of each `name=value` among `pairs` that has a wanted name.
fn pair_values(bytes: [u8], pairs: Span, separator: u8, is_wanted: fn([u8]) -> Bool) -> List<Span> {
  var values = List<Span>(), start = pairs.start
  for pair in pairs.of(bytes).split(separator) {
    end = start + pair.size
    (name, rest) = pair.cut('=')
    if rest is some(value) and is_wanted(name) {
      values.push(Span { start: end - value.size, end })
    }

    start = end + 1
  }

  values
}

fn Span.of(self, bytes: [u8]) -> [u8] { bytes[@start..@end] }

// Returns what follows the first `separator`, which is empty if there's none.
fn Span.after(self, separator: u8, bytes: [u8]) -> Span {
  Span {
    ..self,
    start: if @of(bytes).find(separator) is some(at) { @start + at + 1 } else { @end },
  }
}

fn Span.trimmed(self, bytes: [u8]) -> Span {
  rest = @of(bytes).trim_start()
  start = @end - rest.size
  Span { start, end: start + rest.trim_end().size }
}
