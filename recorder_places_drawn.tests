// Saving with named places, on drawn recordings.

import json
import ./exchanges { Exchange, Headers }
import ./fixture_file
import ./fixtures { FakeFolder, FixtureFolder, Place, Scrubber, marker }
import ./helpers { form_type, received, save, saved, sent, with_places }

with FixtureFolder = FakeFolder {}

// How many places each test names. The compiler checks the lists of them against this.
const place_count = 5

const blank_characters: [Str] = [" ", "\t", "\r", "\n"]

type Blank = Int where 0 <= it < blank_characters.size
type Blanks = List<Blank> where it.size <= 3

fn white_space(blanks: Blanks) -> Text { blanks.map(at => blank_characters[at]).join("") }

// Jumbles of the pieces that places are made of.

// These are the names, values and punctuation of places, so that what's made of them often has
// places that overlap or are cut short.
const fragments: List<Text> = [
  "k=",
  "&k=",
  "; k=",
  "?k=",
  "#k=",
  `"k":`,
  `"k":"`,
  `"`,
  `\`,
  "&",
  ";",
  " ",
  "7",
  "q7x",
  "12345678",
  "tok-1234",
  "%37",
  "%FF",
  "+",
  "é",
  "__SCRUBBED_a__",
  "-type",
]

const header_names: List<Text> = [
  "k", "authorization", "cookie", "set-cookie", "location", "content-type", "content-length",
]

const k_places: [Place; place_count] = [
  :header("k"),
  :header("authorization"),
  :cookie("k"),
  :parameter("k"),
  :json_field("k"),
]

const plain_labels: [Str] = ["a", "b", "c"]

type Fragment = Int where 0 <= it < fragments.size
type Jumble = List<Fragment> where it.size <= 8
type Short = List<Fragment> where 1 <= it.size <= 3
type HeaderName = Int where 0 <= it < header_names.size
type PlainLabel = Int where 0 <= it < plain_labels.size
data Drawn { url: Jumble, headers: [(HeaderName, Jumble); 2], body: Jumble, is_reply: Bool }

fn joined(pieces: [Fragment]) -> Text { pieces.map(at => copy fragments[at]).join("") }

fn Drawn.exchange(self) -> Exchange {
  headers = @headers.map(((name, value)) => (copy header_names[name], joined(value)))
  if @is_reply {
    received(headers, joined(@body))
  } else {
    sent(joined(@url), headers, joined(@body))
  }
}

fn file_of(exchanges: [Exchange], scrubber: Scrubber) -> List<u8>? {
  save(exchanges, scrubber) catch _ { return none }
  FixtureFolder.files["a.json"]
}

test "however places overlap, the order of naming and a second save change nothing" (
  drawn: [Drawn; 3],
  labels: [PlainLabel; place_count],
  values: [Short; 2],
) {
  named = List.filled_by(place_count, at => (plain_labels[labels[at]], copy k_places[at]))
  (first, second) = (joined(values[0]), joined(values[1]))
  registered = [("y", first[..]), (if first == second { "y" } else { "z" }, second[..])]
  scrubber = with_places(named, registered)
  captured = drawn.map(one => one.exchange())

  // A short value can well be part of a marker or of the format, and then both have to refuse.
  file = file_of(captured, scrubber)
  expect file == file_of(captured, with_places(named.reversed(), registered.reversed()))
  if file is some(contents) {
    expect file_of(fixture_file.decode(contents), scrubber) == file
  }
}

test "a body with no content-type is saved as a form, unless it begins as JSON or markup" (
  blanks: Blanks,
  other: Char,
  start: Jumble,
  rest: Jumble,
) {
  first = each('{', '[', '<', '"', '\u{c}', '\u{feff}', other)
  body = "{white_space(blanks)}{first}x{joined(start)}&k=q7{joined(rest)}"
  headers: Headers = if first is '{' | '[' | '<' {
    [("content-type", "application/json")]
  } else {
    form_type
  }

  scrubber = with_places([("a", :parameter("k")), ("b", :json_field("k"))])

  // A marker and what's beside it can spell a value, and then both have to refuse.
  bodies = [Headers(), headers].map(given => {
    file_of([sent("/", given, body)], scrubber)
      .map(file => fixture_file.decode(file)[0].request.body)
  })

  expect bodies[0] == bodies[1]
}

// Well-formed exchanges, against a model of the rules.

type Spot =
  | header
  | bearer
  | cookie
  | set_cookie
  | query
  | location
  | routed
  | form
  | form_end
  | field
  | link
  | elsewhere

// These make any path that a page's router might put before its ?.
const route_pieces: List<Text> = ["/", "cb", "=", ";", "&", "#", "%3F", "+", "é"]

type RoutePiece = Int where 0 <= it < route_pieces.size
type Route = List<RoutePiece> where it.size <= 6

// What's drawn to stand around a value, wherever it's no part of one.
data Around { blanks: Blanks, route: Route }

// Returns an exchange that has `value` at this spot, as a client or a service would write it there.
fn Spot.holding(self, value: Str, around: Around) -> Exchange {
  escaped = value.bytes.percent_encode(space_is_plus: true)
  gap = white_space(around.blanks)
  route = around.route.map(at => copy route_pieces[at]).join("")
  match self {
    :header => received([("X-Key", "{gap}{value}{gap}")])
    :bearer => sent("/", [("Authorization", "Bearer {gap}{value}{gap}")])
    :cookie => sent("/", [("Cookie", "a=1; sid={gap}{value}{gap}; b=2")])
    :set_cookie => received([("Set-Cookie", "sid=\"{value}\"{gap}; Path=/")])
    :query => sent("/?a=1&code={escaped}#b")
    :location => received([("Location", "{gap}/?a=1#code={escaped}{gap}")])
    :routed => sent("/app#{route}?code={escaped}&next=/a?b=1")
    :form => sent("/", [], "code={escaped}&a=1{gap}")
    :form_end => received(form_type, "a=1&code={escaped}{gap}")
    :field => received([], "[\{\"token\":{gap}{json.quote(value).replace("/", `\/`)}{gap}}]")
    :link => received([], "{gap}\{\"next\":\"/cb?a=1&code={escaped}\",\"n\":6}")
    :elsewhere => received([], "<{value}>")
  }
}

const spot_places: [Place; place_count] = [
  :header("x-key"),
  :header("authorization"),
  :cookie("sid"),
  :parameter("code"),
  :json_field("token"),
]

// The position of this spot's place in `spot_places`.
table place_index(spot: Spot) -> Int? {
  :header                        => 0
  :bearer                        => 1
  :cookie or :set_cookie         => 2
  :query or :location or :routed => 3
  :form or :form_end             => 3
  :field                         => 4
  :link or :elsewhere            => none
}

// None is part of another. Two have 7 and 8 bytes, and the last two are an empty one and a marker.
const issued: List<Text> = ["q/7", "r é/81", "s é/922", "t/k=3 & é", "__SCRUBBED_old__", ""]

// Byte order and alphabetical order differ for these.
const odd_labels: [Str] = ["a", "B", "a.1"]

fn is_secret(value: Str) -> Bool { not value.is_empty() and value != marker("old") }

type OddLabel = Int where 0 <= it < odd_labels.size
type Issued = Int where 0 <= it < issued.size
type Uses = List<(Spot, Issued)> where it.size <= 8

test "a save agrees with the rules, wherever each value is and whatever is around it" (
  drawn: Uses,
  around: Around,
  labels: [OddLabel; place_count],
  registered: Issued,
) {
  // A scheme with nothing after it would be the value.
  steps = drawn.filter(((spot, at)) => spot is not :bearer or not issued[at].is_empty())
  named = List.filled_by(place_count, at => (odd_labels[labels[at]], copy spot_places[at]))
  var scrubber = with_places(named)
  if is_secret(issued[registered]) { scrubber.register("z", issued[registered]) }

  expected = steps.map(((spot, at)) => {
    found_under = steps
      .filter(step => step.1 == at)
      .filter_map(step => place_index(step.0))
      .map(index => named[index].0)
    label: Str? = if not is_secret(issued[at]) {
      none
    } else if at == registered {
      "z"
    } else if issued[at].size < 8 {
      place_index(spot).map(index => named[index].0)
    } else {
      found_under.sorted().first()
    }

    spot.holding(label.map(name => marker(name)) else issued[at], around)
  })

  expect saved(steps.map(((spot, at)) => spot.holding(issued[at], around)), scrubber) == expected
}
