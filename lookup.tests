fn lookup_of(credentials: [Credential]) -> Lookup {
  var lookup = Lookup.new()
  for credential in credentials { lookup.add(credential) }
  lookup
}

fn registered(value: Str) -> Credential {
  Credential { label: "key", value: value.bytes, is_registered: true }
}

test "occurrences that overlap are all found" {
  found = lookup_of([registered("b-b"), registered("aba")]).find_raw("ababa-aba", is_utf8: true)
  expect found.map(one => (one.start, one.end, one.subject)) == [(0, 3, 1), (2, 5, 1), (6, 9, 1)]
}

test "a value is found among long runs of its own byte" {
  run = "a".repeat(100)
  found = lookup_of([registered(run)]).find_raw("{run},{run}a,{run[1..]},{run}", is_utf8: true)
  expect found.map(one => (one.start, one.end)) == [(0, 100), (101, 201), (102, 202), (303, 403)]
}

// What's made of these often has the same ends as another, or is a part or a form of another.
const pieces: List<List<u8>> = [
  "a".bytes,
  "aaaaaaaa".bytes,
  "/".bytes,
  "%2F".bytes,
  "YQ".bytes,
  [0xe4],
]

const value_count = 4

type Piece = Int where 0 <= it < pieces.size
type Value = List<Piece> where 1 <= it.size <= 4
type Which = Int where 0 <= it < value_count
type Written = List<(Which, Form)> where it.size <= 6

test "a lookup finds what trying each form of each value would, in the same order" (
  drawn: [Value; value_count],
  is_registered: [Bool; value_count],
  is_late: [Bool; value_count],
  written: Written,
) {
  values = drawn.map(value => value.flat_map(at => copy pieces[at]))
  credentials = List.filled_by(value_count, at => Credential {
    label: if is_late[at] { "z" } else { "a" },
    value: values[at],
    is_registered: is_registered[at],
  })

  // The registered values come as they were added, and then the spellings come by label.
  indexes = List.filled_by(value_count, at => at)
  order = indexes.filter(at => is_registered[at])
    + indexes.filter(at => not is_registered[at]).sorted_by(at => is_late[at])
  text = written.flat_map(((which, form)) => form.of(values[which]))

  var listed = List<Occurrence>(), raw = List<Occurrence>()
  for form in Form.all {
    for credential in order {
      needle = form.of(values[credential])
      for start in 0..text.size {
        if not text[start..].starts_with(needle) { continue }
        one = Occurrence { start, end: start + needle.size, subject: credential }
        if form is :raw { raw.push(one) }
        if form.counts_in(text.utf8() is not none, values[credential]) { listed.push(one) }
      }
    }
  }

  lookup = lookup_of(credentials)
  expect lookup.find_listed(text) == listed and lookup.find_raw(text, is_utf8: false) == raw
  expect lookup.find_raw(text, is_utf8: true)
    == raw.filter(one => values[one.subject].utf8() is not none)
  for value in values {
    expect lookup.indexes_of(value) == indexes.filter(index => values[index] == value)
  }
}
