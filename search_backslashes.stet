// How many backslashes belong to a value that ends in one.
//
// In JSON, the value pw\ is written pw\\, and an escaped quote after it makes pw\\\". A search can
// then find the value with one, two or three of those backslashes, since a stretch may be cut
// inside the \", or the encodings undone in the wrong order. Its marker has to take just two.
//
// So `locate_each_length` keeps all three on the way out of a decoding, and `without_overreach`
// drops the one that goes too far. The longest that's left gets the marker.

part of search

// Like `locate`, which keeps only the longest of the occurrences that begin at one place. This
// keeps one for each number of backslashes that they end in.
fn locate_each_length(
  found: [Occurrence],
  decoded: [u8],
  text: [u8],
  encoding: Encoding,
) -> List<Occurrence> {
  claim every one in result {
    any other in found { other.subject == one.subject }
  }

  var located = List<Occurrence>()
  for _, alike in found.group_by(one => last_backslashes(decoded[one.start..one.end])) {
    located.append(locate(alike, text, encoding))
  }

  located
}

// Drops each occurrence that has taken a backslash of the next escape. It never drops the shortest
// of those that begin at one place, so a value that's found always gets a marker.
fn without_overreach(take found: List<Occurrence>, text: [u8]) -> List<Occurrence> {
  claim every one in result { (old found).has(one) }

  if found.size < 2 or not text.has('\\') { return found }
  var shortest_ends = Map<(CredentialIndex, Size), Size>()
  for one in found {
    key = (one.subject, one.start)
    shortest_ends[key] = min(shortest_ends.get(key) else one.end, one.end)
  }

  found.filter(one => {
    end = shortest_ends[(one.subject, one.start)]
    not is_overreach(text[one.start..end], text[end..one.end])
  })
}

// A value was found in `shortest`, and again with `extra` after that. Returns whether that's too
// far.
fn is_overreach(shortest: [u8], extra: [u8]) -> Bool {
  if extra.ends_with(`\`) {
    own = last_backslashes(shortest)
    return not could_json_make(own + extra.size, own)
  }

  // If the value's own backslashes are written as %5C or the like, so is any that an inner layer
  // added. So in pw%5C\u005c, the plain one begins another escape.
  extra.starts_with(`\`) and not shortest.has('\\')
}

// Whether layers of JSON could make `count` backslashes out of `own`. Each layer doubles them, so
// one becomes 2, 4 or 8, and never 3.
fn could_json_make(count: Int, own: Int) -> Bool {
  any layers in 1..=max_layers { count == own << layers }
}

fn last_backslashes(text: [u8]) -> Int { text.size - text.trim_end_chars(`\`).size }
