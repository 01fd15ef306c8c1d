// Where credentials occur in a text, and which of those places to replace.

// The bytes from `start` up to `end` spell the credential that has this index.
pub data Occurrence { start: Size, end: Size, credential: Size }

// Adds each place where `spelling` occurs in `text`, including places that overlap.
pub fn add_all(edit found: List<Occurrence>, text: [u8], spelling: [u8], credential: Size) {
  claim found.size >= old found.size
  claim if text.contains(spelling) { found.size > old found.size }
  claim every one in found {
    (old found).has(one) or one.credential == credential and text.contains(spelling)
  }

  var from = 0
  while from <= text.size {
    start = from + (text[from..].find_bytes(spelling) else break)
    found.push(Occurrence { start, end: start + spelling.size, credential })
    from = start + 1
  }
}

// Returns the fewest occurrences that cover every byte that any of them covers, so that no piece of
// a credential is left beside another's marker. Their starts rise, and so do their ends. Of two in
// the very same place, the one that was found first is kept.
pub fn cover(take found: List<Occurrence>) -> List<Occurrence> {
  claim every one in result { (old found).has(one) }

  found.sort_by_int(occurrence => occurrence.start)
  var chosen = List<Occurrence>(), covered = 0, next = 0
  while next < found.size {
    var longest = found[next]
    first_uncovered = max(covered, longest.start)
    next += 1
    while next < found.size and found[next].start <= first_uncovered {
      if found[next].end > longest.end { longest = found[next] }
      next += 1
    }

    if longest.end > covered {
      chosen.push(longest)
      covered = longest.end
    }
  }

  chosen
}
