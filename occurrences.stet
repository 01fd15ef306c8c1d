// Where credentials occur in a text, and which of those places to replace.

// The bytes from `start` up to `end`, and what they spell.
pub data Extent<Subject> { start: Size, end: Size, subject: Subject }

pub type CredentialIndex = Size

// Where a search found a credential.
pub type Occurrence = Extent<CredentialIndex>

pub fn Extent.moved_by<Subject: Plain>(self, offset: Size) -> Extent<Subject> {
  Extent { ..self, start: offset + @start, end: offset + @end }
}

pub spec fn spells(one: Occurrence, text: [u8], spelling: [u8]) -> Bool {
  appears_at(text, spelling, one.start) and one.end == one.start + spelling.size
}

pub spec fn is_covered<Subject: Plain>(found: [Extent<Subject>], at: Int) -> Bool {
  any one in found { one.start <= at < one.end }
}

// Whether every byte of every place where `spelling` occurs is inside one of `found`.
pub spec fn covers_all(found: [Occurrence], text: [u8], spelling: [u8]) -> Bool {
  every start in 0..=text.size {
    if appears_at(text, spelling, start) {
      every at in start..start + spelling.size { is_covered(found, at) }
    }
  }
}

// Whether every place where `spelling` occurs is one of `found`.
pub spec fn has_all(found: [Occurrence], text: [u8], spelling: [u8]) -> Bool {
  every start in 0..text.size {
    if appears_at(text, spelling, start) {
      any one in found { one.start == start and one.end == start + spelling.size }
    }
  }
}

// Returns the fewest of `found` that cover every byte that any of them covers, so that no piece of
// a credential is left beside another's marker. Their starts rise, and so do their ends. Of two in
// the very same place, the one that was found first is kept.
pub fn cover<Subject: Plain + Equal>(take found: List<Extent<Subject>>) -> List<Extent<Subject>> {
  claim every one in result { (old found).has(one) }
  claim every at: Int { is_covered(result, at) == is_covered(old found, at) }
  claim every i in 1..result.size { result[i - 1].end < result[i].end }

  found.sort_by_int(one => one.start)
  var chosen = List<Extent<Subject>>(), covered = 0, next = 0
  while next < found.size {
    invariant every i in 0..next { found[i].end <= covered }
    invariant every at in 0..covered {
      if is_covered(found, at) { is_covered(chosen, at) }
    }

    invariant every one in chosen { found.has(one) and one.end <= covered }

    var longest = found[next]
    first_uncovered = max(covered, longest.start)
    next += 1
    while next < found.size and found[next].start <= first_uncovered {
      invariant found.has(longest) and longest.start <= first_uncovered
      invariant every i in 0..next { found[i].end <= max(covered, longest.end) }

      if found[next].end > longest.end { longest = found[next] }
      next += 1
    }

    if longest.end > covered {
      chosen.push(longest)
      covered = longest.end
    }
  }

  chosen
}
