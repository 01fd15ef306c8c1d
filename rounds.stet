// Repeats a scrub until it leaves nothing at a named place. One round isn't always enough, since a
// marker that takes a delimiter or a body's first byte with it can make a new place.

import ./places { Site }
import ./scrubber { Leak, Scrubber }

pub trait Scrubbable {
  scrub_once(self, scrubber: Scrubber) -> Self fails Leak

  // Returns the values at its named places that have yet to be replaced.
  exposed(self, scrubber: Scrubber) -> List<Site>
}

pub fn scrub<T: Scrubbable + Equal + Owned>(original: T, scrubber: Scrubber) -> T fails Leak {
  claim if succeeds { result.exposed(scrubber).is_empty() }

  spec var count = 1

  // Each round uses up bytes that are no marker's, or joins markers. NOTES.md has the one case that
  // is known not to end.
  var scrubbed = original.scrub_once(scrubber)
  while not scrubbed.exposed(scrubber).is_empty() {
    invariant scrubbed.exposed(scrubber).is_empty() or becomes(original, scrubbed, count, scrubber)

    scrubbed = scrubbed.scrub_once(scrubber)
    spec count += 1
  }

  scrubbed
}

// Whether `original` is `later` after this many rounds, each of which left a value at a place.
pub spec fn becomes<T: Scrubbable + Equal>(
  original: T,
  later: T,
  count: Int,
  scrubber: Scrubber,
) -> Bool {
  decreases count

  if count <= 0 { return later == original }
  not later.exposed(scrubber).is_empty() and any earlier: T {
    becomes(original, earlier, count - 1, scrubber)
      and earlier.scrub_once(scrubber) returns next
      and next == later
  }
}
