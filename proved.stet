// Laws about several calls. This file is only here for its proofs, and users can't import it.

import ./scrubber { Scrubber, shows }

// A registered value is never in a scrubbed text, whatever else is registered after it.
pub fn register_then_scrub(
  edit scrubber: Scrubber,
  label: Str,
  value: Str,
  later: [(Str, Str)],
  text: Str,
) -> Text {
  claim if succeeds { not shows(result, value) }

  scrubber.register(label, value)
  for (other_label, other_value) in later {
    invariant scrubber.has(label, value)

    scrubber.register(other_label, other_value) catch _ {}
  }

  scrubber.scrub(text)
}

// Scrubbing a scrubbed text succeeds, and changes nothing.
pub fn scrub_twice(scrubber: Scrubber, text: Str) -> Bool {
  claim result

  once = scrubber.scrub(text) catch _ { return true }
  twice = scrubber.scrub(once) catch _ { return false }
  twice == once
}
