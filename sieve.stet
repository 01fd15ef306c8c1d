// Narrows down where in a text any of many byte strings, the needles, could be. The time that takes
// depends on the text, and not on how many needles there are.

// A needle is known by this many bytes at each end, and its size.
const max_width = 8

const pair_count = 4096

type Width = Int where 1 <= it <= max_width
type NeedleSize = Size where it > 0

// The bytes from `start` up to `end` could be a needle.
pub data Candidate { start: Size, end: Size }

// A needle's head is its first few bytes, and its tail is as many of its last.
pub type Sieve {
  widths: List<Width>,
  pairs: [Bool; pair_count],  // A quick test for a head, which most of a text fails.
  sizes_by_head: Map<List<u8>, List<NeedleSize>>,
  tails: Set<List<u8>>,
}

pub fn Sieve.new() -> Sieve {
  Sieve { widths: [], pairs: [false; pair_count], sizes_by_head: Map(), tails: Set() }
}

// Whether each place that has this needle is a candidate.
pub spec fn Sieve.lets_through(self, needle: [u8]) -> Bool {
  width = min(needle.size, max_width)
  width > 0
    and @widths.has(width)
    and @pairs[pair_of(needle[0], needle[width - 1])]
    and @sizes_by_head.get(needle[..width]) is some(sizes)
    and sizes.has(needle.size)
    and @tails.has(needle[needle.size - width..])
}

pub fn Sieve.add(edit self, needle: [u8]) {
  require not needle.is_empty()
  claim @lets_through(needle)
  claim every other: List<u8> {
    if (old self).lets_through(other) { @lets_through(other) }
  }

  width = min(needle.size, max_width)
  @widths.push_unique(width)
  @pairs[pair_of(needle[0], needle[width - 1])] = true
  @sizes_by_head.get_or_insert(needle[..width], []).push_unique(needle.size)
  @tails.add(needle[needle.size - width..])
}

// Returns each place where a needle is, including those that overlap, and maybe a few others.
pub fn Sieve.candidates(self, text: [u8]) -> List<Candidate> {
  claim every one in result { one.start < one.end <= text.size }
  claim every start in 0..text.size {
    every end in start + 1..=text.size {
      if @lets_through(text[start..end]) { result.has(Candidate { start, end }) }
    }
  }

  @widths.flat_map(width => @candidates_of(width, text))
}

// The same for the needles whose heads have this width.
fn Sieve.candidates_of(self, width: Width, text: [u8]) -> List<Candidate> {
  claim every one in result { one.start < one.end <= text.size }
  claim every start in 0..text.size { @has_all_at(start, result, width, text) }

  var found = List<Candidate>()
  for start in 0..text.size - width + 1 {
    // No needle that begins earlier was passed over.
    invariant every done in 0..start { @has_all_at(done, found, width, text) }

    if not @pairs[pair_of(text[start], text[start + width - 1])] { continue }
    sizes = @sizes_by_head.get(text[start..start + width]) else continue
    for at, size in sizes {
      invariant every done in 0..start { @has_all_at(done, found, width, text) }
      invariant every tried in sizes[..at] {
        if width <= tried <= text.size - start
            and @tails.has(text[start + tried - width..start + tried]) {
          found.has(Candidate { start, end: start + tried })
        }
      }

      end = start + size
      if end <= text.size and @tails.has(text[end - width..end]) {
        found.push(Candidate { start, end })
      }
    }
  }

  found
}

spec fn Sieve.has_all_at(self, start: Size, found: [Candidate], width: Int, text: [u8]) -> Bool {
  every end in start + 1..=text.size {
    if min(end - start, max_width) == width and @lets_through(text[start..end]) {
      found.has(Candidate { start, end })
    }
  }
}

fn pair_of(first: u8, last: u8) -> Int { (Int(first) * 67 + Int(last)) % pair_count }
