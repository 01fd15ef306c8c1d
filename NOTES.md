# Notes
## Open questions
1. What should happen if two places have the very same bytes, and the label that sorts first has
   `__SCRUBBED_` in it? Today a replay never ends, since the other place doesn't take that label's
   marker for one. To see it, name the parameter `k` as `__SCRUBBED_a__` and `x?k` as `b`, save a
   request to `/#z=1&x?k=q7`, and load that. Refusing such a label would end it, but is a new rule.

## Rules that must always hold
1. No registered credential reaches the disk, in any form or spelling that's searched for. If one
   would, nothing is written, and the error says which label and which file.
2. A value at a named place never reaches the disk or an error from there. If it's text of 8 bytes
   or more, it counts as registered, for that fixture or that error and no other.
3. A text with no credential comes back byte for byte. So does an exchange that also has nothing at
   a named place.
4. Scrubbing a scrubbed text changes nothing, and nor does saving a fixture's exchanges again with
   the same places and values.
5. A marker depends only on its label, and a file doesn't depend on the order in which places were
   named and values registered.
6. Recording writes only inside the fixture folder.
7. The package never prints a credential, even in an error, unless the user put it in a label.
8. The body that a replay's error quotes is short, and has no ASCII control character in it.

## Other rules
### Which marker is used
- Where values overlap, every byte of each is replaced, and one that's wholly inside others gets no
  marker of its own. A marker takes whole characters, and each base64 digit that has a bit of it.
- A registered value keeps its own label, even where it's a form or a spelling of another, and at a
  place, as it's written there or as it decodes. Otherwise, of the labels that share a spelling, a
  long value or a place's very bytes, the first in byte order wins.
- A value at a place stays if it's empty or is one marker, of any label. One that's short, or that
  doesn't decode to UTF-8, gets its place's marker. A JSON number's marker is put in quotes there.
- If scrubbing leaves more than a marker at a place, or makes a new place, all that's there gets the
  place's marker.
- If a value ends in a backslash, its marker leaves one that begins the next escape. But if the raw
  value is there only by way of that one, as `pw\` is in `\"pw\"`, it goes too, for rule 1.

### Spellings
- Percent escapes are decoded once, with a `+` or a stray `%` kept, and only if that gives UTF-8.
- Only a value itself has a Latin-1 spelling, and not its decoding. That doesn't count as a part of
  other characters, as `©` would of `é`, in a text or a decoding that's all UTF-8.

### The value at a place
- A header's value is trimmed. In `authorization` and `proxy-authorization`, it's what follows a
  first word that's an HTTP token. So a lone `Bearer` is all value, and so is `key=a, sig=b`.
- A cookie's value is without the quotes around it.
- A parameter's name and value are decoded, with `+` as a space. The spaces, tabs and line endings
  at the very end of a form are no part of its last value.
- What follows a fragment's first `?` is read as parameters. So is the whole fragment, unless that
  `?` comes before its first `=`. So `#code=a?code=b` has the values `a?code=b` and `b`.
- A body with several `content-type` headers is a form if any says so. With none, the spaces, tabs
  and line endings before its first byte are passed over. In a replay, each request decides alone.
- A JSON field's value is its decoded string, or its number as written, even with leading zeros.

### Saving
- A save replaces the whole fixture, and creates the fixture folder if it's missing.
- If a body's size changes, so does its `content-length`, unless that header is a named place.
- A body counts as compressed if it begins as gzip, zlib, zstd, LZ4, bzip2, xz, compress, zip or
  7-Zip does, apart from text that only looks like one. zlib with a window under 32 KiB has to
  unpack too. A body that isn't UTF-8 also counts if its `content-type` is Brotli's or deflate's, or
  its `content-encoding` or `transfer-encoding` is other than `identity` or a transfer's `chunked`.

### Replaying
- Recorded requests that differ only in having a stand-in or its marker count as the same request.
- A request in which a marker would spell a stand-in is refused as a leak.
- The cut in a quoted body can fall inside a marker.
- A body is withheld if it can't be scrubbed, if its escapes or its `...` would spell a credential,
  or if it's compressed and the scrubber has a credential or a place. The notice begins `(withheld`.
