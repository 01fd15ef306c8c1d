# Notes
## Open questions
1. What should happen if two places have the very same bytes, and the label that sorts first has
   `__SCRUBBED_` in it? Today a save or a replay never ends, since the other place doesn't take that
   label's marker for one. To see it, name the parameter `k` as `__SCRUBBED_a__` and `x?k` as `b`,
   and save a request to `/#z=1&x?k=q7`. Refusing such a label would end it, but is a new rule.

## Rules that must always hold
1. No credential that I registered reaches the disk: not raw, not in base64, not percent-encoded,
   not escaped for HTML or XML, not decoded from its own percent escapes, and not in Latin-1.
2. A value at a named place never reaches the disk or an error from there. If it's text of 8 bytes
   or more, it's nowhere else in that fixture either, in any form that's searched for.
3. If one would survive, nothing is written, and I'm told which label and which file.
4. A text with no credential in it comes back byte for byte, references and all. So does an exchange
   with no credential and nothing at a named place.
5. Scrubbing a scrubbed text changes nothing. Saving a fixture's exchanges again, with the same
   places and values, gives the same file.
6. A marker depends only on its label, so a credential that I registered has the same marker in
   every fixture. The file doesn't depend on the order in which I named places and registered
   values.
7. Recording writes only inside the fixture folder.
8. The package never prints a credential, even in an error, unless I put it in a label.
9. The body that a replay's error quotes is short, and has no ASCII control character in it,
   whatever was sent.

## Other rules
- Where credentials or values at places overlap, every byte of each is replaced. One that's wholly
  inside others gets no marker of its own.
- If that leaves a place with more than one marker in it, or makes a new place, all that's there
  gets the place's marker. Otherwise saving again would change the file.
- Where one credential is exactly a form of another, its own label's marker is used. That goes for
  what's written at a place too, before it's decoded.
- A value is "just a marker" if it's one marker, of any label, even one that this scrubber lacks.
- A value "isn't text" if it doesn't decode to UTF-8, as with `%FF` or half a surrogate pair.
- A scheme is a first word that's an HTTP token. So `key=a, sig=b` has none, and is all value.
- A JSON number may have leading zeros, as a one-time code does.
- What follows a fragment's first `?` is read as parameters. So is the whole fragment, unless that
  `?` comes before its first `=`. So `#code=a?code=b` has the values `a?code=b` and `b`.
- If a value ends in a backslash, its marker takes as many as JSON's layers could have made of it,
  and leaves one that begins the next escape. If the raw value is there only by way of that one, as
  `pw\` is in `\"pw\"`, it goes too, since rule 1 outranks the JSON.
- A marker in a text replaces whole characters, even if Latin-1 was found in only a part of one.
- If scrubbing changes a body's size, its `content-length` header is changed to match, unless that
  header is itself a named place.
- A `content-encoding` or `transfer-encoding` of `identity` doesn't make a body count as compressed.
- Saving replaces the whole fixture, and creates the fixture folder if it's missing.
- In a replay, recorded requests that differ only in having a stand-in or its marker count as the
  same request, and are answered in the order that they were recorded.
- In a replay, each request's own `content-type`, or else the start of its body, says whether that
  body has parameters.
- A replay's error also hides the request's values of 8 bytes or more wherever else it quotes them.
- That error scrubs the whole body before it cuts it, so the 100 bytes are those of the scrubbed
  body, and the cut can fall inside a marker.
- If the escapes or the `...` would spell a credential, the body is withheld. A marker for each
  could make the quote long.
