# Notes
## Open questions
- **Do a value's Latin-1 bytes count inside valid UTF-8?** With `©2024pw` registered, the text
  `é2024pw` has those bytes, since `é` ends with the byte of `©`. It's taken to have no credential,
  and is left alone. The price is that Latin-1 is missed if the whole text or decoding happens to be
  valid UTF-8, as `geheimß«` is with no other accents near it. The alternative is to replace the
  whole character, which for the value `§` would spoil every `ç`.
- **Does a value's decoding count in Latin-1 too?** The ticket gives each spelling only to the value,
  so with `p%C3%A4ss` registered, `päss` is found and `p%E4ss` isn't. Registering `päss` finds both.

## Rules that must always hold
1. No credential that I registered reaches the disk: not raw, not in base64, not percent-encoded,
   not escaped for HTML or XML, not decoded from its own percent escapes, and not in Latin-1.
2. If one would survive, nothing is written, and I'm told which label and which file.
3. A text with no credential in it comes back byte for byte, references and all.
4. Scrubbing a scrubbed text changes nothing.
5. A marker depends only on its label, so a credential has the same marker in every fixture,
   whatever the order in which I registered.
6. Recording writes only inside the fixture folder.
7. The package never prints a credential, even in an error, unless I put it in a label.

## Other rules
- Where credentials overlap, every byte of each is replaced. One that's wholly inside others gets no
  marker of its own.
- Where one credential is exactly a form of another, its own label's marker is used.
- A marker in a text replaces whole characters, even if Latin-1 was found in only a part of one.
- If scrubbing changes a body's size, its `content-length` header is changed to match.
- A `content-encoding` or `transfer-encoding` of `identity` doesn't make a body count as compressed.
- Saving replaces the whole fixture, and creates the fixture folder if it's missing.
- In a replay, recorded requests that differ only in having a stand-in or its marker count as the
  same request, and are answered in the order that they were recorded.
