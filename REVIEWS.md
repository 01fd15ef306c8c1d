# Reviews
The bugs below are fixed, apart from two in the first review: bug 4, and the folded cookie in bug 2.
The owner accepts those, and all that's listed for the owner to decide, as limits.

## 2027-01-07, of ff0d72e
I tried the package through a caller of its own, on the real disk. These went as README.md says:
- 15,000 drawn values under one to three encodings, and 5,000 in Latin-1. Each got its marker.
- 3,000 drawn recordings with overlapping places, each also saved in another order and saved again.
- 5,000 drawn bodies in a replay's error, compared with a separate model of the ticket's rules.
- Fixtures that were empty, cut short, behind a link or inside a body, and odd file names.
- A fixture of 112 MB, and 100,000 equal requests, which were answered in order.

Nothing panicked, and no registered value was saved in a form that's searched for.

### Bugs, worst first
**1. A JSON body with no `content-type` loses all that follows a parameter in one of its strings.**
- Input: name `:parameter("code")` as `code`. Capture a reply with no headers, whose body is
  `{"next":"/cb?s=1&code=SplxlOBeZQQ","total":6}`, and then a request to `/use/SplxlOBeZQQ`. Save.
- Right: the body keeps `","total":6}`. README.md says that a place isn't seen in a URL in a JSON
  string, and that what's around a value stays. It also reads a body with no `content-type` as a
  form, but no owner wants JSON cut off, and its own sign-in has a JSON reply with no such header.
- Seen: the save succeeds, and the body is `{"next":"/cb?s=1&code=__SCRUBBED_code__`. The code is
  still in the clear in the next URL, though a marker shows that it was noticed.
- A replay also gives a wrong reply. Record two POSTs with no headers, whose bodies are
  `{"u":"/cb?s=1&code=a","item":1}` and the same with `"item":2`. In a replay with that place, item
  2 gets the reply to item 1.

**2. If a form ends in a line feed, its last value is saved in the clear wherever it's used.**
- Input: name `:parameter("access_token")` as `tok`. Capture a reply whose `content-type` is
  `application/x-www-form-urlencoded`, and whose body is `access_token=[REDACTED]` and a line
  feed. Then capture a request with `authorization: Bearer [REDACTED]`. Save.
- Right: `Bearer [REDACTED]`, as without the line feed, or else a refusal. Rule 2 says that a
  long value at a place is nowhere else in the fixture. Read strictly, the line feed is part of the
  value, but the secret is the token, and README.md's list of what's left in the clear omits this.
- Seen: the save succeeds. The body is `access_token=[REDACTED]`, without its line feed, and
  the header is `Bearer [REDACTED]`.
- Likewise, with `:cookie("sid")`, `set-cookie: sid=abcDEF123456, theme=dark` loses its second
  cookie, and `abcDEF123456` stays in the body. README.md only warns of the second cookie's value.

**3. A reply of 4 MB with many values at a place takes minutes to save.**
- Input: name `:json_field("token")`. Capture one reply that's a JSON list of 50,000 objects such as
  `{"id": 1, "name": "device 1", "token": "…"}`, each with its own 32 hex digits. Save.
- Right: seconds. README.md says that the time grows with spellings times size, but its largest
  figure for that is about ten seconds, and this is a quarter of the 16 MiB that it speaks of.
- Seen: 156 s. 20,000 objects took 15 s, and 10,000 took 3 s. 1,000 pages of 16 KB that each renew
  a cookie took 21 s, against 0.1 s with one cookie.

**4. A stand-in that follows README.md's rule isn't matched, if it's escaped inside base64.**
- Input: register `tok/8f3a+c41d` as `key`, and record a POST whose body is the base64 of
  `key=tok%2F8f3a%2Bc41d&x=1`. Replay with the stand-in `stand-in-1234`, which has 13 bytes too, and
  send the base64 of `key=stand-in-1234&x=1`.
- Right: the recorded reply, since README.md says to "give its stand-in the same number of bytes".
- Seen: `it has no unused reply to POST / with the body: a2V5P__SCRUBBED_key__meD0x`. A stand-in of
  17 bytes, the size of the escaped value, is matched.

### For the owner to decide
Each follows from a rule or a gap that's written down, and could still hurt a user. I saw them all.
- **A replay's error can now put a password in a log.** With `password` named as a parameter,
  `hunter22` is quoted from a multipart form, and from `password=hunter22` sent as `text/plain`. A
  registered one is quoted from UTF-16, as `h\x00u\x00n\x00…`. An .lzma body is quoted in hex, and
  so is gzip if the scrubber is empty. Should a caller be able to turn the quote off?
- **That error isn't always one line.** A line feed in the URL or the file's name is printed as it
  is. So are U+0085, U+009B, U+2028 and U+202E in the body, which aren't ASCII.
- **Only a place's whole value is sought.** After `{"token":"Bearer abcdefgh1234"}`, the URL
  `/ws?t=abcdefgh1234` is saved as it is. So is a token that's later sent without its `==`.
- **A place that isn't seen gives no warning.** Values in a list, in JSON in a JSON string, in an
  HTML form, in `referer` and after a `;` were all saved. Should a place that never occurs be
  reported?
- **A credential that's split between two chunks is saved,** if a body is captured with its
  `transfer-encoding: chunked` framing. Both pieces are easy to read.
- **A cookie can change a registered value's marker, despite rule 6.** Register `ann@example.com` as
  `user`, and name the cookie `who` as `c`. `/u?e=[REDACTED]` is saved with the marker of
  `user`, but with that of `c` if the fixture also has `cookie: who=[REDACTED]`. A stand-in
  under `user` is then not matched. NOTES.md allows this, as one credential that's a form of
  another.
- **An ordinary word at a place spoils the fixture.** The password `password` is refused under the
  label `password`. Under `pw`, the form is saved as `__SCRUBBED_pw__=__SCRUBBED_pw__`, and a replay
  with just the place answers neither that password nor another.
- **A marker can break JSON.** With the field `otp` named, `{"otp":12345678,"id":12345678}` is saved
  with `"id":__SCRUBBED_otp__`, which the client can't parse in a replay.
- **A very short value makes saves fail by chance.** With `123` registered, as a card's code might
  be, 17 of 40 binary replies of 100 KB were refused, though scrubbing found nothing in them.

## 2027-01-07, of 401ff9f
The code is the same as above, so those four bugs are still open. I looked elsewhere, through a
caller of its own on the real disk:
- 12,000 drawn values with punctuation at each end, in JSON that holds JSON, HTML, a URL or prose.
  Each result was compared with the same document built around the marker. That found bug 2.
- 8,000 drawn recordings under one to three encodings, replayed with a stand-in of any size. Those
  that I read among the misses were bug 2, or base64 with more after the value, as README.md warns.
- 15,000 recordings of junk, with up to five places each, saved and replayed. None panicked or hung.
- Fixtures with CR LF, a byte-order mark, a repeated key, a merge conflict or deep nesting. Each
  loaded, or was refused with a true reason.
- A write that fails partway, and links that stay inside the folder. The old fixture was kept.
- Seven kinds of 16 MiB body, with a short password and a Latin-1 one. None took over 12 s.
- 300,000 exchanges, 2 million headers, and 24 bodies of 16 MiB in one fixture. Each was replayed.

### Bugs, worst first
**1. A parameter in a fragment is saved in the clear, if the path before its `?` has a `=`.**
- Input: name `:parameter("code")` as `code`. Capture a reply with the header
  `location: /app#/invite/YW5uQHguaW8=?code=SplxlOBeZQQ`, and then a request to `/use/SplxlOBeZQQ`.
  Save.
- Right: `__SCRUBBED_code__` in both. README.md says that a parameter is seen in the fragment of a
  `location`, and NOTES.md that in such a fragment "the parameters begin after the `?`". This isn't
  in README.md's list of what's saved in the clear.
- Seen: the save succeeds, with `SplxlOBeZQQ` in both. A replay's error quotes it from that URL too.
  Without the base64's `=`, both get the marker. `#/cb;lang=en?code=…` is missed in the same way.

**2. A password that ends in a backslash breaks JSON, where an escaped quote follows it.**
- Input: register the nine bytes `hunter22\` as `pw`. Capture a POST and its reply, with these
  bodies, which are valid JSON. Save, and replay the POST with the stand-in `stand-in`.
  ```
  {"vars":"{\"pw\":\"hunter22\\\\\",\"n\":1}"}
  {"error":"bad password \"hunter22\\\""}
  ```
- Right: each marker is still followed by `\"`, and the replay gives the reply, as it does for
  `hunter22!`. That last backslash belongs to the quote, and README.md says that "nothing else is
  replaced".
- Seen: the save succeeds, but neither body is JSON any more. The replay fails with `it has no
  unused reply`. The reply is broken in the same way if the password was found at a place.
  ```
  {"vars":"{\"pw\":\"__SCRUBBED_pw__",\"n\":1}"}
  {"error":"bad password \"__SCRUBBED_pw__""}
  ```

**3. A save is far slower than README.md says if the cookies are long.** This adds to bug 3 above.
- Input: name `:cookie("sid")`, and register one password. Capture 1,000 exchanges with bodies such
  as `{"page":1}`, that each renew a cookie of 750 random bytes in percent-encoded base64, as an
  encrypted session is. Save.
- Right: a few seconds. README.md gives two to four for "1,000 small exchanges" with such escapes,
  and says that the time grows with the number of spellings times the size.
- Seen: 14 s, against 1.5 s for cookies of 24 bytes, though both files are 495 KB. With eight
  ordinary headers on each request and reply it's 39 s, for a file of 2 MB.
- Likewise, with a value of 1 MB at a place, 8 MiB of JSON with escapes takes 0.4 s if the
  registered password is `password1`, and 10 s if it's `pässword1`.

### For the owner to decide
These aren't in the list above. Each follows from what's written down, and I saw them all.
- **A replay can give one user another's reply, with no warning.** Register two passwords as `alice`
  and `bob`, and record a sign-in for each. With stand-ins, Bob's request gets Bob's reply. Name the
  `password` parameter too, and it gets Alice's if it's sent first, though the fixture has both
  markers. Requests that differ only in their `authorization`, or in a page token at a place, are
  mixed up in the same way.
- **Naming `authorization` doesn't protect the password in a Basic header.** Only its base64 is
  sought. After `Basic` and the base64 of `client:s3cr3tS3cr3t`, a reply with that very text is
  saved as it is. So is the URL `https://ann:hunter22@x/`, and a replay's error quotes such a URL.
- **A password at a place isn't sought elsewhere if its form is in Latin-1.** After
  `password=p%E4ssword123`, both `pässword123` and the same `p%E4ssword123` are saved elsewhere.
- **A service's own change to a value hides it.** If `ab+cd/efgh12==` is registered and sent
  unescaped in a query, its echo `ab cd/efgh12==` is saved. So is `correct horse!`, after the named
  cookie `k=[REDACTED]`.
- **More places that aren't seen, and that README.md's list omits:** `#/cb#code=…`, `#/code=…`,
  `cookie: a=1, sid=…`, a second `set-cookie` that's joined by a line feed, and a form that begins
  with a byte-order mark or whose `content-type` is empty. `set-cookie: sid="abc;DEF123456"` gets a
  marker, but keeps `;DEF123456"`.
- **A digest of the unscrubbed body is saved.** `content-md5` stays as it was, so anyone can test
  guesses of a password against it, and a client that checks it in a replay will refuse the body.
- **A marker breaks a body that holds its own lengths.** The protobuf bytes `0a 08`, `hunter22`,
  `10 01` are saved with the 8 still before a marker of 15 bytes.
- **A real credential that's an ordinary word spoils a replay.** With the password `admin`,
  `/admin/login` is saved as `/__SCRUBBED_pw__/login`, which no other stand-in matches. README.md
  speaks only of a stand-in that's an ordinary word.
- **A stand-in under three bytes isn't matched inside base64,** as with `pw` in the base64 of
  `ann:pw`. README.md's rules for stand-ins don't say so.
