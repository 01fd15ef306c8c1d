# Reviews
## 2027-01-07, of ff0d72e
I tried the package through a caller of its own, on the real disk. These went as README.md says:
- 15,000 drawn values under one to three encodings, and 5,000 in Latin-1. Each got its marker.
- 3,000 drawn recordings with overlapping places, each also saved in another order and saved again.
- 5,000 drawn bodies in a replay's error, compared with a separate model of the ticket's rules.
- Fixtures that were empty, cut short, behind a link or inside a body, and odd file names.
- A fixture of 112 MB, and 100,000 equal requests, which were answered in order.

Nothing panicked, and no registered value was saved in a form that's searched for.

### Bugs, worst first
**1. A JSON body with no `content-type` loses all that follows a parameter in one of its strings.**
- Input: name `:parameter("code")` as `code`. Capture a reply with no headers, whose body is
  `{"next":"/cb?s=1&code=SplxlOBeZQQ","total":6}`, and then a request to `/use/SplxlOBeZQQ`. Save.
- Right: the body keeps `","total":6}`. README.md says that a place isn't seen in a URL in a JSON
  string, and that what's around a value stays. It also reads a body with no `content-type` as a
  form, but no owner wants JSON cut off, and its own sign-in has a JSON reply with no such header.
- Seen: the save succeeds, and the body is `{"next":"/cb?s=1&code=__SCRUBBED_code__`. The code is
  still in the clear in the next URL, though a marker shows that it was noticed.
- A replay also gives a wrong reply. Record two POSTs with no headers, whose bodies are
  `{"u":"/cb?s=1&code=a","item":1}` and the same with `"item":2`. In a replay with that place, item
  2 gets the reply to item 1.

**2. If a form ends in a line feed, its last value is saved in the clear wherever it's used.**
- Input: name `:parameter("access_token")` as `tok`. Capture a reply whose `content-type` is
  `application/x-www-form-urlencoded`, and whose body is `access_token=[REDACTED]` and a line
  feed. Then capture a request with `authorization: Bearer [REDACTED]`. Save.
- Right: `Bearer [REDACTED]`, as without the line feed, or else a refusal. Rule 2 says that a
  long value at a place is nowhere else in the fixture. Read strictly, the line feed is part of the
  value, but the secret is the token, and README.md's list of what's left in the clear omits this.
- Seen: the save succeeds. The body is `access_token=[REDACTED]`, without its line feed, and
  the header is `Bearer [REDACTED]`.
- Likewise, with `:cookie("sid")`, `set-cookie: sid=abcDEF123456, theme=dark` loses its second
  cookie, and `abcDEF123456` stays in the body. README.md only warns of the second cookie's value.

**3. A reply of 4 MB with many values at a place takes minutes to save.**
- Input: name `:json_field("token")`. Capture one reply that's a JSON list of 50,000 objects such as
  `{"id": 1, "name": "device 1", "token": "…"}`, each with its own 32 hex digits. Save.
- Right: seconds. README.md says that the time grows with spellings times size, but its largest
  figure for that is about ten seconds, and this is a quarter of the 16 MiB that it speaks of.
- Seen: 156 s. 20,000 objects took 15 s, and 10,000 took 3 s. 1,000 pages of 16 KB that each renew
  a cookie took 21 s, against 0.1 s with one cookie.

**4. A stand-in that follows README.md's rule isn't matched, if it's escaped inside base64.**
- Input: register `tok/8f3a+c41d` as `key`, and record a POST whose body is the base64 of
  `key=tok%2F8f3a%2Bc41d&x=1`. Replay with the stand-in `stand-in-1234`, which has 13 bytes too, and
  send the base64 of `key=stand-in-1234&x=1`.
- Right: the recorded reply, since README.md says to "give its stand-in the same number of bytes".
- Seen: `it has no unused reply to POST / with the body: a2V5P__SCRUBBED_key__meD0x`. A stand-in of
  17 bytes, the size of the escaped value, is matched.

### For the owner to decide
Each follows from a rule or a gap that's written down, and could still hurt a user. I saw them all.
- **A replay's error can now put a password in a log.** With `password` named as a parameter,
  `hunter22` is quoted from a multipart form, and from `password=hunter22` sent as `text/plain`. A
  registered one is quoted from UTF-16, as `h\x00u\x00n\x00…`. An .lzma body is quoted in hex, and
  so is gzip if the scrubber is empty. Should a caller be able to turn the quote off?
- **That error isn't always one line.** A line feed in the URL or the file's name is printed as it
  is. So are U+0085, U+009B, U+2028 and U+202E in the body, which aren't ASCII.
- **Only a place's whole value is sought.** After `{"token":"Bearer abcdefgh1234"}`, the URL
  `/ws?t=abcdefgh1234` is saved as it is. So is a token that's later sent without its `==`.
- **A place that isn't seen gives no warning.** Values in a list, in JSON in a JSON string, in an
  HTML form, in `referer` and after a `;` were all saved. Should a place that never occurs be
  reported?
- **A credential that's split between two chunks is saved,** if a body is captured with its
  `transfer-encoding: chunked` framing. Both pieces are easy to read.
- **A cookie can change a registered value's marker, despite rule 6.** Register `ann@example.com` as
  `user`, and name the cookie `who` as `c`. `/u?e=[REDACTED]` is saved with the marker of
  `user`, but with that of `c` if the fixture also has `cookie: who=[REDACTED]`. A stand-in
  under `user` is then not matched. NOTES.md allows this, as one credential that's a form of
  another.
- **An ordinary word at a place spoils the fixture.** The password `password` is refused under the
  label `password`. Under `pw`, the form is saved as `__SCRUBBED_pw__=__SCRUBBED_pw__`, and a replay
  with just the place answers neither that password nor another.
- **A marker can break JSON.** With the field `otp` named, `{"otp":12345678,"id":12345678}` is saved
  with `"id":__SCRUBBED_otp__`, which the client can't parse in a replay.
- **A very short value makes saves fail by chance.** With `123` registered, as a card's code might
  be, 17 of 40 binary replies of 100 KB were refused, though scrubbing found nothing in them.
