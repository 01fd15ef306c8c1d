import codec
import grants
import gzip
import sim
import system { FakeDisk }
import tasks
import ./helpers { answered, forms_of, read_back, received, save, saved, scrubber_of }

with FixtureFolder = FakeFolder {}, Fs, Disk, FileInfo, FileControl = FakeDisk.new()

const password = "p?~ss/w\"rd>"

// What's saved.

test "a fixture has markers where the credentials were" {
  var recorder = Recorder.new(), scrubber = scrubber_of([("password", password)])
  recorder.capture(
    Request {
      url: "/login",
      headers: [("authorization", "Basic {codec.base64("an:{password}")}")],
    },
    Reply {
      headers: [("set-cookie", "id=s-77a1")],
      body: forms_of(password).join(" ").into_bytes(),
    },
  )

  scrubber.register("session", "s-77a1")  // Only the reply revealed it.
  recorder.save("login.json", scrubber)

  text = FixtureFolder.text("login.json") else panic("it wasn't saved")
  expect text.contains(`"Basic YW46__SCRUBBED_password__"`)
  expect text.contains(`"id=__SCRUBBED_session__"`)
  expect text.count("__SCRUBBED_password__") == 7
  for form in forms_of(password) + forms_of("s-77a1") { expect not text.contains(form) }
}

test "a reader gets back each exchange in order, with a marker for each form" {
  form = each(forms_of(password))
  var captured = List<Exchange>(), expected = List<Exchange>()

  // The file holds the first body as escaped text, and the second as base64.
  for start in [concat(["\"\n"]), concat([[0xff]])] {
    request = Request { url: "/", body: start }
    captured.push(answered(request, concat([start, form])))
    expected.push(answered(request, concat([start, "__SCRUBBED_password__"])))
  }

  expect saved(captured, scrubber_of([("password", password)])) == expected
}

test "each save has all that was captured so far, and only its own scrubber's markers" {
  var recorder = Recorder.new()
  recorder.capture(Request { url: "/a?k=tok-123" }, Reply {})
  recorder.save("one.json", scrubber_of([("key", "tok-123")]))
  recorder.capture(Request { url: "/b" }, Reply {})
  recorder.save("two.json", scrubber_of([("api", "tok-123")]))

  expect read_back("one.json").map(one => one.request.url) == ["/a?k=__SCRUBBED_key__"]
  expect read_back("two.json").map(one => one.request.url) == ["/a?k=__SCRUBBED_api__", "/b"]
}

// Refusals.

// Returns the message that a save fails with, if `value` is registered.
fn save_error(exchanges: [Exchange], file: Str, value: Str) -> Text {
  save(exchanges, scrubber_of([("key", value)]), file) catch e { return "{e}" }
  "saved"
}

test "a value that would survive is refused by label and file, and the old fixture stays" {
  // These are spelled by the marker, a word of the format, its escapes and its base64.
  (value, body) = each(
    ("SCRUBBED", concat(["SCRUBBED"])),
    ("status", concat([""])),
    ("nonce", concat(["\nonce"])),
    ("//79", concat([[0xff, 0xfe, 0xfd]])),
  )

  save([received([], "old")], Scrubber.new())
  before = FixtureFolder.files
  scrubber = scrubber_of([("other", "tok-123"), ("key", value), ("last", "s-77a1")])
  expect save([received([], body)], scrubber) fails FixtureError {
    file: "a.json",
    problem: :leak("key"),
  }

  expect FixtureFolder.files == before
}

test "a credential in the file's name is refused, and isn't quoted" {
  expect save_error([], "tok-123.json", "tok-123")
    == "fixture __SCRUBBED_key__.json: the value of key would survive scrubbing"
  expect save_error([], "../tok-123", "tok-123")
    == "fixture ../__SCRUBBED_key__: a fixture's name has to be that of one file, with no folder"
  expect not save_error([], "SCRUBBED.json", "SCRUBBED").contains("SCRUBBED")
  expect FixtureFolder.save never called
}

test "a compressed body is refused" {
  captured = [received([], "plain"), received([("content-encoding", "gzip")], [0x1f, 0x8b])]
  expect save(captured, Scrubber.new()) fails FixtureError {
    file: "a.json",
    problem: :compressed_body,
  }

  expect FixtureFolder.save never called
}

test "the refusal of a gzip body says what to do" {
  expect save_error([received([], gzip.compress("plain"))], "a.json", "tok-123")
    == "fixture a.json: a compressed body can't be scrubbed, so unpack it before it's captured"
}

test "a gzip body is refused, whatever its headers say" {
  // This is "tok-123" three times over, and no search of these bytes finds it.
  body = codec.from_hex("1f8b08000000000002032bc9cfd6353432562841a501556213ea17000000")
    else panic("it isn't hex")
  scrubber = scrubber_of([("key", "tok-123")])
  expect scrubber.check(body) succeeds

  header: (Text, Text) = each(
    ("transfer-encoding", "gzip"),
    ("content-type", "application/gzip"),
    ("content-type", "application/octet-stream"),
  )

  expect save([received([header], body)], scrubber) fails FixtureError {
    problem: :compressed_body,
    ..,
  }

  expect FixtureFolder.save never called
}

test "zlib, zstd and LZ4 are refused in their less common layouts too" {
  (value, hex) = each(
    // zlib with a 4 KiB window.
    ("tok-123", "48892bc9cfd6353432060009c20212"),
    // zlib that happens to be valid UTF-8.
    ("123456", "78013334323631350300042e0136"),
    // What `pzstd` writes, which begins with a frame to skip.
    ("111111111111", "502a4d18040000001500000028b52ffd045845000010313101000ac0022817bcc3"),
    // What `lz4 -l` writes.
    ("111111111111", "02214c180a0000001e310100503131313131"),
  )

  body = codec.from_hex(hex) else panic("it isn't hex")
  expect save([received([], body)], scrubber_of([("key", value)])) fails FixtureError {
    problem: :compressed_body,
    ..,
  }
}

// The folder.

test "a folder that fails is reported" {
  FixtureFolder.save.answer_next(each(:timed_out, :canceled, :malformed))
  expect Recorder.new().save("a", Scrubber.new()) fails FixtureError { problem: :no_answer, .. }
  FixtureFolder.failure = :full
  expect Recorder.new().save("a", Scrubber.new()) fails FixtureError { problem: :folder(:full), .. }
}

fn disk_has_no_credential() -> Bool {
  forms = forms_of(password)
  Fs.files.all((_, contents) => not forms.any(form => contents.contains(form)))
}

test "saves that race, fail and crash leave a whole fixture, and never a credential" {
  scrubber = scrubber_of([("password", password)])
  with FixtureFolder = DiskFolder.new(grants.fake_folder()) {
    save([received([], "0 {password}")], scrubber)
    always(disk_has_no_credential, () => {
      simulate(() => sim.with_crashes(() => {
        _ = tasks.map([1, 2], number => {
          save([received([], "{number} {forms_of(password)[number]}")], scrubber) catch _ {}
        })
      }))

      Disk.restart(Sim.below(9))
    })
  }

  [exchange] = fixture_file.decode(Fs.files["a.json"]) else panic("it should have one exchange")
  expect exchange.reply.body[1..] == " __SCRUBBED_password__".bytes
}
