// Why a fixture wasn't saved or replayed.

part of fixtures

// `file` is the fixture's name, with any credential in it scrubbed.
pub data FixtureError { file: Text, problem: Problem }

// The `body` of `not_recorded` is as the message quotes it, and is empty if the request had none.
pub type Problem =
  | leak(Label)
  | compressed_body
  | bad_name
  | damaged(why: Text)
  | not_recorded(request: Text, body: Text)
  | folder(FsError)
  | no_answer

pub FixtureError is Shown {
  fn text(self) -> Text {
    reason = match @problem {
      :leak(label) => "the value of {label} would survive scrubbing"
      :compressed_body => "a compressed body can't be scrubbed, so unpack it before it's captured"
      :bad_name => "a fixture's name has to be that of one file, with no folder"
      :damaged(why) => "it isn't a valid fixture: {why}"
      :not_recorded(request, "") => "it has no unused reply to {request} with no body"
      :not_recorded(request, body) => "it has no unused reply to {request} with the body: {body}"
      :folder(cause) => "{cause}"
      :no_answer => "the fixture folder didn't answer"
    }

    "fixture {@file}: {reason}"
  }
}

// Whether all the outside text that this error quotes is safe to print.
spec fn FixtureError.is_printable(self, scrubber: Scrubber) -> Bool {
  is_printable(@file, scrubber) and match @problem {
    :damaged(why) => is_printable(why, scrubber)
    :not_recorded(request, body) => is_printable(request, scrubber)
      and (is_printable(body, scrubber) or body == "(withheld, since it's compressed)")
    :leak(_) | :compressed_body | :bad_name | :folder(_) | :no_answer => true
  }
}

spec fn is_printable(text: [u8], scrubber: Scrubber) -> Bool {
  scrubber.is_clean(text) or is_withheld(text, scrubber)
}

spec fn is_withheld(text: [u8], scrubber: Scrubber) -> Bool {
  any label: Label {
    scrubber.has_label(label) and text == "(withheld, since it has the value of " + label + ")"
  }
}

fn fixture_error(file: Str, take problem: Problem, scrubber: Scrubber) -> FixtureError {
  FixtureError { file: printable(file, scrubber), problem }
}

// Errors end up in logs, so they mustn't quote a credential either.
fn printable(text: Str, scrubber: Scrubber, part: Part = :other) -> Text {
  claim is_printable(result, scrubber)

  scrubber.scrub_text_part(part, text) catch leak { withheld(leak) }
}

// The method and the URL are scrubbed as one text, since together they could spell a credential.
fn printable_line(request: Request, scrubber: Scrubber) -> Text {
  before_url = "{request.method} "
  printable(before_url + request.url, scrubber, :request_line(before_url.size))
}

// The whole body is scrubbed before it's cut or escaped, since either could hide a credential from
// the search.
fn printable_body(request: Request, scrubber: Scrubber) -> Text {
  claim is_printable(result, scrubber) or result == "(withheld, since it's compressed)"
  claim excerpt.has_no_control(result) and (result.size <= 403 or is_withheld(result, scrubber))

  // No search sees into a compressed body, but whoever reads the log could unpack its quote.
  if not scrubber.has_nothing_to_hide()
      and compression.has_compressed_body(request.headers, request.body) {
    return "(withheld, since it's compressed)"
  }

  part = Part.of_body(request.headers, request.body)
  scrubbed = scrubber.scrub_part(part, request.body) catch leak { return withheld(leak) }
  quoted = excerpt.of(scrubbed)

  // The escapes or the dots could spell a credential that the body doesn't have.
  scrubber.check(quoted) catch leak { return withheld(leak) }
  quoted
}

fn withheld(leak: Leak) -> Text { "(withheld, since it has the value of {leak.label})" }
