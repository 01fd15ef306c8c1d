// Why a fixture wasn't saved or replayed.

part of fixtures

// `file` is the fixture's name, with any credential in it scrubbed.
pub data FixtureError { file: Text, problem: Problem }

// The `body` of `not_recorded` is as the message quotes it, and is empty if the request had none.
pub type Problem =
  | leak(Label)
  | compressed_body
  | bad_name
  | damaged(why: Text)
  | not_recorded(request: Text, body: Text)
  | folder(FsError)
  | no_answer

pub FixtureError is Shown {
  fn text(self) -> Text {
    reason = match @problem {
      :leak(label) => "the value of {label} would survive scrubbing"
      :compressed_body => "a compressed body can't be scrubbed, so unpack it before it's captured"
      :bad_name => "a fixture's name has to be that of one file, with no folder"
      :damaged(why) => "it isn't a valid fixture: {why}"
      :not_recorded(request, "") => "it has no unused reply to {request} with no body"
      :not_recorded(request, body) => "it has no unused reply to {request} with the body: {body}"
      :folder(cause) => "{cause}"
      :no_answer => "the fixture folder didn't answer"
    }

    "fixture {@file}: {reason}"
  }
}

// Whether all the outside text that this error quotes is safe to print.
spec fn FixtureError.is_printable(self, scrubber: Scrubber) -> Bool {
  is_printable(@file, :text, scrubber) and match @problem {
    :damaged(why) => is_printable(why, :text, scrubber)
    :not_recorded(request, body) =>
      is_printable(request, :text, scrubber) and is_printable(body, :body, scrubber)
    :leak(_) | :compressed_body | :bad_name | :folder(_) | :no_answer => true
  }
}

fn fixture_error(file: Str, take problem: Problem, scrubber: Scrubber) -> FixtureError {
  FixtureError { file: printable(file, scrubber), problem }
}
