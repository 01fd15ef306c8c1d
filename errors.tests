fn message(problem: Problem) -> Text { "{FixtureError { file: "a", problem }}" }

test message {
  :leak("key")                => "fixture a: the value of key would survive scrubbing"
  :not_recorded("GET /", "")  => "fixture a: it has no unused reply to GET / with no body"
  :not_recorded("PUT /", "b") => "fixture a: it has no unused reply to PUT / with the body: b"
  :damaged("it's cut short")  => "fixture a: it isn't a valid fixture: it's cut short"
  :folder(:missing)           => "fixture a: no such file or folder"
}
