test "the sign-in replays, and its fixture has neither credential" with fixtures {
  record_login("correct horse/battery")
  expect replay_login().headers == [("set-cookie", "session=__SCRUBBED_session__")]

  saved = FixtureFolder.text("login.json") else panic("it wasn't saved")
  expect saved.contains(`"Basic YW5uO__SCRUBBED_password__"`)
  expect saved.contains(`"user=ann&password=__SCRUBBED_password__"`)
  expect not saved.contains("9f2c41d07be3")
}
