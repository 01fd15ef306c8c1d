// Records a sign-in to tmp/fixtures/login.json, and then replays it with another password.

import codec
import fixtures { DiskFolder, FixtureFolder, Recorder, Replay, Reply, Request, Scrubber }
import grants

fn login_request(password: Str) -> Request {
  Request {
    method: "POST",
    url: "https://shop.example/login",
    headers: [("authorization", "Basic {codec.base64("ann:{password}")}")],
    body: "user=ann&password={password.bytes.percent_encode()}".bytes,
  }
}

// Stands in for your HTTP client and the real service.
fn call_service(_request: Request) -> Reply {
  Reply { headers: [("set-cookie", "session=9f2c41d07be3")], body: "Welcome, Ann".bytes }
}

fn record_login(password: Str) {
  var scrubber = Scrubber.new(), recorder = Recorder.new()
  scrubber.register("password", password)

  // The service makes up the session, so this says where it will be.
  scrubber.name_place("session", :cookie("session"))

  request = login_request(password)
  recorder.capture(request, call_service(request))
  recorder.save("login.json", scrubber)
}

fn replay_login() -> Reply {
  var scrubber = Scrubber.new()
  scrubber.register("password", "not the real one")
  var replay = Replay.load("login.json", scrubber)
  replay.reply_to(login_request("not the real one"))
}

fn main() {
  with FixtureFolder = DiskFolder.new(grants.writable("tmp/fixtures")) {
    record_login("correct horse/battery")
    reply = replay_login()
    Console.print("{reply.status} {reply.body.utf8_lossy()}")
    for (name, value) in reply.headers { Console.print("{name}: {value}") }
  }
}
