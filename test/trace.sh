#!/bin/sh
# A debug trace prints any value, private fields and all, so only a seal keeps a credential out of it.
set -eu

mkdir -p tmp/trace
cat > tmp/trace/main.stet <<'STET'
import fixtures { DiskFolder, FixtureFolder, Recorder, Replay, Reply, Request, Scrubber }
import grants

fn main() {
  var scrubber = Scrubber.new(), recorder = Recorder.new()
  scrubber.register("api_token", "tok-123")
  scrubber.name_place("api_token", :parameter("k"))
  recorder.capture(Request { url: "/?k=tok-123" }, Reply {})
  trace(scrubber)
  trace(recorder)
  with FixtureFolder = DiskFolder.new(grants.writable("tmp/trace/saved")) {
    recorder.save("a.json", scrubber)
    trace(Replay.load("a.json", scrubber))
  }
}
STET

stet run tmp/trace/main.stet > tmp/trace/log 2>&1 || true
rm tmp/trace/main.stet
cat tmp/trace/log

# Each trace ran, and shows the private fields that aren't sealed, such as a place's label.
grep -q '= Scrubber { .*api_token' tmp/trace/log
grep -q '= Recorder {' tmp/trace/log
grep -q '= Replay {' tmp/trace/log

# The value, as text or as a list of bytes.
if grep -q -e tok-123 -e '116, 111, 107' tmp/trace/log; then
  echo "a trace showed the credential"
  exit 1
fi
