// Draws values for the scripts, and times and checks their saves.

import fixtures { FixtureFolder, Recorder, Scrubber, marker }
import random

pub fn noise(edit rng: random.Rng, count: Int) -> List<u8> {
  List.filled_by(count, _ => u8(rng.below(256)))
}

// Saves saved.json, and prints and returns how long that took.
pub fn timed_save(name: Str, recorder: Recorder, scrubber: Scrubber) -> Duration {
  started = Clock.monotonic()
  recorder.save("saved.json", scrubber)
  taken = Clock.monotonic() - started
  Console.print("{name}: saved in {taken}")
  taken
}

// Saves what `record` makes of the values, which has to take less than `limit`. Then it saves what
// `record` makes of the label's marker in place of each, which has to be the very same file.
pub fn save_within(
  name: Str,
  limit: Duration,
  values: [Text],
  label: Str,
  scrubber: Scrubber,
  record: fn([Text]) -> Recorder,
) {
  if timed_save(name, record(values), scrubber) >= limit { panic("{name}: it took over {limit}") }

  record(values.map(_ => marker(label))).save("expected.json", Scrubber.new())
  if FixtureFolder.load("expected.json") != :found(saved_file()) {
    panic("{name}: the fixture isn't as it should be")
  }
}

pub fn saved_file() -> List<u8> {
  :found(contents) = FixtureFolder.load("saved.json") else panic("nothing was saved")
  contents
}
