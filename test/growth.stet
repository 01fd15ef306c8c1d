// However the values at a place are shaped and spread, the time to save them has to grow as their
// number does, and not as its square.

import codec
import fixtures { DiskFolder, FixtureFolder, Recorder, Reply, Request, Scrubber }
import grants
import io
import random
import ./common/saving { noise, timed_save }

const few = 500
const factor = 16

// The square would be 256 times. This leaves room for a busy machine, and for its caches.
const max_growth = 4 * factor

type Shape = hex | same_ends | any_size | escaped | short_decoding | latin1 | backslash
type Spread = one_body | many_exchanges

// Returns a value as a JSON string has it.
fn Shape.draw(self, edit rng: random.Rng) -> Text {
  bytes = noise(edit rng, 100)
  hex = codec.hex(bytes)
  match self {
    :hex => copy hex[..32]
    :same_ends => "eyJhbGciOiJIUzI1NiJ9.{hex[..12]}.0000000000000000"
    :any_size => "session-key-{hex[..8 + rng.below(100)]}"
    :escaped => codec.base64(bytes[..32]).bytes.percent_encode()
    :short_decoding => "%21{codec.base64_url(bytes[..6])[..5]}%21"
    :latin1 => "pä{hex[..16]}"
    :backslash => hex[..16] + `\\`
  }
}

fn time_to_save(shape: Shape, spread: Spread, count: Int) -> Duration {
  var rng = random.new(1), recorder = Recorder.new(), scrubber = Scrubber.new()
  scrubber.name_place("token", :json_field("token"))
  rows = List.filled_by(count, _ => "\{\"token\":\"{shape.draw(edit rng)}\"}")
  bodies: List<Text> = match spread {
    :one_body => [rows.join(",")]
    :many_exchanges => rows
  }

  for body in bodies {
    recorder.capture(Request { url: "/devices" }, Reply { body: body.bytes })
  }

  timed_save("{shape}, {spread}, {count} values", recorder, scrubber)
}

// Other work on the machine can slow any one try.
fn grows_evenly(shape: Shape, spread: Spread) -> Bool {
  for _ in 0..3 {
    small = time_to_save(shape, spread, few)
    large = time_to_save(shape, spread, few * factor)
    if large <= small * max_growth { return true }
  }

  false
}

fn main() {
  with FixtureFolder = DiskFolder.new(grants.writable("tmp/growth")) {
    for shape in Shape.all {
      for spread in Spread.all {
        if not grows_evenly(shape, spread) { panic("{shape}, {spread}: the time grows too fast") }
      }
    }
  }

  io.remove("tmp/growth/saved.json")
}
