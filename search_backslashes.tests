import json
import ./helpers { scrubber_of }
import ./markers { marker }

test is_overreach {
  `pw\`, ""         => false
  `pw\`, `\`        => false
  `pw\`, `\\`       => true
  `pw\`, `\\\`      => false
  `pw\\`, `\`       => true
  `pw\`, "u005c"    => false
  "pw%5C", `\`      => true
  "pw%5C", `\u005c` => true
  "pw%5C", "%5C"    => false
}

// A value's last backslash, and the escape that follows it.
test scrubbed {
  `hunter22\`, `"\"hunter22\\\\\\\""`           => `"\"#\\\""`
  `hunter22\`, `"?pw=hunter22%5C\u0026n=1"`     => `"?pw=#\u0026n=1"`
  `hunter22\`, `\&quot;hunter22\\\&quot;`       => `\&quot;#\&quot;`
  `hunter22\`, `hunter22%5C\u005c\"`            => `#\u005c\"`
  `hunter22\`, `hunter22\u005c\u005c\u005c\%22` => `#\u005c\%22`
  `hunter22\\`, `hunter22%5C%5C\\\"`            => `#\\\"`
  // Where the value has no other last backslash, it takes that one.
  `hunter22\`, `\"hunter22\"`                   => `\"#"`
  `päss\`, `"p\u00e4ss\"`                       => `"#"`
}

// What could be taken for part of an escape at either end of a value, and what's escaped beside it.
const endings: List<Text> = ["", `\`, `\\`, `\\\`, `\"\`, `"`, "%", "&", "/", "\n"]
const neighbors: List<Text> = ["", `"`, "\n", "/", "<", "é", " "]

// These leave a marker as it is. Some encoders of JSON escape more than they have to, and a browser
// leaves the backslashes of a query alone.
type Escaper = json | eager_json | hex_json | percent | browser | html

fn Escaper.escape(self, text: Str) -> Text {
  match self {
    :json => json.quote(text)
    :eager_json => json.quote(text).replace("/", `\/`).replace("<", `\u003c`).replace("é", `\u00e9`)
    :hex_json => json.quote(text).replace(`\\`, `\u005c`)
    :percent => Wrapper.percent.wrap(text)
    :browser => Wrapper.percent.wrap(text).replace("%5C", `\`)
    :html => Wrapper.html.wrap(text)
  }
}

type Ending = Int where 0 <= it < endings.size
type Neighbor = Int where 0 <= it < neighbors.size

test "under any three escapings, a scrub is the same text built around the marker" (
  start: Ending,
  ending: Ending,
  layers: [(Neighbor, Neighbor); 3],
) {
  set_time_limit(120s)
  var text = "{endings[start]}hunter22{endings[ending]}", expected = marker("key")
  scrubber = scrubber_of([("key", text)])
  for (before, after) in layers {
    escaper = each(Escaper.all)
    text = escaper.escape("{neighbors[before]}{text}{neighbors[after]}")
    expected = escaper.escape("{neighbors[before]}{expected}{neighbors[after]}")
    expect scrubber.scrub(text) == expected
  }
}

test "a value that's also spelled with the byte beside it is replaced with that byte" {
  bytes = concat(["p", [0xe4], `ss\\,`])
  expect scrubber_of([("key", `päss\`)]).scrub_bytes(bytes) == "__SCRUBBED_key__,".bytes
}
