// Records a service's replies as golden fixtures, with every credential replaced by a named marker.

pub module

part errors, folder, quotes, recorder, replay

import grants
import system { FsError }
import ./compression
import ./excerpt
import ./exchanges { Exchange }
import ./fixture_file
import ./markers
import ./places { ContentType, Part, Site }
import ./rounds { Scrubbable }
import ./scrubber as scrubbing

// The recorder's checks can't be bypassed.
claim never uses FixtureFolder.save except [Recorder.save]

pub type Scrubber = scrubbing.Scrubber
pub type Label = markers.Label
pub type RegisterError = scrubbing.RegisterError
pub type Place = places.Place
pub type PlaceError = scrubbing.PlaceError
pub type Leak = scrubbing.Leak
pub type Request = exchanges.Request
pub type Reply = exchanges.Reply
pub type Headers = exchanges.Headers

// Returns the text that replaces each credential that has this label.
pub fn marker(label: Str) -> Text { markers.marker(label) }
