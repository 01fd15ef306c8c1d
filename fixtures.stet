// Records a service's replies as golden fixtures, with every credential replaced by a named marker.

pub module

part folder

import grants
import system { FsError }
import ./scrubber

pub type Scrubber = scrubber.Scrubber
pub type Label = scrubber.Label
pub type RegisterError = scrubber.RegisterError
pub type Leak = scrubber.Leak

// Returns the text that replaces each credential that has this label.
pub fn marker(label: Str) -> Text { scrubber.marker(label) }
