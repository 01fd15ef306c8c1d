// What a scrubber looks for. It keeps them all under its seal, so that nothing prints one.

import ./markers { Label }

// A value that was registered, or else another spelling of one, which is looked for in the same
// way.
pub data Credential { label: Label, value: List<u8>, is_registered: Bool }
