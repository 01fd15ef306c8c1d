// The text that replaces a credential, and the label that it names.

const prefix = "__SCRUBBED_"
const suffix = "__"

// No URL, header, cookie or JSON string has to escape these, so a marker is the same in all of
// them.
const label_characters =
  ascii_set_where(c => c is 'a'..='z' | 'A'..='Z' | '0'..='9' | '_' | '-' | '.')

pub type Label = Text where not it.is_empty() and it.bytes.all(c => label_characters.has(c))

pub fn marker(label: Str) -> Text {
  claim result == "__SCRUBBED_" + label + "__"

  "{prefix}{label}{suffix}"
}

// Whether `text` is just one marker. Markers that run together, or have a value between them, also
// read as one with a long label. So a label with the prefix in it counts only if it's `expected`.
pub fn is_marker(text: Str, expected: Str) -> Bool {
  label = text.strip_prefix(prefix)?.strip_suffix(suffix) else return false
  label == expected or Label.of(copy label) is not none and not label.contains(prefix)
}
