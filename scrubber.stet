// Holds the registered credentials, and replaces them with markers.

import codec { Base64Options }
import ./forms { Form }
import ./occurrences { Occurrence }
import ./search

// No URL, header, cookie or JSON string has to escape these, so a marker is the same in all of
// them.
const label_characters =
  ascii_set_where(c => c is 'a'..='z' | 'A'..='Z' | '0'..='9' | '_' | '-' | '.')

pub type Label = Text where not it.is_empty() and it.bytes.all(c => label_characters.has(c))

// Only this module can look inside, and even a debug trace shows just the type.
sealed Hidden

type Credential { label: Label, hidden: Hidden<Text> }

fn Credential.value(self) -> Str { reveal @hidden }

pub type Scrubber { credentials: List<Credential> }

// `bad_label` doesn't hold the label, which is the secret if the caller swapped the arguments.
pub type RegisterError = bad_label | empty_value(Label) | already_registered(Label)

pub RegisterError is Shown {
  fn text(self) -> Text {
    match self {
      :bad_label => "a label has to be one or more ASCII letters, digits, _, - or ."
      :empty_value(label) => "the value of {label} is empty"
      :already_registered(label) => "that value is already registered as {label}"
    }
  }
}

// The credential with this label would still be there after scrubbing.
pub data Leak { label: Label }

pub Leak is Shown {
  fn text(self) -> Text { "the value of {@label} would survive scrubbing" }
}

pub fn marker(label: Str) -> Text { "__SCRUBBED_{label}__" }

// The forms that SPEC.md lists, written out here so that a slip in forms.stet can't change them.
pub spec fn shows(bytes: [u8], value: [u8]) -> Bool {
  bytes.contains(value)
    or bytes.contains(codec.base64_with(value, Base64Options { url: false, padded: true }))
    or bytes.contains(codec.base64_with(value, Base64Options { url: false, padded: false }))
    or bytes.contains(codec.base64_with(value, Base64Options { url: true, padded: true }))
    or bytes.contains(codec.base64_with(value, Base64Options { url: true, padded: false }))
    or bytes.contains(value.percent_encode())
}

// Whether the value is there in a listed form, or under up to three encodings.
pub spec fn carries(bytes: [u8], value: [u8]) -> Bool {
  shows(bytes, value) or search.hides(bytes, value, 3)
}

pub spec fn Scrubber.has(self, value: [u8]) -> Bool {
  any credential in @credentials { credential.value().bytes == value }
}

pub spec fn Scrubber.has_label(self, label: [u8]) -> Bool {
  any credential in @credentials { credential.label.bytes == label }
}

pub spec fn Scrubber.is_clean(self, bytes: [u8]) -> Bool {
  every credential in @credentials { not shows(bytes, credential.value()) }
}

// Whether no credential is there at all. `is_clean` is only about the listed forms.
pub spec fn Scrubber.is_absent_from(self, bytes: [u8]) -> Bool {
  every credential in @credentials { not carries(bytes, credential.value()) }
}

// Whether a credential that has this label is there.
pub spec fn Scrubber.label_is_in(self, label: [u8], bytes: [u8]) -> Bool {
  any credential in @credentials {
    credential.label.bytes == label and carries(bytes, credential.value())
  }
}

pub fn Scrubber.new() -> Scrubber { Scrubber { credentials: [] } }

// Registers a credential. A label can have several values, as a session cookie that's renewed does,
// but a value has only one label, or its marker would depend on the order of these calls.
pub fn Scrubber.register(edit self, label: Str, value: Str) fails RegisterError uses nothing {
  claim if succeeds { @has(value) }
  claim every other: List<u8> {
    if (old self).has(other) { @has(other) }
  }

  checked = Label.of(copy label) else fail :bad_label
  if value.is_empty() { fail :empty_value(checked) }
  if @credentials.first_where(known => known.value() == value) is some(known) {
    if known.label != label { fail :already_registered(known.label) }
    return
  }

  @credentials.push(Credential { label: checked, hidden: Hidden(copy value) })
}

// Replaces each credential in `text` with its marker. Fails if one would still be there, which
// happens when a marker spells it, alone or with what's beside it.
pub fn Scrubber.scrub(self, text: Str) -> Text fails Leak {
  claim if succeeds { @is_clean(result) }
  claim if fails Leak { label } { @has_label(label) }
  claim if @is_absent_from(text) { succeeds and result == text }

  // A value is whole characters, and an occurrence of it is too.
  @scrub_bytes(text).into_text() else panic("scrubbing split a character")
}

// Like `scrub`, for data that needn't be text.
pub fn Scrubber.scrub_bytes(self, bytes: [u8]) -> List<u8> fails Leak {
  claim if succeeds { @is_clean(result) }
  claim if fails Leak { label } { @has_label(label) }
  claim if @is_absent_from(bytes) { succeeds and result == bytes }

  found = @find(bytes)
  if found.is_empty() { return copy bytes }

  scrubbed = @replace(bytes, found)
  @check(scrubbed)
  scrubbed
}

// Fails if `bytes` has a credential in it.
pub fn Scrubber.check(self, bytes: [u8]) fails Leak {
  claim if succeeds { @is_clean(bytes) }
  claim if fails Leak { label } { @label_is_in(label, bytes) }

  if @find(bytes).first() is some(first) {
    fail Leak { label: @credentials[first.credential].label }
  }
}

fn Scrubber.find(self, bytes: [u8]) -> List<Occurrence> {
  claim if result.is_empty() { @is_clean(bytes) }
  claim @are_in(result, bytes)

  var found = List<Occurrence>()

  // Raw values come first, so a credential that's also a form of another keeps its own marker.
  for done, form in Form.all {
    invariant if found.is_empty() {
      every earlier in Form.all[..done] { @lacks(bytes, earlier) }
    }

    found.append(@find_form(bytes, form))
  }

  var values = List<Str>()
  for credential in @credentials { values.push(credential.value()) }
  found + search.find_encoded(bytes, values)
}

// Whether each occurrence names a credential that's really there.
spec fn Scrubber.are_in(self, found: [Occurrence], bytes: [u8]) -> Bool {
  every one in found {
    one.credential < @credentials.size and carries(bytes, @credentials[one.credential].value())
  }
}

spec fn Scrubber.lacks(self, bytes: [u8], form: Form) -> Bool {
  every credential in @credentials { not bytes.contains(form.of(credential.value())) }
}

fn Scrubber.find_form(self, bytes: [u8], form: Form) -> List<Occurrence> {
  claim if result.is_empty() { @lacks(bytes, form) }
  claim @are_in(result, bytes)

  var found = List<Occurrence>()
  for index, credential in @credentials {
    occurrences.add_all(edit found, bytes, form.of(credential.value()), index)
  }

  found
}

fn Scrubber.replace(self, bytes: [u8], take found: List<Occurrence>) -> List<u8> {
  var scrubbed = List<u8>(), done = 0
  for occurrence in occurrences.cover(found) {
    if occurrence.start > done { scrubbed.extend(bytes[done..occurrence.start]) }
    scrubbed.extend(marker(@credentials[occurrence.credential].label))
    done = occurrence.end
  }

  scrubbed.extend(bytes[done..])
  scrubbed
}
