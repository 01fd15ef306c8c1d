// Holds the registered credentials, and replaces them with markers.

part scrubber_places, scrubber_terms

import codec { Base64Options }
import ./credentials { Credential }
import ./forms { Form }
import ./markers { Label, marker }
import ./occurrences { CredentialIndex, Extent, Occurrence }
import ./places { NamedPlace, Part, Place, Site }
import ./search { Search }

// Only this module can look inside, and even a debug trace shows just the type.
sealed Hidden

pub type Scrubber { places: List<NamedPlace>, hidden: Hidden<Search> }
  claim every credential in @credentials() { not credential.value.is_empty() }
  claim every credential in @credentials() {
    if credential.is_registered { credential.value.utf8() is not none }
  }

  // A registered value has only one label, and so only one marker.
  claim every a in @credentials() {
    every b in @credentials() {
      if a.is_registered and b.is_registered and a.value == b.value { a.label == b.label }
    }
  }

fn Scrubber.search(self) -> read Search { reveal @hidden }

fn Scrubber.credentials(self) -> [Credential] { @search().credentials() }

// `bad_label` doesn't hold the label, which is the secret if the caller swapped the arguments.
pub type RegisterError = bad_label | empty_value(Label) | already_registered(Label)

pub RegisterError is Shown {
  fn text(self) -> Text {
    match self {
      :bad_label => "a label has to be one or more ASCII letters, digits, _, - or ."
      :empty_value(label) => "the value of {label} is empty"
      :already_registered(label) => "that value is already registered as {label}"
    }
  }
}

// The credential with this label would still be there after scrubbing.
pub data Leak { label: Label }

pub Leak is Shown {
  fn text(self) -> Text { "the value of {@label} would survive scrubbing" }
}

pub fn Scrubber.new() -> Scrubber {
  claim result.credentials().is_empty() and result.places.is_empty()

  Scrubber { places: [], hidden: Hidden(Search.new()) }
}

internal fn Scrubber.has_nothing_to_hide(self) -> Bool {
  @credentials().is_empty() and @places.is_empty()
}

// Registers a credential. A label can have several values, as a session cookie that's renewed does,
// but a value has only one label, or its marker would depend on the order of these calls.
pub fn Scrubber.register(edit self, label: Str, value: Str) fails RegisterError uses nothing {
  claim succeeds
    == (is_label(label) and not value.is_empty() and every known in (old self).credentials() {
      if known.is_registered and known.value == value.bytes { known.label == label }
    })

  // It adds this credential if it succeeds, and no other is added or lost.
  claim every other_label: List<u8> {
    every other: List<u8> {
      @has(other_label, other)
        == ((old self).has(other_label, other)
          or succeeds and other_label == label and other == value)
    }
  }

  // A new value is looked for in each of its spellings, and nothing else is added or lost.
  claim every other_label: List<u8> {
    every other: List<u8> {
      @looks_for(other_label, other)
        == ((old self).looks_for(other_label, other)
          or succeeds
            and not (old self).has(label, value)
            and other_label == label
            and is_spelling(other, value))
    }
  }

  checked = Label.of(copy label) else fail :bad_label
  if value.is_empty() { fail :empty_value(checked) }
  if @label_of(value) is some(known) {
    if known != label { fail :already_registered(known) }
    return
  }

  @add(Credential { label: checked, value: value.bytes, is_registered: true })
  spellings = other_spellings(value)
  for done, spelling in spellings {
    invariant every other_label: List<u8> {
      every other: List<u8> {
        @looks_for(other_label, other)
          == ((old self).looks_for(other_label, other)
            or other_label == label and (other == value or spellings[..done].has(other)))
      }
    }

    @add(Credential { label: checked, value: spelling, is_registered: false })
  }
}

fn Scrubber.add(edit self, take credential: Credential) {
  proved require not credential.value.is_empty()
  proved require if credential.is_registered {
    credential.value.utf8() is not none and not @has_value(credential.value)
  }

  claim @credentials() == (old self).credentials() + [old credential]
  claim identical(@places, old @places)
  claim every label: List<u8> {
    every value: List<u8> {
      @looks_for(label, value)
        == ((old self).looks_for(label, value)
          or label == (old credential).label and value == (old credential).value)
    }
  }

  reveal @hidden.add(credential)
}

// Returns the label that this value is registered under.
fn Scrubber.label_of(self, value: [u8]) -> Label? {
  claim if result is some(label) { @has(label, value) } else { not @has_value(value) }

  index = try @search().indexes_of(value).first_where(at => @credentials()[at].is_registered)
  @credentials()[index].label
}

// What a value counts as besides itself: the text that its percent escapes decode to, and its
// Latin-1.
fn other_spellings(value: Str) -> List<List<u8>> {
  claim every spelling in result { not spelling.is_empty() and is_spelling(spelling, value) }
  claim every spelling: List<u8> {
    if is_spelling(spelling, value) { spelling == value.bytes or result.has(spelling) }
  }

  var spellings = List<List<u8>>()
  decoded = value.bytes.percent_decode_lenient()
  if decoded != value.bytes and decoded.utf8() is not none { spellings.push(decoded) }

  chars = value.char_list()
  if chars.all(char => Int(char) <= 0xff) {
    latin1 = chars.map(char => u8(Int(char)))
    if latin1 != value.bytes { spellings.push(latin1) }
  }

  spellings
}

// Replaces each credential in `text` with its marker. Fails if one would still be there, which
// happens when a marker spells it, alone or with what's beside it.
pub fn Scrubber.scrub(self, text: Str) -> Text fails Leak {
  claim if succeeds { @is_clean(result) }
  claim if @is_absent_from(text) { succeeds and result == text }
  claim if succeeds { result == @with_markers(text, []) }
  claim if fails Leak { label } { @survives(label, text, []) }

  // These two make a second scrub change nothing.
  claim if succeeds { @occurrences_in(result).is_empty() }
  claim if @occurrences_in(text).is_empty() { succeeds and result == text }

  as_text(@scrub_at(text, []))
}

// Like `scrub`, for data that needn't be text.
pub fn Scrubber.scrub_bytes(self, bytes: [u8]) -> List<u8> fails Leak {
  claim if succeeds { @is_clean(result) }
  claim if @is_absent_from(bytes) { succeeds and result == bytes }
  claim if succeeds { result == @with_markers(bytes, []) }
  claim if fails Leak { label } { @survives(label, bytes, []) }

  // These two make a second scrub change nothing.
  claim if succeeds { @occurrences_in(result).is_empty() }
  claim if @occurrences_in(bytes).is_empty() { succeeds and result == bytes }

  @scrub_at(bytes, [])
}

// Like `scrub_bytes`, and also puts each site's marker where it stands.
fn Scrubber.scrub_at(self, bytes: [u8], sites: [Site]) -> List<u8> fails Leak {
  claim if succeeds { @is_clean(result) and @occurrences_in(result).is_empty() }
  claim if @is_absent_from(bytes) and sites.is_empty() { succeeds and result == bytes }
  claim if @occurrences_in(bytes).is_empty() and sites.is_empty() { succeeds and result == bytes }
  claim if succeeds { result == @with_markers(bytes, sites) }
  claim if fails Leak { label } { @survives(label, bytes, sites) }

  targets = @targets_with(bytes, sites)
  if targets.is_empty() and sites.is_empty() { return copy bytes }

  scrubbed = @replace(bytes, targets, sites)
  @check(scrubbed)
  scrubbed
}

// In a text, every occurrence and every site is whole characters, so a scrub of it is text too.
fn as_text(take scrubbed: List<u8>) -> Text {
  scrubbed.into_text() else panic("scrubbing split a character")
}

// Fails if `bytes` has a credential in it.
pub fn Scrubber.check(self, bytes: [u8]) fails Leak {
  claim if succeeds { @is_clean(bytes) and @occurrences_in(bytes).is_empty() }
  claim if fails Leak { label } { @label_is_in(label, bytes) }

  if @find(bytes).first() is some(first) {
    fail Leak { label: @credentials()[first.subject].label }
  }
}

// Returns the occurrences in `bytes` that get a marker, in order.
fn Scrubber.occurrences_in(self, bytes: [u8]) -> List<Occurrence> {
  claim if result.is_empty() { @is_clean(bytes) }
  claim @are_in(result, bytes)
  claim every i in 1..result.size { result[i - 1].end < result[i].end }

  // No piece of a credential is left beside a marker, even where two overlap.
  claim every form in Form.all { @covers_form(result, bytes, form) }

  found = @find(bytes)

  // A listed form that's there has a first byte, which the cover has to keep.
  prove every one in found {
    if one.start < one.end { occurrences.is_covered(found, one.start) }
  }

  occurrences.cover(found)
}

// A part of a text that's to be replaced. It's a credential, or else one of the sites that were
// given with the text, by its index among those.
type Target = Extent<Secret>
type Secret = credential(CredentialIndex) | site(Size)

// Returns the parts of `bytes` that get a marker, in order, if these sites get one too.
fn Scrubber.targets_with(self, bytes: [u8], sites: [Site]) -> List<Target> {
  claim if sites.is_empty() {
    result.size == @occurrences_in(bytes).size and every at, one in @occurrences_in(bytes) {
      result[at] == Target { start: one.start, end: one.end, subject: :credential(one.subject) }
    }
  }

  claim every site in sites {
    every at in site.start..site.end { occurrences.is_covered(result, at) }
  }

  claim every at: Int {
    if occurrences.is_covered(@occurrences_in(bytes), at) { occurrences.is_covered(result, at) }
  }

  found = @occurrences_in(bytes)
    .map(one => Target { start: one.start, end: one.end, subject: :credential(one.subject) })
  if sites.is_empty() { return found }

  // A site comes first, so it keeps its own marker where the search finds the very same bytes.
  var at_sites = List<Target>()
  for index, site in sites {
    at_sites.push(Target { start: site.start, end: site.end, subject: :site(index) })
  }

  occurrences.cover(at_sites + found)
}

fn Scrubber.find(self, bytes: [u8]) -> List<Occurrence> {
  claim @is_clean(bytes) or any one in result { one.start < one.end }
  claim @are_in(result, bytes)
  claim every form in Form.all { @covers_form(result, bytes, form) }

  @search().find(bytes)
}

fn Scrubber.replace(self, bytes: [u8], targets: [Target], sites: [Site]) -> List<u8> {
  claim result == @marked(bytes, targets, sites)

  var scrubbed = List<u8>(), done = 0
  for at, target in targets {
    invariant scrubbed == @marked_through(bytes, targets[..at], sites)
      and done == end_of(targets[..at])

    if target.start > done { scrubbed.extend(bytes[done..target.start]) }
    scrubbed.extend(match target.subject {
      :credential(index) => marker(@credentials()[index].label)
      :site(index) => sites[index].replacement()
    })

    done = target.end
  }

  scrubbed.extend(bytes[done..])
  scrubbed
}
