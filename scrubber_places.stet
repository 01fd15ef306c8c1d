// Holds the named places, where a service puts credentials that can't be registered beforehand.

part of scrubber

// A shorter value would spoil ordinary words, if it were looked for outside its place.
const min_size_to_seek = 8

pub type PlaceError = bad_label | empty_name(Label) | already_named(Label)

pub PlaceError is Shown {
  fn text(self) -> Text {
    match self {
      :bad_label => "{RegisterError.bad_label}"
      :empty_name(label) => "a place of {label} has an empty name"
      :already_named(label) => "that place is already named as {label}"
    }
  }
}

// Names a place whose values are credentials. A label can have several places, but a place has only
// one label, or its marker would depend on the order of these calls.
pub fn Scrubber.name_place(edit self, label: Str, take place: Place) fails PlaceError uses nothing {
  claim succeeds
    == (is_label(label) and not (old place).name().is_empty() and every known in old @places {
      if known.place.is_same_as(old place) { known.label == label }
    })

  claim every known in old @places { @places.has(known) }
  claim if succeeds {
    any known in @places { known.label == label and known.place.is_same_as(old place) }
  }

  checked = Label.of(copy label) else fail :bad_label
  if place.name().is_empty() { fail :empty_name(checked) }
  if @places.first_where(known => known.place.is_same_as(place) and known.label != label)
      is some(known) {
    fail :already_named(known.label)
  }

  if @places.any(known => known.place.is_same_as(place)) { return }
  @places.push(NamedPlace { label: checked, place })

  // Two places can have the very same bytes, as the parameters k and x?k do in #z=1&x?k=q7. The
  // first of them gets its marker there, so that mustn't be whichever was named first.
  @places.sort_by(named => named.label[..])
}

// Returns every value at the named places of `bytes`, even one that's already a marker.
internal fn Scrubber.all_sites(self, part: Part, bytes: [u8]) -> List<Site> {
  @places.flat_map(named => named.sites(part, bytes))
}

// Returns the values at the named places of `bytes` that have yet to be replaced.
internal fn Scrubber.exposed(self, part: Part, bytes: [u8]) -> List<Site> {
  @all_sites(part, bytes).filter(site => not site.holds_marker())
}

// Like `scrub_bytes`, and also replaces each exposed value. This is what's saved or quoted.
internal fn Scrubber.scrub_part(self, part: Part, bytes: [u8]) -> List<u8> fails Leak {
  @scrub_at(bytes, @with_own_labels(@exposed(part, bytes), bytes))
}

internal fn Scrubber.scrub_text_part(self, part: Part, text: Str) -> Text fails Leak {
  claim if part is :other and @is_absent_from(text) { succeeds and result == text }

  as_text(@scrub_part(part, text))
}

// Like `scrub_bytes`, and gives every value at a place that place's marker, even one that's
// registered or is another marker. This is what a replay compares, so that all such values match.
internal fn Scrubber.make_alike(self, part: Part, bytes: [u8]) -> List<u8> fails Leak {
  @scrub_at(bytes, @all_sites(part, bytes))
}

// A registered value keeps its own label at a place, whether that's the value as it's written in
// `bytes` or as it decodes.
fn Scrubber.with_own_labels(self, take sites: List<Site>, bytes: [u8]) -> List<Site> {
  claim result.size == (old sites).size

  for edit site in sites {
    if @label_of(bytes[site.start..site.end]) is some(label) {
      site.label = label
    } else if site.text is some(value) and @label_of(value) is some(label) {
      site.label = label
    }
  }

  sites
}

// Returns a scrubber for one fixture, in which the values that were found there are registered too.
internal fn Scrubber.with_values(self, sites: [Site]) -> Scrubber {
  claim result.places == @places
  claim every known in @credentials() { result.looks_for(known.label, known.value) }
  claim every bytes: List<u8> {
    if result.is_clean(bytes) { @is_clean(bytes) }
  }

  claim every site in sites {
    if site.text is some(value) and value.size >= 8 { result.has_value(value) }
  }

  // A registered value keeps its own label. Nothing else is registered but a long value that was
  // found, under a label that it was found under.
  claim every label: List<u8> {
    every value: List<u8> {
      (not @has(label, value) or result.has(label, value))
        and (not result.has(label, value) or @has(label, value) or is_long_at(sites, label, value))
    }
  }

  var extended = Scrubber { places: @places, hidden: Hidden(copy @search()) }

  // A value that was found under several labels takes the first in byte order.
  sorted = sites.sorted_by(site => site.label[..])
  for at, site in sorted {
    invariant every done in sorted[..at] {
      if done.text is some(value) and value.size >= 8 { extended.has_value(value) }
    }

    if site.text is some(value) and value.size >= min_size_to_seek {
      // This fails only if the value has a label already, the caller's own or an earlier one.
      extended.register(site.label, value) catch _ {}
    }
  }

  extended
}
