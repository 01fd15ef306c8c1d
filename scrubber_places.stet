// Holds the named places, where a service puts credentials that can't be registered beforehand.

part of scrubber

pub type PlaceError = bad_label | empty_name(Label) | already_named(Label)

pub PlaceError is Shown {
  fn text(self) -> Text {
    match self {
      :bad_label => "{RegisterError.bad_label}"
      :empty_name(label) => "a place of {label} has an empty name"
      :already_named(label) => "that place is already named as {label}"
    }
  }
}

// Names a place whose values are credentials. A label can have several places, but a place has only
// one label, or its marker would depend on the order of these calls.
pub fn Scrubber.name_place(edit self, label: Str, take place: Place) fails PlaceError uses nothing {
  checked = Label.of(copy label) else fail :bad_label
  if place.name().is_empty() { fail :empty_name(checked) }
  if @places.first_where(known => known.place.is_same_as(place)) is some(known) {
    if known.label != label { fail :already_named(known.label) }
    return
  }

  @places.push(NamedPlace { label: checked, place })
  @places.sort_by(named => named.label[..])
}
