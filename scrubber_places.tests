test "a place can be named again under its label, and under no other" {
  var scrubber = Scrubber.new()
  scrubber.name_place("a", :header("authorization"))
  expect scrubber.name_place("a", :header("Authorization")) succeeds
  expect scrubber.name_place("c", :header("Authorization")) fails :already_named("a")

  // Only a header's name has no case, and each kind has its own names.
  scrubber.name_place("a", :cookie("sid"))
  expect scrubber.name_place("c", :cookie("sid")) fails :already_named("a")
  expect scrubber.name_place("c", :cookie("SID")) succeeds
  expect scrubber.name_place("c", :header("sid")) succeeds
}

test "a place needs a label and a name" {
  var scrubber = Scrubber.new()
  expect scrubber.name_place(each("", "a b", "é"), :cookie("sid")) fails :bad_label
  expect scrubber.name_place(
    "a",
    each(Place.header(""), :cookie(""), :parameter(""), :json_field("")),
  ) fails :empty_name("a")
  expect scrubber.name_place("b", :cookie("sid")) succeeds
}

test "a refused place is worded with the label alone" {
  expect "{PlaceError.bad_label}"
    == "a label has to be one or more ASCII letters, digits, _, - or ."
  expect "{PlaceError.empty_name("key")}" == "a place of key has an empty name"
  expect "{PlaceError.already_named("key")}" == "that place is already named as key"
}
