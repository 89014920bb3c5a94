// parts/territory_picker.tests enters every name and code, through the field's own options.

fn labels(search: Str, chosen: [Territory]) -> List<Text> {
  matching(search, chosen).map(it => it.label())
}

test "a whole name comes first, then the start of one, and then a later word" {
  expect labels("guinea", [])
    == ["Guinea", "Guinea-Bissau", "Equatorial Guinea", "Papua New Guinea"]
  expect labels("Japan", [:japan]) == ["Japan (already included)", "Except Japan"]
}

test "an exception that isn't on offer finds nothing, though it begins another's name" {
  expect labels("Except EU", [:russia]).is_empty()
  expect labels("Except Eur", [:russia]) == ["Except Europe"]
  expect labels("Except EU", [:france]) == ["Except European Union", "Except Europe"]
}
