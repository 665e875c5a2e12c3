test "columns are found by name, in any order and case" {
  columns = parse(" END ,Actor,text, Start") else panic("a valid format")
  expect (columns.end, columns.text, columns.start) == (0, 2, 3)
  expect columns.actor == 1
  expect columns.style is none
}

test "a format has to name the times and the text, once each" {
  expect parse(each("", "Start, End", "Start, Text", "End, Text", "Start, End, Text, Text")) is none
}

test "any text comes back whole, wherever its column is" (text: Text) {
  position = each(0..3)
  var names: List<Text> = ["Start", "End"], fields: List<Text> = ["1", "2"]
  names.insert(position, "Text")
  fields.insert(position, "{text}, and,,{text}")
  columns = parse(names.join(",")) else panic("a valid format")
  expect columns.split(fields.join(",")) == fields
}

test "a line with too few fields doesn't split" {
  columns = parse("Start, End, Text") else panic("a valid format")
  expect columns.split("1,2") is none
}
