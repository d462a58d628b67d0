table Ending | written: Str {
  lf         | "\n"
  cr_lf      | "\r\n"
  cr         | "\r"
}

table Content | written: Str {
  blank       | " "  // With nothing in it, a CR above it and its own LF would be one ending.
  comment     | "# note"
  statement   | "once"
}

test "each row is found with its number, however the rows end" (drawn: List<(Content, Ending)>) {
  var file = "", expected = List<Row>()
  for index, (content, ending) in drawn {
    file.add("{content.written}{ending.written}")
    if content is :statement {
      expected.push(Row { number: index + 1, text: content.written })
    }
  }

  expect rows(file) == expected
}
