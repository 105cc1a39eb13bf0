import ./samples { ada, lesson, school }

// The words in each row of a timetable in which only Ada has lessons.
fn printed_rows(name: Str, periods: [Text]) -> List<List<Text>> {
  timetable = Map.of(periods, period => (Slot { ..ada, period }, lesson(name)))
  text = timetable_text(school([]), timetable)
  text.lines().map(line => line.words().map(word => "{word}"))
}

test "periods are in alphabetical order" {
  expect printed_rows("Art", ["zoo", "Wed", "mon", "été"])[0] == ["été", "mon", "Wed", "zoo"]
}
