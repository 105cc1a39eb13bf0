import ./samples { ada, lesson, school }

// The words in each row of a timetable in which only Ada has lessons.
fn printed_rows(name: Str, periods: [Text]) -> List<List<Text>> {
  timetable = Map.of(periods, period => (Slot { ..ada, period }, lesson(name)))
  text = timetable_text(school([]), timetable)
  text.lines().map(line => line.words().map(word => "{word}"))
}

test "periods are in alphabetical order" {
  expect printed_rows("Art", ["zoo", "Wed", "mon", "été"])[0] == ["été", "mon", "Wed", "zoo"]
}

test "no capital or accent changes the order of two periods" {
  spellings: List<List<Text>> = [["a", "A", "à"], ["e", "É", "e\u{301}"], ["z", "Z", "ž"]]
  (low, high) = each((0, 1), (1, 2))
  earlier = spellings[1][each(0..3)] + spellings[low][each(0..3)]
  later = spellings[1][each(0..3)] + spellings[high][each(0..3)]
  expect printed_rows("Art", [later, earlier])[0] == [earlier, later]
}

test "no lesson looks like a free slot, whichever character is its name" {
  rows = printed_rows("{Char(u8(each(33..127)))}", ["mon"])
  expect rows[2] == ["Ben", "."] and rows[1][1] != "."
}
