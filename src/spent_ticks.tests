type EarlyTick = Int where 0 <= it < 12

test "the first free tick is the one that a plain set gives" (searches: List<EarlyTick>) {
  var spent = SpentTicks(), model = Set<Int>()
  for from in searches {
    var expected = Int(from)
    while model.has(expected) { expected += 1 }
    expect spent.first_free(from) == expected
    spent.spend_first_free(from)
    model.add(expected)
  }
}
