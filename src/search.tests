// The answer of a player whose world has just these objects.
fn parts_of(ids: [u32], span: Span) -> Parts {
  size = span.size / 16
  List.filled_by(16, i => "{ids.count(id => 0 <= Int(id) - span.first - i * size < size)}")
}

// Searches a world that has `ids` against an empty one. Also returns the number of rounds.
fn search_for(ids: [u32]) -> (Finding, Int) {
  var search = Search.new(0, 1), rounds = 0
  loop {
    rounds += 1
    _ = search.answer(0, parts_of(ids, search.span))
    finding = search.answer(1, parts_of([], search.span)) else panic("both have answered")
    if finding is not :narrowed(_) { return (finding, rounds) }
  }
}

expect search_for([]) == (:no_difference, 1)
expect search_for([0]) == (:object(0), 8)
expect search_for([0xffff_ffff]) == (:object(0xffff_ffff), 8)

test "the lowest differing object is found in eight rounds" (ids: List<u32>) {
  if ids.min() is some(lowest) { expect search_for(ids) == (:object(Int(lowest)), 8) }
}
