fn history_of(rows: [(Char, Int, Int)]) -> History<Char> {
  var history = History<Char>.new()
  for (partner, first, last) in rows {
    // The map's calls of `add` are proved to pass a vacant span, but a test's aren't.
    if not history.during(Span { first, last }).is_empty() { panic("the rows overlap") }
    history.add(partner, Span { first, last })
  }

  history
}

fn rows_of(stints: [Stint<Char>]) -> List<(Char, Int, Int)> {
  stints.map(stint => (stint.partner, stint.span.first, stint.span.last))
}

test "stints are kept in order of time" {
  history = history_of([('c', 20, 29), ('a', 0, 9), ('b', 10, 19)])
  expect rows_of(history.stints) == [('a', 0, 9), ('b', 10, 19), ('c', 20, 29)]
}

test "a stint joins those of the same partner that it touches" {
  expect rows_of(history_of([('a', 0, 4), ('a', 5, 9)]).stints) == [('a', 0, 9)]
  expect rows_of(history_of([('a', 5, 9), ('a', 0, 4)]).stints) == [('a', 0, 9)]
  expect rows_of(history_of([('a', 0, 3), ('a', 5, 9), ('a', 4, 4)]).stints) == [('a', 0, 9)]
}

test "a gap of one tick keeps two stints apart" {
  expect history_of([('a', 0, 3), ('a', 5, 9)]).stints.size == 2
}

test "a search includes both ends of its span" {
  history = history_of([('a', 0, 4), ('b', 8, 9), ('c', 10, 19)])
  expect rows_of(history.during(Span { first: 4, last: 8 })) == [('a', 0, 4), ('b', 8, 9)]
  expect history.during(Span { first: 5, last: 7 }).is_empty()
}
