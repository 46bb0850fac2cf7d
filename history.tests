fn history_of(rows: [(Char, Int, Int)]) -> History<Char> {
  var history = History<Char>.new()
  for (partner, first, last) in rows { expect history.add(partner, Span { first, last }, rest: 0) }

  history
}

fn rows_of(stints: [Stint<Char>]) -> List<(Char, Int, Int)> {
  stints.map(stint => (stint.partner, stint.span.first, stint.span.last))
}

test "stints are kept in order of time" {
  history = history_of([('c', 20, 29), ('a', 0, 9), ('b', 10, 19)])
  expect rows_of(history.stints) == [('a', 0, 9), ('b', 10, 19), ('c', 20, 29)]
}

test "a stint joins those of the same partner that it touches" {
  expect rows_of(history_of([('a', 0, 4), ('a', 5, 9)]).stints) == [('a', 0, 9)]
  expect rows_of(history_of([('a', 5, 9), ('a', 0, 4)]).stints) == [('a', 0, 9)]
  expect rows_of(history_of([('a', 0, 3), ('a', 5, 9), ('a', 4, 4)]).stints) == [('a', 0, 9)]
}

test "a gap of one tick keeps two stints apart" {
  expect history_of([('a', 0, 3), ('a', 5, 9)]).stints.size == 2
}

test "a search includes both ends of its span" {
  history = history_of([('a', 0, 4), ('b', 8, 9), ('c', 10, 19)])
  expect rows_of(history.during(Span { first: 4, last: 8 })) == [('a', 0, 4), ('b', 8, 9)]
  expect history.during(Span { first: 5, last: 7 }).is_empty()
}

test "a span that overlaps a stint or cuts into another partner's rest isn't added" {
  var history = history_of([('a', 10, 19)])
  (partner, first, last) = each(('a', 19, 25), ('b', 12, 13), ('b', 22, 25), ('b', 0, 7))
  expect not history.add(partner, Span { first, last }, rest: 3)
  expect rows_of(history.stints) == [('a', 10, 19)]
}

test "only the end of the partner's own stint is removed" {
  var history = history_of([('a', 10, 19)])
  (partner, first, last) = each(('b', 15, 19), ('a', 15, 18), ('a', 9, 19), ('a', 20, 25))
  expect not history.remove_tail(partner, Span { first, last })
  expect rows_of(history.stints) == [('a', 10, 19)]
}
