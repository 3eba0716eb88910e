test "a best fee is kept apart from the best rosettes, and has to be beaten" {
  var book = json.decode<Logbook>(`{"rosettes":{"puddle":2}}`)
  expect (book.rosettes_at(:puddle), book.fee_at(:puddle)) == (2, 0)
  expect not book.add_flight(:puddle, 0, 0)
  expect book.add_flight(:puddle, 1, 300)
  expect not book.add_flight(:puddle, 1, 300)
  expect (book.rosettes_at(:puddle), book.fee_at(:puddle)) == (2, 300)
  expect not book.add_flight(:puddle, 3, 299)
  expect (book.rosettes_at(:puddle), book.fee_at(:puddle), book.fee_at(:bramble)) == (3, 300, 0)
}

test "a best tour has to be beaten too, and by more than 0" {
  var book = Logbook {}
  expect not book.add_tour(0)
  expect book.add_tour(1399)
  expect book.add_tour(1400)
  expect not book.add_tour(1400)
  expect not book.add_tour(717)
  expect book == Logbook { tour: 1400 }
}
