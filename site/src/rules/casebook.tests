test "the next case skips those that are closed, and wraps round" {
  var book = Casebook {}
  book.inquiries.get_or_insert(2, Inquiry()).accuse(:cook)
  book.inquiries[3] = Inquiry()
  expect book.next_after(1) == 3
  expect book.next_after(last_case) == 1
}
