import ./dealer { Series }

fn Casebook.close(edit self, id: CaseId) {
  var inquiry = @inquiry_into(id)
  inquiry.accuse(:cook)
  @inquiries[id] = inquiry
}

test "the next case skips those that are closed, wraps round, and stays in its series" {
  (series, other) = each((Series.ordinary, Series.hard), (Series.hard, Series.ordinary))
  var book = Casebook {}
  book.close(CaseId { series, number: 2 })
  book.close(CaseId { series: other, number: 3 })
  third = CaseId { series, number: 3 }
  book.inquiries[third] = book.inquiry_into(third)
  expect book.next_after(CaseId { series, number: 1 }) == third
  expect book.next_after(CaseId { series, number: last_case }) == CaseId { series, number: 1 }
}

test "the hard case to try is the lowest that isn't closed" {
  var book = Casebook {}
  book.close(ordinary(1))
  book.close(hard(2))
  expect book.first_open_hard_case() == hard(1)
  book.close(hard(1))
  expect book.first_open_hard_case() == hard(3)
}
