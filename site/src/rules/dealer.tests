import ./deduction { fitting_timelines }

test "the patches of a dealt case's chain allow only the true order" (number: CaseNumber) {
  mystery = deal(number)
  seen = clues_in(mystery.night, mystery.chain.map(link => link.patch))
  expect fitting_timelines(seen) == [mystery.night.order]
}

test "in the first cases, everyone crosses once, and no patch has three prints" {
  night = deal(each(1..=40)).night
  expect Person.all.all(person => night.trails.count(trail => trail.person == person) == 1)
  expect 3 <= night.leavers().size <= 4
  expect all_patches().all(patch => night.prints_at(patch).size <= 2)
}

test "the last two to leave the greenhouse are on the same side of the shower" {
  night = deal(each(1..=40)).night
  times = night.leavers().map(person => night.order.position(:crossing(person))).sorted().reversed()
  expect not (times[1] < night.order.position(:shower) < times[0])
}

test "case 1 is the night that it has always been" {
  mystery = deal(1)
  expect mystery.answer == :heiress
  expect mystery.key_patches().map(patch => patch.label()) == ["D4", "B1", "E1", "F6"]
}
