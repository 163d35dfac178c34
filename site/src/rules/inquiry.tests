import ./samples { at, sample_night }
import ./yard { all_patches }

test "twelve patches can be swept, and not a thirteenth" {
  var inquiry = Inquiry()
  for patch in all_patches()[..12] { expect inquiry.sweep(patch) }
  expect inquiry.sweeps_left() == 0
  expect not inquiry.sweep(at("H6"))
}

test "sweeping a bare patch or the covered walk costs nothing" {
  var inquiry = Inquiry()
  expect inquiry.sweep(at("B2"))
  expect not inquiry.sweep(at("B2"))
  expect not inquiry.sweep(Spot { column: 1, row: -1 })
  expect inquiry.sweeps_left() == 11
}

test "only the covered walk shows at first" {
  expect Inquiry().look_at(sample_night(), at("B1")) is none
  expect Inquiry().look_at(sample_night(), Spot { column: 1, row: -1 })?.size == 1
}

test "nothing changes once a name is given" {
  var inquiry = Inquiry()
  inquiry.accuse(:cook)
  inquiry.accuse(:groom)
  inquiry.arrange(sample_night().order)
  expect not inquiry.sweep(at("A1"))
  expect inquiry == Inquiry { swept: [], timeline: Timeline(), accused: :cook }
}

test "a saved inquiry that swept outside the courtyard isn't read" {
  var inquiry = Inquiry()
  expect inquiry.sweep(at("H1"))
  saved = json.encode(inquiry)
  expect json.try_decode<Inquiry>(saved) == inquiry
  expect json.try_decode<Inquiry>(saved.replace("7", "8")) is none
}
