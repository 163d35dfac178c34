import ./night { sample_night }

// The sample night's trails, in an order that they can prove: the groom, the heiress and the
// painter before the shower, and then the cook, the gardener and the colonel.
pub fn sample_mystery() -> Mystery {
  order = Timeline.from_events([
    :crossing(:groom), :crossing(:heiress), :crossing(:painter), :shower, :crossing(:cook),
    :crossing(:gardener), :crossing(:colonel),
  ]) else panic("that has every event")

  certify(Night { ..sample_night(), order }) else panic("each trail crosses the next")
}

test "a fair night has its answer, and a chain that needs only four patches" {
  mystery = sample_mystery()
  expect mystery.answer == :colonel
  expect mystery.chain.map(link => link.patch.label()) == ["F5", "H5", "H5", "B2", "B2", "D2"]
}

test "a night is refused if two who crossed one after the other left nothing to say so" {
  // The colonel and the painter both came after the shower, and their trails never meet.
  expect certify(sample_night()) is none
}
