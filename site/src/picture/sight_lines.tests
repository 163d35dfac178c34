import ../rules/dealer { deal, ordinary }
import ../rules/samples { at }

test "at a turn, one line goes the new way and one goes back the old" {
  // In case 1, Hay comes south to B2, and leaves it to the southeast.
  lines = sight_lines(deal(ordinary(1)).night.prints_at(at("B2")))
  expect lines.map(line => (line.person, line.angle.to_degrees().round()))
    == [(:groom, 135.0), (:groom, 0.0)]
}
