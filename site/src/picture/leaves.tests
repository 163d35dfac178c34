import ../rules/dealer { CaseId, CaseNumber, deal }
import ../rules/samples { swept_inquiry }
import ../rules/yard { all_patches }
import ./footfalls { Footfall, all_footfalls, bare_footfalls }

// The edge of a box that holds any of the soles, with its ridge of mud.
fn box_round(footfall: Footfall) -> List<Point> {
  along = List.filled_by(58, index => footfall.at.moved(footfall.angle, F64(index) - 22.0))
  along.flat_map(point => [-14.5, 14.5].map(side => point.moved(footfall.angle + tau / 4.0, side)))
}

fn shows_in(footfall: Footfall, patch: Spot) -> Bool {
  middle = middle_of(patch)
  footfall.at.distance_to(middle) < 120.0 and box_round(footfall).any(point => {
    (across, down) = ((point.x - middle.x).abs(), (point.y - middle.y).abs())
    max(across, down) <= clearing_reach and across + down <= clearing_reach + clearing_shoulder
  })
}

test "a clearing shows what the night left in it, in order, whatever else is swept" (
  id: CaseId,
  seed: u32,
) {
  var rng = random.new(seed)
  (night, swept) = (deal(id).night, rng.sample(all_patches(), rng.between(1, 12)))
  (bare, all) = (bare_footfalls(night, swept_inquiry(swept)), all_footfalls(night))
  for patch in swept {
    expect bare.filter(it => shows_in(it, patch)) == all.filter(it => shows_in(it, patch))
  }
}

// So the order of painting can't be seen in a clearing that doesn't give it as a clue.
test "a clearing shows the prints of those who trod there, and nobody else's" (id: CaseId) {
  night = deal(id).night
  footfalls = all_footfalls(night)
  for patch in all_patches() {
    shown = footfalls.filter(it => shows_in(it, patch))
    expect Set.of(shown.map(it => it.crossing))
      == Set.of(night.prints_at(patch).map(it => it.crossing))
  }
}

// A leaf is 14 long from its middle, and the raindrops in a patch's own print lie within 30.
test "no leaf that a sweep leaves hangs over the overlap or the raindrops" (number: CaseNumber) {
  leaves = scatter(number)
  for patch in all_patches() {
    expect leaves.all(leaf => {
      leaf.lies_on(patch) or leaf.at.distance_to(middle_of(patch)) - 14.0 * leaf.size > 30.0
    })
  }
}
