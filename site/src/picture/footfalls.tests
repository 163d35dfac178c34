import random
import ../rules/cast { once }
import ../rules/dealer { CaseId, Series, deal, ordinary }
import ../rules/samples { at, sample_night, swept_inquiry, trail_from }
import ../rules/yard { Heading, all_patches }

test "feet fall left and right in turn, except where they meet another trail" {
  cook = footfalls_of(sample_night(), once(:cook))
  expect cook[..6].map(it => (it.at.x.round(), it.at.y.round())) == [
    (273.0, 110.0), (255.0, 160.0), (273.0, 210.0), (255.0, 260.0), (264.0, 310.0), (255.0, 360.0),
  ]
}

test "at each crossing, the later print is painted right over the earlier" (id: CaseId) {
  night = deal(id).night
  footfalls = all_footfalls(night)
  for patch in all_patches().filter(it => night.prints_at(it).size == 2) {
    heap = footfalls.filter(it => it.at == middle_of(patch))
    expect heap.size == 2
    expect night.order.is_before(:crossing(heap[0].crossing), :crossing(heap[1].crossing))
  }
}

test "in the open, just the prints from before the shower have raindrops" (id: CaseId) {
  night = deal(id).night
  for footfall in all_footfalls(night).filter(it => it.from.is_patch() or it.to.is_patch()) {
    expect footfall.has_raindrops == night.order.is_before(:crossing(footfall.crossing), :shower)
  }
}

// A shoe is about as wide as three circles of radius 10, from its heel to its toe.
fn do_touch(a: Footfall, b: Footfall) -> Bool {
  reaches = [-8.0, 5.0, 19.0]
  reaches.any(along_a => reaches.any(along_b => {
    a.at.moved(a.angle, along_a).distance_to(b.at.moved(b.angle, along_b)) < 20.0
  }))
}

fn check_touching_prints(id: CaseId) {
  night = deal(id).night
  footfalls = all_footfalls(night)
  for index, upper in footfalls {
    for lower in footfalls[..index] {
      if lower.crossing != upper.crossing and do_touch(lower, upper) {
        expect night.order.is_before(:crossing(lower.crossing), :crossing(upper.crossing))
      }
    }
  }
}

test "wherever two people's prints touch, the later is painted last" (id: CaseId) {
  check_touching_prints(id)
}

test "that holds in case 256, where two prints touch beside a crossing" {
  check_touching_prints(ordinary(256))
}

fn cooks_footfalls(turns: [Int]) -> List<Footfall> {
  footfalls_of(
    Night { ..sample_night(), trails: [trail_from(:cook, 1, -1, :south, turns: turns)] },
    once(:cook),
  )
}

test "the foot that lands on the last doorstep doesn't tell where the trail bent" {
  // Both go from the same door to the same door, by four slanting strides and by three.
  (early, late) = (cooks_footfalls([-1, 0, 0, 0, -1]), cooks_footfalls([0, -1, 0, 0, -1]))
  expect early.last() == late.last()
}

test "on a straight stretch, feet fall left and right in turn whichever way it goes" {
  heading = each(Heading.all)
  trail = trail_from(:cook, 3, 3, heading)
  start = middle_of(trail.first_step().spot)
  sways = footfalls_of(Night { ..sample_night(), trails: [trail] }, once(:cook)).map(it => {
    ((it.at.x - start.x) * it.angle.cos() + (it.at.y - start.y) * it.angle.sin()).round()
  })

  for index in 1..sways.size { expect sways[index] * sways[index - 1] == -81.0 }
}

fn is_pitted_at_the_edge(swept: [Spot]) -> Bool? {
  footfalls = bare_footfalls(sample_night(), swept_inquiry(swept))
  footfalls.first_where(it => it.from.row == -1 and it.to == at("F1"))?.has_raindrops
}

test "a print at the field's edge has no raindrops until its own patch is swept" {
  expect is_pitted_at_the_edge([]) == false
  expect is_pitted_at_the_edge([at("E1"), at("F2"), at("G1")]) == false
  expect is_pitted_at_the_edge([at("F1")]) == true
}

test "a swept patch has the night's own footfalls, whatever else is swept" (id: CaseId, seed: u32) {
  var rng = random.new(seed)
  (night, swept) = (deal(id).night, rng.sample(all_patches(), rng.between(1, 12)))
  (bare, all) = (bare_footfalls(night, swept_inquiry(swept)), all_footfalls(night))
  for patch in swept {
    expected = all.filter(it => it.from == patch or it.to == patch)
    expect expected.all(it => bare.has(it))
    expect bare.count(it => it.from == patch or it.to == patch) == expected.size
  }
}

test "at a bend, each step lies on the one before it, whichever neighbor is swept" {
  // The cook goes north, and bears left in C4 for B3.
  trail = trail_from(:cook, 2, 6, :north, turns: [0, 0, -1])
  night = Night { ..sample_night(), trails: [trail] }
  swept = [at("C4"), at(each("B3", "C5"))]
  near = bare_footfalls(night, swept_inquiry(swept))
    .filter(it => { it.from == at("C4") or it.to == at("C4") })

  expect near.map(it => "{it.from.label()} {it.to.label()}") == ["C5 C4", "C4 C4", "C4 B3", "C4 B3"]
}

// With its ridge of mud, a print is about these circles: each so far ahead of the arch, and so
// wide.
fn covers(footfall: Footfall, point: Point) -> Bool {
  [(-8.0, 12.5), (2.0, 11.0), (12.0, 14.5), (20.0, 13.0)].any(((ahead, radius)) => {
    footfall.at.moved(footfall.angle, ahead).distance_to(point) < radius
  })
}

fn points_under_both(a: Footfall, b: Footfall) -> List<Point> {
  if a.at.distance_to(b.at) > 66.0 { return [] }
  grid = List.filled_by(34 * 34, index => Point {
    x: a.at.x + F64(index % 34 * 2 - 33),
    y: a.at.y + F64(index / 34 * 2 - 33),
  })

  grid.filter(point => covers(a, point) and covers(b, point))
}

// So the order of painting can't be seen without sweeping a patch that gives it as a clue.
test "two people's prints overlap only inside a patch where both trod" {
  night = deal(CaseId { series: each(Series.all), number: each(1..=40) }).night
  footfalls = all_footfalls(night)
  for index, upper in footfalls {
    for lower in footfalls[..index].filter(it => it.crossing != upper.crossing) {
      for point in points_under_both(lower, upper) {
        patch = Spot {
          column: ((point.x - plan.field.left) / plan.patch_size).floor().to_int_clamped(),
          row: ((point.y - plan.field.top) / plan.patch_size).floor().to_int_clamped(),
        }

        expect patch.is_patch()
        expect night.has_trodden(lower.crossing, patch) and night.has_trodden(upper.crossing, patch)
      }
    }
  }
}
