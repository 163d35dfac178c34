// Puts the picture together. The parts that are slow to paint are kept on canvases of their own.
import browser
import ../rules/mystery { Mystery }
import ../rules/night { Night }
import ../rules/trail { Route }
import ../rules/yard { Spot, all_patches }
import ./after_dark { paint_after_dark }
import ./broom { Stroke, flown }
import ./buildings { paint_buildings }
import ./canvases { Pens }
import ./footfalls { Footfall, all_footfalls }
import ./ground { paint_ground }
import ./leaves { Leaf, paint_cover, paint_leaves, scatter }
import ./pen { Pen, chalk, clip_to_square, set_line, stroke_circle }
import ./plan
import ./prints { paint_footfall }
import ./replay { Replay }
import ./sight_lines { SightLine, paint_sight_lines }

// Only a closed case's scenes hold the night.
pub type Scene = searching(List<SightLine>) | replaying(Night, Replay) | revealed(Mystery)

// One case, painted at one size.
pub type Stage {
  pen: Pen,
  backdrop: Pen,
  cover: Pen,
  leaves: List<Leaf>,
  swept: List<Spot>,
  bare_footfalls: List<Footfall>,
  scene: Scene = :searching([]),
  strokes: List<Stroke> = [],
  needs_paint: Bool = true,
}

pub fn Stage.new(
  pens: Pens,
  routes: [Route],
  seed: Int,
  swept: [Spot],
  bare_footfalls: [Footfall],
) -> Stage {
  stage = Stage {
    pen: pens.shown,
    backdrop: pens.backdrop,
    cover: pens.cover,
    leaves: scatter(seed),
    swept,
    bare_footfalls,
  }

  paint_ground(stage.backdrop)
  paint_buildings(stage.backdrop, routes)
  paint_cover(stage.cover, stage.leaves, swept)
  stage
}

pub fn Stage.show_swept(edit self, swept: [Spot], bare_footfalls: [Footfall], with_broom: Bool) {
  if swept == @swept { return }
  changed = all_patches().filter(patch => swept.has(patch) != @swept.has(patch))
  @swept = swept
  @bare_footfalls = bare_footfalls
  @needs_paint = true
  for patch in changed {
    @repaint_cover_near(patch)
    if with_broom and swept.has(patch) {
      @strokes.push(Stroke { patch, leaves: @leaves.filter(leaf => leaf.lies_on(patch)) })
    }
  }
}

// Painting every leaf again would make the broom stutter. Leaves that are painted through a clip
// get slightly different edges, so these are painted whole and then copied. That's done on the
// shown canvas, which is painted over before the frame ends.
fn Stage.repaint_cover_near(self, patch: Spot) {
  middle = plan.middle_of(patch)
  near = @leaves.filter(leaf => leaf.at.distance_to(middle) < 1.5 * plan.patch_size)
  @pen.clear_rect(0, 0, plan.width, plan.height)
  paint_cover(@pen, near, @swept)
  @cover.save()
  clip_to_square(@cover, middle, 0.85 * plan.patch_size)
  @cover.clear_rect(0, 0, plan.width, plan.height)
  @cover.draw_image(@pen.canvas, 0, 0, plan.width, plan.height)
  @cover.restore()
}

pub fn Stage.show_scene(edit self, take scene: Scene) {
  if scene == @scene { return }
  @scene = scene
  @needs_paint = true
}

// Call this on every frame. It paints nothing while nothing changes.
pub fn Stage.advance(edit self, seconds: F64) {
  if not @needs_paint and @strokes.is_empty() { return }
  for edit stroke in @strokes { stroke.age += seconds }
  @strokes.retain(stroke => not stroke.is_over())
  @needs_paint = false
  @paint()
}

fn Stage.paint(self) {
  @paint_layer(@backdrop)
  match @scene {
    :searching(lines) => {
      @paint_swept_yard()
      paint_sight_lines(@pen, lines, @swept)
      for stroke in @strokes { stroke.paint(@pen) }
    }
    :replaying(_, replay) if replay.gale() < 1.0 => @paint_gale(replay.gale())
    :replaying(night, replay) => {
      for footfall in replay.footfalls(night) { paint_footfall(@pen, footfall) }
      paint_after_dark(@pen, night, replay)
    }
    :revealed(mystery) => {
      @mark_swept_patches()
      for footfall in all_footfalls(mystery.night) { paint_footfall(@pen, footfall) }
      @ring_key_patches(mystery)
    }
  }
}

fn Stage.paint_swept_yard(self) {
  for footfall in @bare_footfalls { paint_footfall(@pen, footfall) }
  @paint_layer(@cover)
}

// Only the top leaves fly, since there are too many to paint on every frame. The rest fade.
fn Stage.paint_gale(self, progress: F64) {
  @pen.global_alpha = max(0.0, 1.0 - 2.0 * progress)
  @paint_swept_yard()
  @pen.global_alpha = 1
  paint_leaves(@pen, @leaves[@leaves.size * 4 / 5..].map(leaf => flown(leaf, progress, 420.0)))
}

// These are pale squares, and lie under the prints.
fn Stage.mark_swept_patches(self) {
  set_line(@pen, "#e9a13b", 3.0)
  @pen.fill_style = "rgb(255 226 160 / 0.16)"
  for patch in @swept {
    middle = plan.middle_of(patch)
    @pen.begin_path()
    @pen.round_rect(middle.x - 47.0, middle.y - 47.0, 94, 94, 8)
    @pen.fill()
    @pen.stroke()
  }
}

fn Stage.ring_key_patches(self, mystery: Mystery) {
  set_line(@pen, chalk, 3.0)
  for patch in mystery.key_patches() {
    @pen.save()
    if not @swept.has(patch) { @pen.set_line_dash([4, 9]) }
    stroke_circle(@pen, plan.middle_of(patch), 42.0)
    @pen.restore()
  }
}

fn Stage.paint_layer(self, layer: Pen) {
  @pen.draw_image(layer.canvas, 0, 0, plan.width, plan.height)
}
