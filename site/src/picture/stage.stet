// Puts the picture together. The parts that are slow to paint are kept on canvases of their own.
import browser
import ../rules/night { Night }
import ../rules/yard { Spot }
import ./broom { Stroke }
import ./buildings { paint_buildings }
import ./footfalls { Footfall, all_footfalls }
import ./ground { paint_ground }
import ./leaves { Leaf, paint_cover, scatter }
import ./pen { Pen, pen_of }
import ./plan
import ./prints { paint_footfall }
import ./sight_lines { SightLine, paint_sight_lines }

// One case, painted at one size.
pub type Stage {
  pub readonly pixels_wide: Int,
  pen: Pen,
  backdrop: Pen,
  cover: Pen,
  footfalls: List<Footfall>,
  leaves: List<Leaf>,
  swept: List<Spot>,
  lines: List<SightLine> = [],
  strokes: List<Stroke> = [],
  needs_paint: Bool = true,
}

pub fn Stage.new(
  canvas: HTMLCanvasElement,
  pixels_wide: Int,
  night: Night,
  seed: Int,
  swept: [Spot],
) -> Stage {
  stage = Stage {
    pixels_wide,
    pen: sized_pen(canvas, pixels_wide),
    backdrop: sized_pen(document.create_element("canvas"), pixels_wide),
    cover: sized_pen(document.create_element("canvas"), pixels_wide),
    footfalls: all_footfalls(night),
    leaves: scatter(seed),
    swept,
  }

  paint_ground(stage.backdrop)
  paint_buildings(stage.backdrop, night)
  paint_cover(stage.cover, stage.leaves, swept)
  stage
}

// Wipes a canvas, and gives a pen that draws on it in the plan's units.
fn sized_pen(canvas: HTMLCanvasElement, pixels_wide: Int) -> Pen {
  canvas.width = pixels_wide
  canvas.height = (F64(pixels_wide) * plan.height / plan.width).ceil()
  pen = pen_of(canvas)
  pen.scale(F64(canvas.width) / plan.width, F64(canvas.height) / plan.height)
  pen
}

pub fn Stage.show_swept(edit self, swept: [Spot], with_broom: Bool) {
  if swept == @swept { return }
  for patch in swept {
    if with_broom and not @swept.has(patch) {
      @strokes.push(Stroke { patch, leaves: @leaves.filter(leaf => leaf.lies_on(patch)) })
    }
  }

  @swept = swept
  @cover.clear_rect(0, 0, plan.width, plan.height)
  paint_cover(@cover, @leaves, swept)
  @needs_paint = true
}

pub fn Stage.show_lines(edit self, lines: [SightLine]) {
  if lines == @lines { return }
  @lines = lines
  @needs_paint = true
}

// Call this on every frame. It paints nothing while nothing changes.
pub fn Stage.advance(edit self, seconds: F64) {
  if not @needs_paint and @strokes.is_empty() { return }
  for edit stroke in @strokes { stroke.age += seconds }
  @strokes.retain(stroke => not stroke.is_over())
  @needs_paint = false
  @paint()
}

fn Stage.paint(self) {
  @paint_layer(@backdrop)
  for footfall in @footfalls {
    if footfall.shows(@swept) { paint_footfall(@pen, footfall) }
  }

  @paint_layer(@cover)
  paint_sight_lines(@pen, @lines, @swept)
  for stroke in @strokes { stroke.paint(@pen) }
}

fn Stage.paint_layer(self, layer: Pen) {
  @pen.draw_image(layer.canvas, 0, 0, plan.width, plan.height)
}
