// The canvas that shows the courtyard.
import browser
import ./picture/buildings { paint_buildings }
import ./picture/footfalls { all_footfalls }
import ./picture/ground { paint_ground }
import ./picture/pen { pen_of }
import ./picture/prints { paint_footfall }
import ./rules/dealer { deal }

fn paint(canvas: HTMLCanvasElement) {
  (pen, night) = (pen_of(canvas), deal(1).night)
  paint_ground(pen)
  paint_buildings(pen, night)
  for footfall in all_footfalls(night) { paint_footfall(pen, footfall) }
}

pub view Courtyard() {
  <canvas
    id="yard"
    width="1028"
    height="874"
    role="img"
    aria-label="The courtyard"
    on.mount={paint(element)}
  ></canvas>
}
