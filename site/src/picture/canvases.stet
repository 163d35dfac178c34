// The courtyard's canvases, and when they have to be painted afresh.
//
// While its graphics restart, a browser can't draw on a canvas. It then gives the canvas back
// wiped, with its pen reset, and sends it `contextrestored`.
import browser
import ./pen { Pen, pen_of }
import ./plan

// The canvas that's on the page, and the two hidden ones that it's painted from.
pub type Canvases {
  shown: HTMLCanvasElement,
  backdrop: HTMLCanvasElement,
  cover: HTMLCanvasElement,
}

pub data Pens { shown: Pen, backdrop: Pen, cover: Pen }

// Whether the browser has wiped any of them since `fresh_pens`.
var is_wiped = false

pub fn Canvases.new(shown: HTMLCanvasElement) -> Canvases {
  canvases = Canvases {
    shown,
    backdrop: document.create_element("canvas"),
    cover: document.create_element("canvas"),
  }

  for canvas in canvases.all() { canvas.on_contextrestored(_ => @is_wiped = true) }
  canvases
}

fn Canvases.all(self) -> List<HTMLCanvasElement> { [@shown, @backdrop, @cover] }

// Waits for a frame in which all three can be drawn on, and gives its time. With only some of them,
// the prints could be painted without their leaves.
pub fn next_usable_frame(canvases: Canvases) -> F64 {
  loop {
    now = await Window.next_frame()
    if not canvases.all().any(is_lost) { return now }
  }
}

// Some browsers can't be asked this, and then the canvas counts as usable.
fn is_lost(canvas: HTMLCanvasElement) -> Bool {
  pen_of(canvas).is_context_lost() catch _ { false }
}

// Whether what's been painted is gone, or is the wrong size for the page.
pub fn are_stale(canvases: Canvases) -> Bool {
  @is_wiped or sharp_width(canvases.shown) != canvases.shown.width
}

// Blanks the canvases, and sizes them for the page.
pub fn fresh_pens(canvases: Canvases) -> Pens {
  @is_wiped = false
  pixels_wide = sharp_width(canvases.shown)
  Pens {
    shown: sized_pen(canvases.shown, pixels_wide),
    backdrop: sized_pen(canvases.backdrop, pixels_wide),
    cover: sized_pen(canvases.cover, pixels_wide),
  }
}

fn sharp_width(canvas: HTMLCanvasElement) -> Int {
  (F64(canvas.client_width) * window.device_pixel_ratio).to_int_clamped(200, 2400)
}

// Wipes a canvas, and gives a pen that draws on it in the plan's units.
fn sized_pen(canvas: HTMLCanvasElement, pixels_wide: Int) -> Pen {
  canvas.width = pixels_wide
  canvas.height = (F64(pixels_wide) * plan.height / plan.width).ceil()
  pen = pen_of(canvas)
  pen.scale(F64(canvas.width) / plan.width, F64(canvas.height) / plan.height)
  pen
}
