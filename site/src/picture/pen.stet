// Small helpers for drawing on a canvas.
import browser
import math { tau }
import random { Rng }
import ./plan { Area, Point }

pub type Pen = CanvasRenderingContext2D

pub const ink = "#1c130d"
pub const chalk = "#f7eedb"
pub const typeface = `"Iowan Old Style", "Palatino Linotype", Palatino, Georgia, serif`

pub fn pen_of(canvas: HTMLCanvasElement) -> Pen {
  canvas.get_context("2d") else panic("this canvas is only ever drawn in 2D")
}

pub fn between(edit rng: Rng, low: F64, high: F64) -> F64 { low + rng.float() * (high - low) }

// Moves the origin to a point, and turns it. The caller has to `restore` the pen.
pub fn enter(pen: Pen, at: Point, angle: F64) {
  pen.save()
  pen.translate(at.x, at.y)
  pen.rotate(angle)
}

// The edges fall on whole pixels, so that what's painted inside joins the rest without a seam.
pub fn clip_to_square(pen: Pen, middle: Point, reach: F64) {
  scale = pen.get_transform()
  (left, top) = (snap(middle.x - reach, scale.a), snap(middle.y - reach, scale.d))
  pen.begin_path()
  pen.rect(left, top, snap(2.0 * reach, scale.a), snap(2.0 * reach, scale.d))
  pen.clip()
}

fn snap(length: F64, scale: F64) -> F64 { (length * scale).round() / scale }

pub fn fill_area(pen: Pen, area: Area, color: Str) {
  pen.fill_style = color
  pen.fill_rect(area.left, area.top, area.width, area.height)
}

pub fn fill_circle(pen: Pen, at: Point, radius: F64, color: Str) {
  pen.fill_style = color
  pen.begin_path()
  pen.arc(at.x, at.y, radius, 0, tau)
  pen.fill()
}

pub fn stroke_circle(pen: Pen, at: Point, radius: F64) {
  pen.begin_path()
  pen.arc(at.x, at.y, radius, 0, tau)
  pen.stroke()
}

pub fn set_line(pen: Pen, color: Str, width: F64) {
  pen.stroke_style = color
  pen.line_width = width
  pen.line_cap = :round
  pen.line_join = :round
}

pub fn draw_line(pen: Pen, from: Point, to: Point) {
  pen.begin_path()
  pen.move_to(from.x, from.y)
  pen.line_to(to.x, to.y)
  pen.stroke()
}

fn write(pen: Pen, text: Str, at: Point, size: Int, color: Str) {
  pen.font = "bold {size}px {typeface}"
  pen.text_align = :center
  pen.text_baseline = :middle
  pen.fill_style = color
  pen.fill_text(text, at.x, at.y + 1.0)
}

// A name on a colored label.
pub fn paint_tag(pen: Pen, text: Str, at: Point, color: Str) {
  width = max(92.0, F64(text.size) * 9.0 + 14.0)
  pen.begin_path()
  pen.round_rect(at.x - width / 2.0, at.y - 12.0, width, 24, 12)
  pen.fill_style = color
  pen.fill()
  set_line(pen, ink, 1.5)
  pen.stroke()
  write(pen, text, at, 16, ink)
}
