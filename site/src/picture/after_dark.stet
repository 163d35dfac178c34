// What the replay adds to the picture: the dark, whoever is crossing with a lantern, and the rain.
import browser
import math { tau }
import random
import ../rules/cast { Crossing }
import ../rules/night { Night }
import ../wording
import ./footfalls { footfalls_of }
import ./pen { Pen, draw_line, enter, fill_circle, ink, paint_tag, set_line, stroke_circle }
import ./plan { Point, field }
import ./replay { Replay }
import ./soles { color_of }

const lantern_reach = 210.0

pub fn paint_after_dark(pen: Pen, night: Night, replay: Replay) {
  position = replay.current() else return paint_dark(pen, replay.darkness())
  match night.order.events[position] {
    :crossing(crossing) => paint_crossing(pen, night, crossing, replay.progress(position))
    :shower => {
      paint_dark(pen, 1.0)
      paint_rain(pen, replay.progress(position))
    }
  }
}

fn night_color(darkness: F64) -> Text { "rgb(8 14 42 / {0.6 * darkness})" }

fn paint_dark(pen: Pen, darkness: F64) {
  pen.fill_style = night_color(darkness)
  pen.fill_rect(0, 0, plan.width, plan.height)
}

// This is 1 for most of an event, and fades in and out at its ends.
fn presence(progress: F64) -> F64 { min(1.0, 12.0 * min(progress, 1.0 - progress)) }

fn paint_crossing(pen: Pen, night: Night, crossing: Crossing, progress: F64) {
  feet = footfalls_of(night, crossing).map(footfall => footfall.at)
  paces = progress * F64(feet.size)
  at = body_at(feet, paces)
  angle = body_at(feet, paces - 1.5).angle_to(body_at(feet, paces + 1.5))
  paint_lantern_light(pen, at, presence(progress))
  pen.global_alpha = presence(progress)
  paint_figure(pen, at, angle + 0.16 * (paces * tau / 2.0).sin(), color_of(crossing.person))
  paint_tag(pen, wording.name_of(crossing), at.moved(0.0, 52.0), color_of(crossing.person))
  pen.global_alpha = 1
}

// The body keeps between the left and right feet.
fn body_at(feet: [Point], paces: F64) -> Point {
  foot_at(feet, paces - 1.0).toward(foot_at(feet, paces), 0.5)
}

fn foot_at(feet: [Point], paces: F64) -> Point {
  index = paces.floor().to_int_clamped(0, feet.size - 2)
  feet[index].toward(feet[index + 1], (paces - F64(index)).clamp(0.0, 1.0))
}

fn paint_lantern_light(pen: Pen, at: Point, strength: F64) {
  light = pen.create_radial_gradient(at.x, at.y, 0, at.x, at.y, 1.0 + lantern_reach * strength)
  light.add_color_stop(0, "rgb(255 205 120 / 0.3)")
  light.add_color_stop(0.4, "rgb(130 90 50 / 0.2)")
  light.add_color_stop(1, night_color(1.0))
  pen.fill_style = light
  pen.fill_rect(0, 0, plan.width, plan.height)
}

// Seen from above, a person is a coat, a hat, and an arm that holds the lantern.
fn paint_figure(pen: Pen, at: Point, angle: F64, color: Str) {
  (head, lantern) = (Point { x: 0.0, y: -2.0 }, Point { x: 22.0, y: -28.0 })
  enter(pen, at, angle)
  set_line(pen, "#191720", 24.0)
  draw_line(pen, Point { x: -17.0, y: 2.0 }, Point { x: 17.0, y: 2.0 })
  pen.line_width = 11
  draw_line(pen, Point { x: 23.0, y: 0.0 }, lantern)
  fill_circle(pen, lantern, 13.0, "rgb(255 220 130 / 0.35)")
  fill_circle(pen, lantern, 6.5, "#fff0b8")
  fill_circle(pen, head, 17.0, color)
  fill_circle(pen, head, 11.0, ink)
  fill_circle(pen, head, 8.5, color)
  pen.restore()
}

// Each drop falls and then splashes, over and over, in a place of its own.
fn paint_rain(pen: Pen, progress: F64) {
  var rng = random.new(3)
  set_line(pen, "rgb(190 215 250 / {0.6 * presence(progress)})", 1.4)
  for _ in 0..260 {
    lands = Point {
      x: field.left + rng.float() * field.width,
      y: field.top + rng.float() * field.height,
    }

    phase = (rng.float() + progress * 4.0).floor_mod(1.0) - 0.5
    if phase < 0.0 {
      draw_line(pen, lands.moved(0.3, -phase * 240.0), lands.moved(0.3, 26.0 - phase * 240.0))
    } else {
      stroke_circle(pen, lands, phase * 18.0)
    }
  }
}
