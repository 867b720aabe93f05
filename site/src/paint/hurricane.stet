// A storm as a satellite sees it. Its eye and its ring are drawn at their true sizes.
import browser
import math { tau }
import random
import ../rules/point { Point }
import ../rules/storm { Storm, category }
import ./colors
import ./pen { Pen, stroke_circle, trace_path }

// How far the clouds turn, in radians, over the whole track. They go counterclockwise.
const whole_spin = -42.0
const arm_points = 24

pub fn paint_hurricane(pen: Pen, storm: Storm, progress: F64, opacity: F64) {
  center = storm.center_at(progress)
  (eye, ring) = (F64(storm.eye_radius), F64(storm.ring_radius()))
  reach = ring + 1.6 * F64(storm.peak_wind)
  spin = progress * whole_spin

  pen.save()
  pen.global_alpha = opacity
  pen.translate(center.x, center.y)
  use_cloud(pen, eye, reach * 0.8)
  pen.fill_rect(-reach, -reach, 2.0 * reach, 2.0 * reach)
  paint_arms(pen, 3, eye, reach * 1.3, spin * 0.6)
  paint_arms(pen, 5, eye, reach, spin * 0.8)
  paint_arms(pen, 7, eye, reach * 0.7, spin)
  ring_color = colors.of_category(category(storm.peak_wind))
  stroke_circle(pen, Point {}, (eye + ring) / 2.0, "{ring_color}d0", ring - eye)
  paint_gusts(pen, eye, reach * 0.6, spin)
  paint_name(pen, storm, -ring - 22.0)
  pen.restore()
}

// Loads the pen with cloud that's thickest at the eye's edge, and leaves the eye itself clear.
fn use_cloud(pen: Pen, eye: F64, reach: F64) {
  cloud = pen.create_radial_gradient(0, 0, eye, 0, 0, reach)
  cloud.add_color_stop(0, "#ffffff00")
  cloud.add_color_stop(0.01, "#ffffffb0")
  cloud.add_color_stop(0.5, "#eef5fb50")
  cloud.add_color_stop(1, "#dfeaf500")
  pen.fill_style = cloud
}

fn paint_arms(pen: Pen, count: Int, eye: F64, reach: F64, spin: F64) {
  use_cloud(pen, eye, reach)
  for arm in 0..count {
    start = spin + tau * F64(arm) / F64(count)
    width = 0.8 * tau / F64(count)
    trace_path(
      pen,
      spiral(eye, reach, start, 3.6)
        + spiral(eye, reach, start + width, 3.6 - 0.7 * width).reversed(),
    )
    pen.fill()
  }
}

fn spiral(inner: F64, outer: F64, start: F64, sweep: F64) -> List<Point> {
  List.filled_by(arm_points + 1, i => {
    along = F64(i) / F64(arm_points)
    Point.toward(start + sweep * along) * (inner * (outer / inner).pow(along))
  })
}

// Streaks of wind, which go round fastest near the ring.
fn paint_gusts(pen: Pen, eye: F64, reach: F64, spin: F64) {
  var rng = random.new(1)
  pen.stroke_style = "#ffffff70"
  for _ in 0..70 {
    radius = eye + 2.0 + (reach - eye) * rng.float().powi(2)
    start = rng.float() * tau + 2.5 * spin * eye / radius
    pen.line_width = 0.8 + 1.6 * rng.float()
    pen.begin_path()
    pen.arc(0, 0, radius, start, start + 0.3 + 0.6 * rng.float())
    pen.stroke()
  }
}

fn paint_name(pen: Pen, storm: Storm, y: F64) {
  label = "{storm.name} · {storm.peak_wind} mph"
  pen.font = "bold 20px sans-serif"
  pen.text_align = :center
  pen.stroke_style = "#0a1722"
  pen.line_width = 6
  pen.stroke_text(label, 0, y)
  pen.fill_style = "#ffffff"
  pen.fill_text(label, 0, y)
}
