// The lines that storms leave on the map.
import browser
import ../rules/storm { Storm, category }
import ./colors
import ./pen { Pen, stroke_line }

pub fn paint_past_tracks(pen: Pen, storms: [Storm], is_bold: Bool = false) {
  for storm in storms {
    level = category(storm.peak_wind)
    pen.global_alpha = (0.08 + 0.04 * F64(level)) * (if is_bold { 2.6 } else { 1.0 })
    stroke_line(pen, storm.track, colors.of_category(level), 1.0 + 0.2 * F64(level))
  }

  pen.global_alpha = 1
}

// The band that a storm's ring has swept, as far as it has come.
pub fn paint_swath(pen: Pen, storm: Storm, progress: F64) {
  path = storm.track_until(progress)
  color = colors.of_category(category(storm.peak_wind))
  pen.save()
  pen.global_alpha = 0.2
  stroke_line(pen, path, color, 2.0 * F64(storm.ring_radius()))
  pen.global_alpha = 0.8
  pen.set_line_dash([2, 9])
  stroke_line(pen, path, color, 2.5)
  pen.restore()
}
