// The lines that storms leave on the map.
import browser
import ../rules/storm { Storm, category }
import ./colors
import ./pen { Pen, stroke_line }

pub fn paint_past_track(pen: Pen, storm: Storm, emphasis: F64 = 1.0) {
  level = category(storm.peak_wind)
  pen.global_alpha = (0.08 + 0.04 * F64(level)) * emphasis
  stroke_line(pen, storm.track, colors.of_category(level), 1.0 + 0.2 * F64(level))
  pen.global_alpha = 1
}
