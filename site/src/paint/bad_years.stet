// The chart of the worst sample years, in which each bar is divided by who would pay.
import browser
import ../rules/outlook { Outlook }
import ./chart { Plot, frame, paint_label }
import ./colors
import ./pen { Pen, at, fill_box, fill_circle }

pub const bar_count = 25

const bar_pitch = (frame.right - frame.left) / F64(bar_count)

pub fn rank_at(x: F64) -> Size {
  ((x - frame.left) / bar_pitch).floor().to_int_clamped(0, bar_count - 1)
}

pub fn paint_bad_years(pen: Pen, outlook: Outlook, chosen_rank: Size?) {
  plot = frame.holding(max(max(outlook.years[0].claimed, outlook.scattered[0]), outlook.funds.cash))
  plot.paint_grid(pen)
  for rank in 0..bar_count { paint_bar(pen, plot, outlook, rank, rank == chosen_rank) }

  pen.set_line_dash([4, 4])
  plot.paint_level(pen, outlook.funds.cash, "#ffffff")

  below = plot.bottom + 11.0
  for rank in [5, 10] {
    paint_label(
      pen,
      "1 in {outlook.years.size / rank}",
      plot.left + (F64(rank) - 0.5) * bar_pitch,
      below,
      :center,
    )
  }

  paint_label(pen, "1 in {outlook.years.size / bar_count}", plot.right, below, :right)
}

fn paint_bar(pen: Pen, plot: Plot, outlook: Outlook, rank: Size, is_chosen: Bool) {
  left = plot.left + F64(rank) * bar_pitch
  if is_chosen {
    fill_box(pen, left - 1.0, 0.0, bar_pitch + 2.0, plot.bottom + 3.0, "#ffffff50")
  }

  // The parts are stacked in the order that the dollars come due.
  var below = 0
  for split in outlook.funds.stages(outlook.years[rank].claimed) {
    for (amount, color) in [
      (split.office, colors.office),
      (split.unpaid, colors.unpaid),
      (split.backer, colors.backer),
    ] {
      top = plot.y_of(below + amount)
      fill_box(pen, left + 1.0, top, bar_pitch - 2.0, plot.y_of(below) - top, color)
      below += amount
    }
  }

  if outlook.policies == 0 { return }
  scattered = at(left + bar_pitch / 2.0, plot.y_of(outlook.scattered[rank]))
  fill_circle(pen, scattered, 3.2, "#0e1f2d")
  fill_circle(pen, scattered, 2.0, "#ffffff")
}
