// The chart of an office's cash at the end of each season.
import browser
import ../rules/money { Dollars }
import ../rules/office { starting_cash }
import ../rules/world { first_year, season_count }
import ./chart { frame, paint_label }
import ./colors
import ./pen { Pen, fill_box }

pub fn paint_fortunes(pen: Pen, history: [Int]) {
  plot = frame.holding(Dollars(max(history.max() else 0, starting_cash)))
  plot.paint_grid(pen)
  pitch = (plot.right - plot.left) / F64(season_count)
  for season, cash in history {
    top = plot.y_of(cash)
    fill_box(
      pen,
      plot.left + F64(season) * pitch + 2.0,
      top,
      pitch - 4.0,
      plot.bottom - top,
      colors.office,
    )
  }

  pen.set_line_dash([4, 4])
  plot.paint_level(pen, starting_cash, "#ffffff")
  paint_label(pen, "{first_year}", plot.left, plot.bottom + 11.0, :left)
  paint_label(pen, "{first_year + season_count - 1}", plot.right, plot.bottom + 11.0, :right)
}
