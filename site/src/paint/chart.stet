// The axes that the charts share.
import browser
import ../rules/money { Dollars, short_dollars }
import ./pen { Pen, at, fresh_pen, stroke_line }

pub const chart_width = 360.0
const chart_height = 176.0
pub const frame = Plot { left: 46.0, top: 8.0, right: 358.0, bottom: 158.0 }

const label_color = "#9db2c2"

// A chart stretches to fit its panel, so it's painted at twice its own size.
pub fn chart_pen(canvas: HTMLCanvasElement) -> Pen? {
  pen = try fresh_pen(canvas, 2.0 * chart_width, 2.0 * chart_height)
  pen.scale(2, 2)
  pen
}

// The box that a chart's marks go in. Its top stands for `step * steps` dollars.
pub data Plot { left: F64, top: F64, right: F64, bottom: F64, step: Dollars = 1, steps: Size = 1 }

// Scales the plot to hold an amount, in at most four round steps.
pub fn Plot.holding(self, amount: Dollars) -> Plot {
  var power = 1000
  loop {
    for multiple in [1, 2, 5] {
      step = power * multiple
      if 4 * step >= amount {
        return Plot { ..self, step, steps: max(amount.ceil_div(step), 1) }
      }
    }

    power *= 10
  }
}

pub fn Plot.y_of(self, amount: Int) -> F64 {
  @bottom - (@bottom - @top) * F64(amount) / F64(@step * @steps)
}

pub fn Plot.paint_level(self, pen: Pen, amount: Int, color: Str) {
  stroke_line(pen, [at(@left, @y_of(amount)), at(@right, @y_of(amount))], color, 1.0)
}

pub fn Plot.paint_grid(self, pen: Pen) {
  for line in 0..=@steps {
    @paint_level(pen, line * @step, "#ffffff18")
    paint_label(pen, short_dollars(line * @step), @left - 6.0, @y_of(line * @step), :right)
  }
}

pub fn paint_label(
  pen: Pen,
  text: Str,
  x: F64,
  y: F64,
  align: CanvasTextAlign,
  color: Str = label_color,
) {
  pen.font = "11px sans-serif"
  pen.text_align = align
  pen.text_baseline = :middle
  pen.fill_style = color
  pen.fill_text(text, x, y)
}

test "a plot's top is the first round step at or above its amount" {
  plot = Plot { left: 0.0, top: 0.0, right: 1.0, bottom: 1.0 }
  tops = [0, 200_000, 200_001, 2_100_000].map(it => plot.holding(it)).map(it => it.step * it.steps)
  expect tops == [1000, 200_000, 300_000, 3_000_000]
}
