// Draws responses and poles as SVG.
import markup
import ./curves { Curves }
import ./filter { Headroom }

const ideal_color = "#1a5fb4"
const rounded_color = "#d9480f"

const range_db = 120
const tick_db = 20

// The chart's area, in pixels.
const left = 50.0
const top = 10.0
const width = 560.0
const height = 288.0

// The ideal and rounded responses at one stage's output.
pub fn response(curves: Curves, node: Size, headroom: Headroom) -> Html {
  ideal = curves.ideal[node]
  rounded = curves.rounded.get(node)
  limit = F64(headroom.units) / 1000.0
  top_db = top_of_chart(if rounded is some(levels) { ideal + levels } else { ideal }, limit)

  var parts = grid(top_db)
  if F64(top_db - range_db) <= limit <= F64(top_db) {
    y = y_of(limit, top_db)
    parts.push("""
      <line x1="{px(left)}" x2="{px(left + width)}" y1="{px(y)}" y2="{px(y)}" stroke="#1c2430" stroke-dasharray="6 4"/>
      <text x="{px(left + width - 4.0)}" y="{px(y - 4.0)}" text-anchor="end">headroom</text>
      """)
  }

  parts.push(curve(curves.frequencies, ideal, top_db, ideal_color, 3))
  if rounded is some(levels) {
    parts.push(curve(curves.frequencies, levels, top_db, rounded_color, 1))
  }

  """
    <figure>
    <svg viewBox="0 0 630 320" width="630" height="320" font-size="12" role="img" aria-label="Magnitude response">{parts}</svg>
    <figcaption>Gain in dB from the input to stage {node + 1}'s output, by frequency as a share of the
    sample rate: <b class="ideal">ideal</b> and <b class="rounded">rounded</b>.</figcaption>
    </figure>
    """
}

// Leaves room for the headroom's line, unless that would squeeze the curves out.
fn top_of_chart(levels: [F64], headroom_db: F64) -> Int {
  peak = levels.max() else panic("a curve has points")
  highest = if peak < headroom_db < peak + 40.0 { headroom_db } else { peak }
  ticks = ((highest + 6.0) / F64(tick_db)).ceil().to_int() else panic("a level is finite")
  ticks * tick_db
}

fn x_of(frequency: F64) -> F64 { left + width * frequency / 0.5 }

// A level that's under the chart runs along its bottom.
fn y_of(level: F64, top_db: Int) -> F64 {
  top + height * min((F64(top_db) - level) / F64(range_db), 1.0)
}

fn grid(top_db: Int) -> List<Html> {
  var parts = List<Html>()
  for level in top_db - range_db..=top_db by tick_db {
    y = y_of(F64(level), top_db)
    parts.push("""
      <line x1="{px(left)}" x2="{px(left + width)}" y1="{px(y)}" y2="{px(y)}" stroke="#e3e7ec"/>
      <text x="{px(left - 6.0)}" y="{px(y + 4.0)}" text-anchor="end">{level}</text>
      """)
  }

  for tenths in 0..=5 {
    frequency = F64(tenths) / 10.0
    x = px(x_of(frequency))
    parts.push("""
      <line x1="{x}" x2="{x}" y1="{px(top)}" y2="{px(top + height)}" stroke="#e3e7ec"/>
      <text x="{x}" y="{px(top + height + 16.0)}" text-anchor="middle">{frequency}</text>
      """)
  }

  parts
}

fn curve(frequencies: [F64], levels: [F64], top_db: Int, color: Str, thickness: Int) -> Html {
  points = List.filled_by(levels.size, i => (x_of(frequencies[i]), y_of(levels[i], top_db)))
  polyline(points, color, thickness)
}

fn polyline(points: [(F64, F64)], color: Str, thickness: Int) -> Html {
  text = points.map(((x, y)) => "{px(x)},{px(y)}").join(" ")
  "<polyline points='{text}' fill='none' stroke='{color}' stroke-width='{thickness}' stroke-linejoin='round'/>"
}

fn px(position: F64) -> F64 { position.round_to(1) }
