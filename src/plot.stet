// Draws responses and poles as SVG.
import markup
import math { pi }
import ./biquad { Biquad }
import ./curves { Curves, Levels, lowest_frequency }
import ./filter { Headroom }
import ./roots { Point }
import ./sensitivity { Pole }

const ideal_color = "#1a5fb4"
const rounded_color = "#d9480f"

// A response chart's size in pixels, and the area within it that the curves have.
const frame_width = 630
const frame_height = 320
const left = 50.0
const top = 10.0
const width = 560.0
const height = 288.0

// A chart's axes. Its levels go down from `top_db`, in six ticks.
data Axes { top_db: Int, tick_db: Int, is_logarithmic: Bool }

const level_ticks = 6

// The ideal and rounded responses at one stage's output, with the headroom.
pub fn linear_chart(curves: Curves, node: Size, headroom: Headroom) -> Html {
  levels = curves.nodes[node]
  limit = F64(headroom.units) / 1000.0
  axes = linear_axes(levels.highest(), limit)
  var marks = List<Html>()
  if F64(axes.bottom_db()) <= limit <= F64(axes.top_db) {
    marks.push(axes.level_line(limit, "headroom"))
  }

  caption: Html = """
    Gain in dB from the input to stage {node + 1}'s output, by frequency as a share of the
    sample rate: {legend}
    """

  axes.chart(curves.frequencies, levels, marks, "Magnitude response", caption)
}

// The whole filter's ideal and rounded responses, with the floor and the error's worst frequency.
pub fn log_chart(curves: Curves, floor_db: F64, worst: F64?) -> Html {
  levels = curves.output()
  axes = log_axes(levels.highest(), floor_db)
  var marks: List<Html> = [axes.level_line(floor_db, "floor")]
  if worst is some(frequency) {
    marks.push(axes.frequency_line(max(frequency, lowest_frequency), "worst"))
  }

  caption: Html = """
    The whole filter's gain in dB, on a logarithmic frequency axis:
    {legend}
    """

  axes.chart(curves.frequencies, levels, marks, "Response on a logarithmic frequency axis", caption)
}

const legend: Html = `<b class="ideal">ideal</b> and <b class="rounded">rounded</b>.`

fn Axes.chart(
  self,
  frequencies: [F64],
  levels: Levels,
  marks: [Html],
  label: Str,
  caption: Html,
) -> Html {
  // The curves go on top, or a mark would hide a narrow notch.
  var parts = @grid() + marks
  parts.push(@curve(frequencies, levels.ideal, ideal_color, 3))
  if levels.rounded is some(rounded) { parts.push(@curve(frequencies, rounded, rounded_color, 1)) }
  """
    <figure>
    <svg viewBox="0 0 {frame_width} {frame_height}" width="{frame_width}" height="{frame_height}" font-size="12" role="img" aria-label="{label}">{parts}</svg>
    <figcaption>{caption}</figcaption>
    </figure>
    """
}

// Leaves room for the headroom's line, unless that would squeeze the curves out.
fn linear_axes(peak: F64, headroom_db: F64) -> Axes {
  highest = if peak < headroom_db < peak + 40.0 { headroom_db } else { peak }
  Axes { top_db: tick_above(highest + 6.0, 20), tick_db: 20, is_logarithmic: false }
}

// Has the finest ticks that show the peak and the floor, so that a small error can still be seen.
fn log_axes(peak: F64, floor_db: F64) -> Axes {
  highest = max(peak, floor_db)
  var decade = 1
  loop {
    for tick_db in [decade, 2 * decade, 3 * decade, 5 * decade] {
      room = F64(tick_db) / 4.0
      axes = Axes { top_db: tick_above(highest + room, tick_db), tick_db, is_logarithmic: true }
      if F64(axes.bottom_db()) <= floor_db - room { return axes }
    }

    decade *= 10
  }
}

fn tick_above(level: F64, tick_db: Int) -> Int {
  tick_db * ((level / F64(tick_db)).ceil().to_int() else panic("a level is finite"))
}

fn Axes.bottom_db(self) -> Int { @top_db - level_ticks * @tick_db }

fn Axes.x_of(self, frequency: F64) -> F64 {
  if not @is_logarithmic { return left + width * frequency / 0.5 }
  left + width * (frequency / lowest_frequency).ln() / (0.5 / lowest_frequency).ln()
}

// A level that's under the chart runs along its bottom.
fn Axes.y_of(self, level: F64) -> F64 {
  top + height * min((F64(@top_db) - level) / F64(level_ticks * @tick_db), 1.0)
}

fn Axes.grid(self) -> List<Html> {
  var parts = List<Html>()
  for tick in 0..=level_ticks {
    level = @bottom_db() + tick * @tick_db
    y = @y_of(F64(level))
    parts.push("""
      <line x1="{px(left)}" x2="{px(left + width)}" y1="{px(y)}" y2="{px(y)}" stroke="#e3e7ec"/>
      <text x="{px(left - 6.0)}" y="{px(y + 4.0)}" text-anchor="end">{level}</text>
      """)
  }

  frequencies = if @is_logarithmic {
    [0.00001, 0.0001, 0.001, 0.01, 0.1, 0.5]
  } else {
    [0.0, 0.1, 0.2, 0.3, 0.4, 0.5]
  }

  for frequency in frequencies {
    x = px(@x_of(frequency))
    parts.push("""
      <line x1="{x}" x2="{x}" y1="{px(top)}" y2="{px(top + height)}" stroke="#e3e7ec"/>
      <text x="{x}" y="{px(top + height + 16.0)}" text-anchor="middle">{frequency.without_exponent()}</text>
      """)
  }

  parts
}

fn Axes.level_line(self, level: F64, label: Str) -> Html {
  y = @y_of(level)
  """
    <line x1="{px(left)}" x2="{px(left + width)}" y1="{px(y)}" y2="{px(y)}" stroke="#1c2430" stroke-dasharray="6 4"/>
    <text x="{px(left + width - 4.0)}" y="{px(y - 4.0)}" text-anchor="end">{label}</text>
    """
}

// The label goes on the side that has more room.
fn Axes.frequency_line(self, frequency: F64, label: Str) -> Html {
  x = @x_of(frequency)
  (offset, anchor) = if x < left + width / 2.0 { (4.0, "start") } else { (-4.0, "end") }
  """
    <line x1="{px(x)}" x2="{px(x)}" y1="{px(top)}" y2="{px(top + height)}" stroke="#1c2430" stroke-dasharray="2 3"/>
    <text x="{px(x + offset)}" y="{px(top + 11.0)}" text-anchor="{anchor}">{label}</text>
    """
}

fn Axes.curve(self, frequencies: [F64], levels: [F64], color: Str, thickness: Int) -> Html {
  points = List.filled_by(levels.size, i => (@x_of(frequencies[i]), @y_of(levels[i])))
  polyline(points, color, thickness)
}

const plane_size = 320.0

// A square of the z-plane, which extends `reach` from its center each way.
data View { center: Point, reach: F64 }

fn View.place(self, point: Point) -> (F64, F64) {
  half = plane_size / 2.0
  (half + half * (point.re - @center.re) / @reach, half - half * (point.im - @center.im) / @reach)
}

// These stages' poles and zeros, around the whole unit circle.
pub fn plane(stages: [Biquad]) -> Html {
  poles = stages.flat_map(stage => sensitivity.poles_of(stage))
  zeros = stages.flat_map(stage => stage.section.zeros).flat_map(root => root.points())
  radii = poles.map(pole => pole.rounded.radius()) + zeros.map(zero => zero.radius())

  // A distant zero is left out, or the unit circle would shrink to a dot.
  var farthest = 1.0
  for radius in radii {
    if radius <= 4.0 { farthest = max(farthest, radius) }
  }

  view = View { center: Point { re: 0.0, im: 0.0 }, reach: 1.15 * farthest }
  draw_plane(
    view,
    poles,
    zeros,
    "<b class='ideal'>×</b> ideal poles, <b class='rounded'>+</b> rounded poles, ○ zeros",
  )
}

// The stage's pole with the most margin at risk, beside the nearest part of the unit circle.
pub fn close_up(stage: Biquad) -> Html {
  poles = sensitivity.poles_of(stage)
  pole = poles.max_by(it => it.margin_at_risk()) else return ""
  reach = 1.4 * max(1.0 - pole.ideal.radius(), pole.ideal.distance(pole.rounded))
  draw_plane(View { center: pole.ideal, reach }, poles, [], "Close up, beside the unit circle")
}

fn draw_plane(view: View, poles: [Pole], zeros: [Point], caption: Html) -> Html {
  var parts: List<Html> = [unit_circle(view)]
  for zero in zeros {
    (x, y) = view.place(zero)
    if not is_visible(x, y) { continue }
    parts.push("<circle cx='{px(x)}' cy='{px(y)}' r='5' fill='none' stroke='#1c2430'/>")
  }

  for pole in poles {
    parts.push(cross(view.place(pole.ideal), 5.0, 5.0, ideal_color))
    parts.push(cross(view.place(pole.rounded), 7.0, 0.0, rounded_color))
  }

  """
    <figure>
    <svg viewBox="0 0 {plane_size} {plane_size}" width="{plane_size}" height="{plane_size}" class="plane" role="img" aria-label="The z-plane">{parts}</svg>
    <figcaption>{caption}</figcaption>
    </figure>
    """
}

fn is_visible(x: F64, y: F64) -> Bool { 0.0 <= x <= plane_size and 0.0 <= y <= plane_size }

// Draws just the arc near the view, since a close-up's whole circle is too large for a browser.
fn unit_circle(view: View) -> Html {
  middle = view.center.im.atan2(view.center.re)
  half_arc = min(4.0 * view.reach, pi)
  points = List.filled_by(121, i => {
    angle = middle + half_arc * F64(i - 60) / 60.0
    view.place(Point { re: angle.cos(), im: angle.sin() })
  })

  polyline(points, "#8a94a3", 1)
}

// Two strokes at right angles, one of which reaches (dx, dy) from the center.
fn cross(center: (F64, F64), dx: F64, dy: F64, color: Str) -> Html {
  (x, y) = center
  if not is_visible(x, y) { return "" }
  Html.join([
    polyline([(x - dx, y - dy), (x + dx, y + dy)], color, 2),
    polyline([(x + dy, y - dx), (x - dy, y + dx)], color, 2),
  ])
}

fn polyline(points: [(F64, F64)], color: Str, thickness: Int) -> Html {
  text = points.map(((x, y)) => "{px(x)},{px(y)}").join(" ")
  "<polyline points='{text}' fill='none' stroke='{color}' stroke-width='{thickness}' stroke-linejoin='round'/>"
}

fn px(position: F64) -> F64 { position.round_to(1) }
