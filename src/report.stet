// The pages that show a design: one for the whole cascade, one for each stage, and one that
// compares word lengths.
import markup
import ./analysis { Analysis }
import ./biquad { Biquad }
import ./cascade { Cascade }
import ./deviation { Deviation }
import ./filter { Decibels, Filter }
import ./fixed
import ./neediest
import ./plot
import ./roots { Point }
import ./sensitivity { Pole }
import ./word_lengths { Advice, Trial }

pub fn overview(id: Str, filter: Filter, found: Analysis) -> Html {
  built = found.cascade
  weakest = neediest.stage_of(found)
  var rows = List<Html>()
  for position, stage in built.stages {
    poles = sensitivity.poles_of(stage)
    var remarks = warnings(filter, built, position)
    if weakest == position { remarks.push("Needs more bits first.") }
    rows.push("""
      <tr>
      <th><a href="/designs/{id}/stages/{position + 1}">Stage {position + 1}</a></th>
      <td>{lines(poles.map(pole => point(pole.ideal)))}</td>
      <td>{lines(poles.map(pole => point(pole.rounded)))}</td>
      <td>{lines(zeros_of(stage))}</td>
      <td>{lines(poles.map(pole => percent(pole.margin_at_risk())))}</td>
      <td>{decibels(built.node_peak(position))}</td>
      <td>{decibels(found.stage_errors[position])}</td>
      <td class="remarks">{lines(remarks)}</td>
      </tr>
      """)
  }

  download: Html = if built.works() {
    "<a href='/designs/{id}/coefficients.csv'>Download the coefficients</a>"
  } else {
    ""
  }

  """
    <nav><a href="/designs/{id}/edit">Edit</a>
    <a href="/designs/{id}/word-lengths">Compare word lengths</a> {download}</nav>
    {tolerance_notice(filter, found.deviation)}
    {verdict(filter, built)}
    {peak_note}
    <p>Words of {filter.word_length} bits, with {filter.word_length - 2} after the binary point.
    The headroom is {filter.headroom} dB. Each stage has a gain of {number(built.stage_gain)}.</p>
    <table>
    <tr><th></th><th>Ideal poles</th><th>Rounded poles</th><th>Zeros</th><th>Margin at risk</th>
    <th>Peak at output</th><th>Error alone</th><th></th></tr>
    {rows}
    </table>
    {margin_note}
    <p class="note">The error is the most that rounding moves the filter's gain, at any frequency,
    down to a floor {filter.depth} dB under the ideal peak. A stage's is what that would be if it
    alone were rounded.</p>
    <p class="note">The stage that's marked for more bits is one that's unstable or silent, if
    there is one. Otherwise it has the largest error alone, of those that rounding changes, and
    errors of 0.01 dB or less count as equal. Among equals, the most margin at risk wins, and then
    the earliest stage.</p>
    <div class="figures">
    {plot.plane(built.stages)}
    {plot.linear_chart(found.linear_curves, built.stages.size - 1, filter.headroom)}
    {plot.log_chart(found.log_curves, found.floor_db, found.deviation?.frequency)}
    </div>
    """
}

// Every page that gives a peak has this.
const peak_note: Html =
  "<p>Peaks are for steady tones. A step or other sudden change can go higher.</p>"

const margin_note: Html = """
  <p class="note">The margin at risk is about how far a pole's radius can move when each coefficient
  is off by half a step, as a share of its distance from the unit circle.</p>
  """

fn tolerance_notice(filter: Filter, found: Deviation?) -> Html {
  worst = found else return """
    <p class="notice bad"><b>Not within tolerance.</b>
    The rounded filter is unstable or silent, so it has no error to measure.</p>
    """

  details: Html = """
    The error is {worst.error} dB, and is worst at the frequency {worst.frequency.without_exponent()}.
    The tolerance is {filter.tolerance} dB.
    """

  if deviation.is_within(worst.error, filter.tolerance) {
    "<p class='notice good'><b>Within tolerance.</b> {details}</p>"
  } else {
    "<p class='notice bad'><b>Not within tolerance.</b> {details}</p>"
  }
}

fn verdict(filter: Filter, built: Cascade) -> Html {
  choice = built.choice else return """
    <p class="notice bad"><b>The rounded filter doesn't work.</b> Rounding to {filter.word_length}
    bits leaves a stage unstable or silent, and no ordering can mend that.</p>
    """

  peak = Decibels.units(choice.peak)
  if not choice.fits {
    return """
      <p class="notice bad"><b>No ordering fits the headroom.</b>
      The lowest achievable peak is {peak} dB, in the order below.</p>
      """
  }

  var notice: Html = """
    <p class="notice good"><b>Every node is within the headroom.</b>
    The highest peak is {peak} dB, in the order below.</p>
    """

  if built.stages.any(stage => not stage.saturated().is_empty()) {
    notice.add(
      "<p class='notice'>But a coefficient saturates, so the response may be far from the ideal one.</p>"
    )
  }

  notice
}

fn warnings(filter: Filter, built: Cascade, position: Size) -> List<Text> {
  stage = built.stages[position]
  var found = List<Text>()
  if not stage.is_stable() {
    found.push("Unstable: a rounded pole isn't inside the unit circle.")
  }

  if stage.is_silent() { found.push("Silent: the numerator rounds to zero.") }
  for name in stage.saturated() { found.push("{name} saturates.") }
  if built.node_peak(position) is some(peak) and peak > filter.headroom {
    found.push("Clips: {peak - filter.headroom} dB over the headroom.")
  }

  found
}

pub fn stage_page(id: Str, filter: Filter, found: Analysis, position: Size) -> Html {
  built = found.cascade
  stage = built.stages[position]
  var notices = List<Html>()
  for warning in warnings(filter, built, position) {
    notices.push("<p class='notice bad'>{warning}</p>")
  }

  """
    {stage_links(id, built.stages.size, position)}
    {notices}
    <p>Peak gain at this stage's output: {decibels(built.node_peak(position))}.
    The headroom is {filter.headroom} dB.</p>
    {peak_note}
    <p>Error if this stage alone were rounded: {decibels(found.stage_errors[position])}.</p>
    <h2>Poles</h2>
    {pole_table(sensitivity.poles_of(stage))}
    <div class="figures">{plot.plane([stage])}{plot.close_up(stage)}</div>
    <h2>Zeros</h2>
    <p>{lines(zeros_of(stage))}</p>
    <h2>Coefficients</h2>
    {coefficient_table(stage)}
    <h2>Response</h2>
    {plot.linear_chart(found.linear_curves, position, filter.headroom)}
    """
}

fn stage_links(id: Str, count: Size, current: Size) -> Html {
  var links: List<Html> = ["<a href='/designs/{id}'>All stages</a>"]
  for position in 0..count {
    label = position + 1
    links.push(
      if position == current {
        " <b>{label}</b>"
      } else {
        " <a href='/designs/{id}/stages/{label}'>{label}</a>"
      }
    )
  }

  "<nav>{links}</nav>"
}

fn pole_table(poles: [Pole]) -> Html {
  if poles.is_empty() { return "<p>None</p>" }
  var rows = List<Html>()
  for pole in poles {
    slopes: Html = match pole.slopes {
      some(slope) => "<td>{number(slope.by_a1)}</td><td>{number(slope.by_a2)}</td>"
      none => "<td colspan='2'>Unbounded at a double pole</td>"
    }

    rows.push("""
      <tr><td>{point(pole.ideal)}</td><td>{point(pole.rounded)}</td>
      <td>{pole.ideal.radius().to_fixed(10)}</td><td>{pole.rounded.radius().to_fixed(10)}</td>
      <td>{number(pole.ideal.distance(pole.rounded))}</td>
      {slopes}<td>{percent(pole.margin_at_risk())}</td></tr>
      """)
  }

  """
    <table>
    <tr><th>Ideal</th><th>Rounded</th><th>Ideal radius</th><th>Rounded radius</th><th>Moved by</th>
    <th>∂r/∂a1</th><th>∂r/∂a2</th><th>Margin at risk</th></tr>
    {rows}
    </table>
    {margin_note}
    """
}

fn coefficient_table(stage: Biquad) -> Html {
  var rows = List<Html>()
  for (name, it) in stage.coefficients() {
    value = fixed.value_of(it.word, stage.bits)
    rows.push("""
      <tr><th>{name}</th><td>{decimals(it.ideal, 10)}</td><td>{decimals(value, 10)}</td>
      <td>{it.word}</td><td>{number(value - it.ideal)}</td></tr>
      """)
  }

  """
    <table><tr><th></th><th>Ideal</th><th>Rounded</th><th>Word</th><th>Error</th></tr>{rows}</table>
    <p class="note">y[n] = b0 x[n] + b1 x[n−1] + b2 x[n−2] − a1 y[n−1] − a2 y[n−2]</p>
    """
}

pub fn word_length_page(id: Str, filter: Filter, trials: [Trial]) -> Html {
  var rows = List<Html>()
  for it in trials {
    mark = if it.word_length == filter.word_length { " (saved)" } else { "" }
    outcome: Html = if it.passes() { "<b class='passes'>Passes.</b>" } else { lines(reasons(it)) }
    note: Html = if it.saturates { line("A coefficient saturates.") } else { "" }
    rows.push("""
      <tr><th>{it.word_length}{mark}</th><td>{decibels(it.error)}</td><td>{decibels(it.peak)}</td>
      <td class="remarks">{outcome}{note}</td></tr>
      """)
  }

  """
    <nav><a href="/designs/{id}">Show the saved design</a> <a href="/designs/{id}/edit">Edit</a></nav>
    {advice_notice(word_lengths.advise(trials))}
    <p>To pass, the rounded filter has to work, fit the headroom of {filter.headroom} dB, and have an
    error of at most {filter.tolerance} dB, down to a floor {filter.depth} dB under the ideal peak.</p>
    {peak_note}
    <table>
    <tr><th>Bits</th><th>Error</th><th>Lowest achievable peak</th><th></th></tr>
    {rows}
    </table>
    """
}

// Every reason why a word length doesn't pass. A filter that doesn't work has nothing to measure.
fn reasons(trial: Trial) -> List<Text> {
  var found = List<Text>()
  if trial.is_unstable { found.push("Doesn't work: a stage is unstable.") }
  if trial.is_silent { found.push("Doesn't work: a stage is silent.") }
  if not trial.works() { return found }
  if not trial.fits { found.push("Doesn't fit the headroom.") }
  if not trial.is_within_tolerance { found.push("Not within tolerance.") }
  found
}

fn advice_notice(advice: Advice) -> Html {
  match advice {
    :passes(shortest, failures) => {
      longer = if shortest == fixed.max_bits {
        ""
      } else if failures.is_empty() {
        " Every longer one passes too."
      } else {
        " Longer ones that don't pass: {failures.map(bits => "{bits}").join(", ")}."
      }

      "<p class='notice good'><b>The shortest word length that passes is {shortest} bits.</b>{longer}</p>"
    }
    :none_passes(within) => {
      nearest = if within is some(bits) {
        "The shortest that's within tolerance is {bits} bits, but it doesn't fit the headroom."
      } else {
        "None is within tolerance."
      }

      "<p class='notice bad'><b>No word length passes.</b> {nearest}</p>"
    }
  }
}

fn zeros_of(stage: Biquad) -> List<Text> {
  texts = stage.section.zeros.flat_map(root => root.points()).map(zero => point(zero))
  if texts.is_empty() { ["None"] } else { texts }
}

fn decibels(amount: Decibels?) -> Text {
  if amount is some(it) { "{it} dB" } else { "not computed" }
}

fn lines(texts: [Text]) -> Html { Html.join(texts.map(text => line(text))) }
fn line(text: Str) -> Html { "<span class='line'>{text}</span>" }

fn point(at: Point) -> Text {
  if at.im == 0.0 { return decimals(at.re, 8) }
  "{decimals(at.re, 8)} {if at.im < 0.0 { "-" } else { "+" }} {decimals(at.im.abs(), 8)}j"
}

// Adding zero turns -0 into 0.
fn decimals(x: F64, places: u8) -> Text { (x + 0.0).to_fixed(places) }

fn percent(share: F64) -> Text { "{number(100.0 * share)}%" }

// Four significant digits.
fn number(x: F64) -> Text {
  if x == 0.0 { return "0" }
  (digits, exponent) = x.decimal_digits() else panic("the number is finite")
  extra = max("{digits.abs()}".size - 4, 0)
  kept = digits.mul_div(1, 10.pow(extra), :half_even) else panic("a quotient fits")
  "{F64.from_decimal(kept, exponent + extra)}"
}
