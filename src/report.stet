// The pages that show a design: one for the whole cascade, one for each stage, and one that
// compares word lengths.
import markup
import ./analysis { Analysis }
import ./biquad { Biquad }
import ./filter { Filter }
import ./fixed
import ./neediest
import ./plot
import ./report/formatting { decibels, decimals, line, lines, number, percent, point, zeros_of }
import ./report/notices {
  headroom_notice, margin_note, peak_note, stage_warnings, tolerance_notice,
}
import ./sensitivity { Pole }
import ./word_lengths { Advice, Trial }

pub fn overview(id: Str, filter: Filter, found: Analysis) -> Html {
  built = found.cascade
  weakest = neediest.stage_of(found)
  var rows = List<Html>()
  for position, stage in built.stages {
    poles = sensitivity.poles_of(stage)
    var remarks = stage_warnings(filter, built, position)
    if weakest == position { remarks.push("Needs more bits first.") }
    rows.push("""
      <tr>
      <th><a href="/designs/{id}/stages/{position + 1}">Stage {position + 1}</a></th>
      <td>{lines(poles.map(pole => point(pole.ideal)))}</td>
      <td>{lines(poles.map(pole => point(pole.rounded)))}</td>
      <td>{lines(zeros_of(stage))}</td>
      <td>{lines(poles.map(pole => percent(pole.margin_at_risk())))}</td>
      <td>{decibels(built.node_peak(position))}</td>
      <td>{decibels(found.stage_errors[position])}</td>
      <td class="remarks">{lines(remarks)}</td>
      </tr>
      """)
  }

  download: Html = if built.works() {
    "<a href='/designs/{id}/coefficients.csv'>Download the coefficients</a>"
  } else {
    ""
  }

  """
    <nav><a href="/designs/{id}/edit">Edit</a>
    <a href="/designs/{id}/word-lengths">Compare word lengths</a> {download}</nav>
    {tolerance_notice(filter, found.deviation)}
    {headroom_notice(filter, built)}
    {peak_note}
    <p>Words of {filter.word_length} bits, with {filter.word_length - 2} after the binary point.
    The headroom is {filter.headroom} dB. Each stage has a gain of {number(built.stage_gain)}.</p>
    <table>
    <tr><th></th><th>Ideal poles</th><th>Rounded poles</th><th>Zeros</th><th>Margin at risk</th>
    <th>Peak at output</th><th>Error alone</th><th></th></tr>
    {rows}
    </table>
    {margin_note}
    <p class="note">The error is the most that rounding moves the filter's gain, at any frequency,
    down to a floor {filter.depth} dB under the ideal peak. A stage's is what that would be if it
    alone were rounded.</p>
    <p class="note">The stage that's marked for more bits is one that's unstable or silent, if
    there is one. Otherwise it has the largest error alone, of those that rounding changes, and
    errors of 0.01 dB or less count as equal. Among equals, the most margin at risk wins, and then
    the earliest stage.</p>
    <div class="figures">
    {plot.plane(built.stages)}
    {plot.linear_chart(found.linear_curves, built.stages.size - 1, filter.headroom)}
    {plot.log_chart(found.log_curves, found.floor_db, found.deviation?.frequency)}
    </div>
    """
}

pub fn stage_page(id: Str, filter: Filter, found: Analysis, position: Size) -> Html {
  built = found.cascade
  stage = built.stages[position]
  var notices = List<Html>()
  for warning in stage_warnings(filter, built, position) {
    notices.push("<p class='notice bad'>{warning}</p>")
  }

  """
    {stage_links(id, built.stages.size, position)}
    {notices}
    <p>Peak gain at this stage's output: {decibels(built.node_peak(position))}.
    The headroom is {filter.headroom} dB.</p>
    {peak_note}
    <p>Error if this stage alone were rounded: {decibels(found.stage_errors[position])}.</p>
    <h2>Poles</h2>
    {pole_table(sensitivity.poles_of(stage))}
    <div class="figures">{plot.plane([stage])}{plot.close_up(stage)}</div>
    <h2>Zeros</h2>
    <p>{lines(zeros_of(stage))}</p>
    <h2>Coefficients</h2>
    {coefficient_table(stage)}
    <h2>Response</h2>
    {plot.linear_chart(found.linear_curves, position, filter.headroom)}
    """
}

fn stage_links(id: Str, count: Size, current: Size) -> Html {
  var links: List<Html> = ["<a href='/designs/{id}'>All stages</a>"]
  for position in 0..count {
    label = position + 1
    links.push(
      if position == current {
        " <b>{label}</b>"
      } else {
        " <a href='/designs/{id}/stages/{label}'>{label}</a>"
      }
    )
  }

  "<nav>{links}</nav>"
}

fn pole_table(poles: [Pole]) -> Html {
  if poles.is_empty() { return "<p>None</p>" }
  var rows = List<Html>()
  for pole in poles {
    slopes: Html = match pole.slopes {
      some(slope) => "<td>{number(slope.by_a1)}</td><td>{number(slope.by_a2)}</td>"
      none => "<td colspan='2'>Unbounded at a double pole</td>"
    }

    rows.push("""
      <tr><td>{point(pole.ideal)}</td><td>{point(pole.rounded)}</td>
      <td>{pole.ideal.radius().to_fixed(10)}</td><td>{pole.rounded.radius().to_fixed(10)}</td>
      <td>{number(pole.ideal.distance(pole.rounded))}</td>
      {slopes}<td>{percent(pole.margin_at_risk())}</td></tr>
      """)
  }

  """
    <table>
    <tr><th>Ideal</th><th>Rounded</th><th>Ideal radius</th><th>Rounded radius</th><th>Moved by</th>
    <th>∂r/∂a1</th><th>∂r/∂a2</th><th>Margin at risk</th></tr>
    {rows}
    </table>
    {margin_note}
    """
}

fn coefficient_table(stage: Biquad) -> Html {
  var rows = List<Html>()
  for (name, it) in stage.coefficients() {
    value = fixed.value_of(it.word, stage.bits)
    rows.push("""
      <tr><th>{name}</th><td>{decimals(it.ideal, 10)}</td><td>{decimals(value, 10)}</td>
      <td>{it.word}</td><td>{number(value - it.ideal)}</td></tr>
      """)
  }

  """
    <table><tr><th></th><th>Ideal</th><th>Rounded</th><th>Word</th><th>Error</th></tr>{rows}</table>
    <p class="note">y[n] = b0 x[n] + b1 x[n−1] + b2 x[n−2] − a1 y[n−1] − a2 y[n−2]</p>
    """
}

pub fn word_length_page(id: Str, filter: Filter, trials: [Trial]) -> Html {
  var rows = List<Html>()
  for it in trials {
    mark = if it.word_length == filter.word_length { " (saved)" } else { "" }
    outcome: Html = if it.passes() { "<b class='passes'>Passes.</b>" } else { lines(reasons(it)) }
    note: Html = if it.saturates { line("A coefficient saturates.") } else { "" }
    rows.push("""
      <tr><th>{it.word_length}{mark}</th><td>{decibels(it.error)}</td><td>{decibels(it.peak)}</td>
      <td class="remarks">{outcome}{note}</td></tr>
      """)
  }

  """
    <nav><a href="/designs/{id}">Show the saved design</a> <a href="/designs/{id}/edit">Edit</a></nav>
    {advice_notice(word_lengths.advise(trials))}
    <p>To pass, the rounded filter has to work, fit the headroom of {filter.headroom} dB, and have an
    error of at most {filter.tolerance} dB, down to a floor {filter.depth} dB under the ideal peak.</p>
    {peak_note}
    <table>
    <tr><th>Bits</th><th>Error</th><th>Lowest achievable peak</th><th></th></tr>
    {rows}
    </table>
    """
}

// Every reason why a word length doesn't pass. A filter that doesn't work has nothing to measure.
fn reasons(trial: Trial) -> List<Text> {
  var found = List<Text>()
  if trial.is_unstable { found.push("Doesn't work: a stage is unstable.") }
  if trial.is_silent { found.push("Doesn't work: a stage is silent.") }
  if not trial.works() { return found }
  if not trial.fits { found.push("Doesn't fit the headroom.") }
  if not trial.is_within_tolerance { found.push("Not within tolerance.") }
  found
}

fn advice_notice(advice: Advice) -> Html {
  match advice {
    :passes(shortest, failures) => {
      longer = if shortest == fixed.max_bits {
        ""
      } else if failures.is_empty() {
        " Every longer one passes too."
      } else {
        " Longer ones that don't pass: {failures.map(bits => "{bits}").join(", ")}."
      }

      "<p class='notice good'><b>The shortest word length that passes is {shortest} bits.</b>{longer}</p>"
    }
    :none_passes(within) => {
      nearest = if within is some(bits) {
        "The shortest that's within tolerance is {bits} bits, but it doesn't fit the headroom."
      } else {
        "None is within tolerance."
      }

      "<p class='notice bad'><b>No word length passes.</b> {nearest}</p>"
    }
  }
}
