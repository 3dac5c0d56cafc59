// The page that shows one stage's poles, coefficients and response.
import markup
import ../analysis { Analysis }
import ../biquad { Biquad }
import ../filter { Filter }
import ../fixed
import ../plot
import ../sensitivity { Pole }
import ./formatting { decibels, decimals, lines, number, percent, point, zeros_of }
import ./notices { margin_note, peak_note, stage_warnings }

pub fn html(id: Str, filter: Filter, found: Analysis, position: Size) -> Html {
  built = found.cascade
  stage = built.stages[position]
  var warnings = List<Html>()
  for warning in stage_warnings(filter, built, position) {
    warnings.push("<p class='notice bad'>{warning}</p>")
  }

  """
    {stage_links(id, built.stages.size, position)}
    {warnings}
    <p>Peak gain at this stage's output: {decibels(built.node_peak(position))}.
    The headroom is {filter.headroom} dB.</p>
    {peak_note}
    <p>Error if this stage alone were rounded: {decibels(found.stage_errors[position])}.</p>
    <h2>Poles</h2>
    {pole_table(sensitivity.poles_of(stage))}
    <div class="figures">{plot.plane([stage])}{plot.close_up(stage)}</div>
    <h2>Zeros</h2>
    <p>{lines(zeros_of(stage))}</p>
    <h2>Coefficients</h2>
    {coefficient_table(stage)}
    <h2>Response</h2>
    {plot.linear_chart(found.linear_curves, position, filter.headroom)}
    """
}

fn stage_links(id: Str, count: Size, current: Size) -> Html {
  var links: List<Html> = ["<a href='/designs/{id}'>All stages</a>"]
  for position in 0..count {
    label = position + 1
    links.push(
      if position == current {
        " <b>{label}</b>"
      } else {
        " <a href='/designs/{id}/stages/{label}'>{label}</a>"
      }
    )
  }

  "<nav>{links}</nav>"
}

fn pole_table(poles: [Pole]) -> Html {
  if poles.is_empty() { return "<p>None</p>" }
  var rows = List<Html>()
  for pole in poles {
    slopes: Html = match pole.slopes {
      some(slope) => "<td>{number(slope.by_a1)}</td><td>{number(slope.by_a2)}</td>"
      none => "<td colspan='2'>Unbounded at a double pole</td>"
    }

    rows.push("""
      <tr><td>{point(pole.ideal)}</td><td>{point(pole.rounded)}</td>
      <td>{pole.ideal.radius().to_fixed(10)}</td><td>{pole.rounded.radius().to_fixed(10)}</td>
      <td>{number(pole.ideal.distance(pole.rounded))}</td>
      {slopes}<td>{percent(pole.margin_at_risk())}</td></tr>
      """)
  }

  """
    <table>
    <tr><th>Ideal</th><th>Rounded</th><th>Ideal radius</th><th>Rounded radius</th><th>Moved by</th>
    <th>∂r/∂a1</th><th>∂r/∂a2</th><th>Margin at risk</th></tr>
    {rows}
    </table>
    {margin_note}
    """
}

fn coefficient_table(stage: Biquad) -> Html {
  var rows = List<Html>()
  for (name, it) in stage.coefficients() {
    value = fixed.value_of(it.word, stage.bits)
    rows.push("""
      <tr><th>{name}</th><td>{decimals(it.ideal, 10)}</td><td>{decimals(value, 10)}</td>
      <td>{it.word}</td><td>{number(value - it.ideal)}</td></tr>
      """)
  }

  """
    <table><tr><th></th><th>Ideal</th><th>Rounded</th><th>Word</th><th>Error</th></tr>{rows}</table>
    <p class="note">y[n] = b0 x[n] + b1 x[n−1] + b2 x[n−2] − a1 y[n−1] − a2 y[n−2]</p>
    """
}
