// The page that shows all of a design's stages, and whether it's within tolerance and fits.
import markup
import ../analysis { Analysis }
import ../filter { Filter }
import ../neediest
import ../plot
import ../sensitivity
import ./formatting { decibels, lines, number, percent, point, zeros_of }
import ./notices { headroom_notice, margin_note, peak_note, stage_warnings, tolerance_notice }

pub fn html(id: Str, filter: Filter, found: Analysis) -> Html {
  built = found.cascade
  download: Html = if built.works() {
    "<a href='/designs/{id}/coefficients.csv'>Download the coefficients</a>"
  } else {
    ""
  }

  """
    <nav><a href="/designs/{id}/edit">Edit</a>
    <a href="/designs/{id}/word-lengths">Compare word lengths</a> {download}</nav>
    {tolerance_notice(filter, found.deviation)}
    {headroom_notice(filter, built)}
    {peak_note}
    <p>Words of {filter.word_length} bits, with {filter.word_length - 2} after the binary point.
    The headroom is {filter.headroom} dB. Each stage has a gain of {number(built.stage_gain)}.</p>
    {stage_table(id, filter, found)}
    {margin_note}
    {error_note(filter)}
    {mark_note}
    <div class="figures">
    {plot.plane(built.stages)}
    {plot.linear_chart(found.linear_curves, built.stages.size - 1, filter.headroom)}
    {plot.log_chart(found.log_curves, found.floor_db, found.deviation?.frequency)}
    </div>
    """
}

fn stage_table(id: Str, filter: Filter, found: Analysis) -> Html {
  neediest_stage = neediest.stage_of(found)
  rows = List.filled_by(found.cascade.stages.size, position => {
    stage_row(id, filter, found, position, is_neediest: neediest_stage == position)
  })

  """
    <table>
    <tr><th></th><th>Ideal poles</th><th>Rounded poles</th><th>Zeros</th><th>Margin at risk</th>
    <th>Peak at output</th><th>Error alone</th><th></th></tr>
    {rows}
    </table>
    """
}

fn stage_row(id: Str, filter: Filter, found: Analysis, position: Size, is_neediest: Bool) -> Html {
  built = found.cascade
  stage = built.stages[position]
  poles = sensitivity.poles_of(stage)
  var remarks = stage_warnings(filter, built, position)
  if is_neediest { remarks.push("Needs more bits first.") }
  """
    <tr>
    <th><a href="/designs/{id}/stages/{position + 1}">Stage {position + 1}</a></th>
    <td>{lines(poles.map(pole => point(pole.ideal)))}</td>
    <td>{lines(poles.map(pole => point(pole.rounded)))}</td>
    <td>{lines(zeros_of(stage))}</td>
    <td>{lines(poles.map(pole => percent(pole.margin_at_risk())))}</td>
    <td>{decibels(built.node_peak(position))}</td>
    <td>{decibels(found.stage_errors[position])}</td>
    <td class="remarks">{lines(remarks)}</td>
    </tr>
    """
}

fn error_note(filter: Filter) -> Html {
  """
    <p class="note">The error is the most that rounding moves the filter's gain, at any frequency,
    down to a floor {filter.depth} dB under the ideal peak. A stage's is what that would be if it
    alone were rounded.</p>
    """
}

const mark_note: Html = """
  <p class="note">The stage that's marked for more bits is one that's unstable or silent, if
  there is one. Otherwise it has the largest error alone, of those that rounding changes, and
  errors of 0.01 dB or less count as equal. Among equals, the most margin at risk wins, and then
  the earliest stage.</p>
  """
