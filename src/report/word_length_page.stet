// The page that compares word lengths.
import markup
import ../filter { Filter }
import ../fixed
import ../word_lengths { Advice, Trial }
import ./formatting { decibels, line, lines }
import ./notices { peak_note }

pub fn html(id: Str, filter: Filter, trials: [Trial]) -> Html {
  var rows = List<Html>()
  for it in trials {
    mark = if it.word_length == filter.word_length { " (saved)" } else { "" }
    outcome: Html = if it.passes() { "<b class='passes'>Passes.</b>" } else { lines(reasons(it)) }
    note: Html = if it.saturates { line("A coefficient saturates.") } else { "" }
    rows.push("""
      <tr><th>{it.word_length}{mark}</th><td>{decibels(it.error)}</td><td>{decibels(it.peak)}</td>
      <td class="remarks">{outcome}{note}</td></tr>
      """)
  }

  """
    <nav><a href="/designs/{id}">Show the saved design</a> <a href="/designs/{id}/edit">Edit</a></nav>
    {advice_notice(word_lengths.advise(trials))}
    <p>To pass, the rounded filter has to work, fit the headroom of {filter.headroom} dB, and have an
    error of at most {filter.tolerance} dB, down to a floor {filter.depth} dB under the ideal peak.</p>
    {peak_note}
    <table>
    <tr><th>Bits</th><th>Error</th><th>Lowest achievable peak</th><th></th></tr>
    {rows}
    </table>
    """
}

// Every reason why a word length doesn't pass. A filter that doesn't work has nothing to measure.
fn reasons(trial: Trial) -> List<Text> {
  var found = List<Text>()
  if trial.is_unstable { found.push("Doesn't work: a stage is unstable.") }
  if trial.is_silent { found.push("Doesn't work: a stage is silent.") }
  if not trial.works() { return found }
  if not trial.fits { found.push("Doesn't fit the headroom.") }
  if not trial.is_within_tolerance { found.push("Not within tolerance.") }
  found
}

fn advice_notice(advice: Advice) -> Html {
  match advice {
    :passes(shortest, failures) => {
      longer = if shortest == fixed.max_bits {
        ""
      } else if failures.is_empty() {
        " Every longer one passes too."
      } else {
        " Longer ones that don't pass: {failures.map(bits => "{bits}").join(", ")}."
      }

      "<p class='notice good'><b>The shortest word length that passes is {shortest} bits.</b>{longer}</p>"
    }
    :none_passes(within) => {
      nearest = if within is some(bits) {
        "The shortest that's within tolerance is {bits} bits, but it doesn't fit the headroom."
      } else {
        "None is within tolerance."
      }

      "<p class='notice bad'><b>No word length passes.</b> {nearest}</p>"
    }
  }
}
