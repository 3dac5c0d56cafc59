// What the pages say about a design's tolerance, headroom and stages, and the notes that they
// share.
import markup
import ../cascade { Cascade }
import ../deviation { Deviation }
import ../filter { Decibels, Filter }

// Every page that gives a peak has this.
pub const peak_note: Html =
  "<p>Peaks are for steady tones. A step or other sudden change can go higher.</p>"

pub const margin_note: Html = """
  <p class="note">The margin at risk is about how far a pole's radius can move when each coefficient
  is off by half a step, as a share of its distance from the unit circle.</p>
  """

pub fn tolerance_notice(filter: Filter, found: Deviation?) -> Html {
  worst = found else return """
    <p class="notice bad"><b>Not within tolerance.</b>
    The rounded filter is unstable or silent, so it has no error to measure.</p>
    """

  details: Html = """
    The error is {worst.error} dB, and is worst at the frequency {worst.frequency.without_exponent()}.
    The tolerance is {filter.tolerance} dB.
    """

  if deviation.is_within(worst.error, filter.tolerance) {
    "<p class='notice good'><b>Within tolerance.</b> {details}</p>"
  } else {
    "<p class='notice bad'><b>Not within tolerance.</b> {details}</p>"
  }
}

pub fn headroom_notice(filter: Filter, built: Cascade) -> Html {
  // Only a filter that doesn't work has no choice of ordering.
  choice = built.choice else return """
    <p class="notice bad"><b>The rounded filter doesn't work.</b> Rounding to {filter.word_length}
    bits leaves a stage unstable or silent, and no ordering can mend that.</p>
    """

  peak = Decibels.units(choice.peak)
  if not choice.fits {
    return """
      <p class="notice bad"><b>No ordering fits the headroom.</b>
      The lowest achievable peak is {peak} dB, in the order below.</p>
      """
  }

  var notice: Html = """
    <p class="notice good"><b>Every node is within the headroom.</b>
    The highest peak is {peak} dB, in the order below.</p>
    """

  if built.stages.any(stage => not stage.saturated().is_empty()) {
    notice.add(
      "<p class='notice'>But a coefficient saturates, so the response may be far from the ideal one.</p>"
    )
  }

  notice
}

pub fn stage_warnings(filter: Filter, built: Cascade, position: Size) -> List<Text> {
  stage = built.stages[position]
  var found = List<Text>()
  if not stage.is_stable() {
    found.push("Unstable: a rounded pole isn't inside the unit circle.")
  }

  if stage.is_silent() { found.push("Silent: the numerator rounds to zero.") }
  for name in stage.saturated() { found.push("{name} saturates.") }
  if built.node_peak(position) is some(peak) and peak > filter.headroom {
    found.push("Clips: {peak - filter.headroom} dB over the headroom.")
  }

  found
}
