// Chooses the stage that needs more bits first.
import ./analysis { Analysis }
import ./biquad { Biquad }
import ./filter { Decibels, Filter }
import ./fixed
import ./sensitivity

// Even a stage that rounding doesn't change may be reported to have this much error.
const negligible: Decibels = 0.01

// Returns the stage's position, or none if rounding changes no stage.
pub fn stage_of(found: Analysis) -> Size? {
  stages = found.cascade.stages
  worst_stages(stages, found.stage_errors).max_by(at => margin_at_risk(stages[at]))
}

// The positions of the stages that rounding harms most, in order. A stage that doesn't work
// has no error. One with a real error counts as changed even if its words are exact, since working
// out its coefficients in floats has rounded them too.
fn worst_stages(stages: [Biquad], errors: [Decibels?]) -> List<Size> {
  require errors.size == stages.size

  claim every at in result { at < stages.size }
  claim if errors.has(none) {
    result.size > 0 and every at in result { errors[at] is none }
  }

  claim if not errors.has(none) {
    every at in result {
      errors[at] is some(own)
        and every error in errors { error is some(it) and it <= max(own, 0.01) }
    }
  }

  claim every at in result { not is_left_alone(stages[at], errors[at]) }
  claim if result.is_empty() {
    every at, it in stages { is_left_alone(it, errors[at]) }
  }

  positions: List<Size> = List.filled_by(stages.size, at => at)
  if errors.has(none) { return positions.filter(at => errors[at] is none) }
  if errors.filter_map(error => error).max() is some(largest) and largest > negligible {
    return positions.filter(at => errors[at] == largest)
  }

  positions.filter(at => not stages[at].is_exact())
}

fn margin_at_risk(stage: Biquad) -> F64 {
  sensitivity.poles_of(stage).map(pole => pole.margin_at_risk()).max() else 0.0
}

// Whether the stage's words are its coefficients, and its error could be nothing.
spec fn is_left_alone(stage: Biquad, error: Decibels?) -> Bool {
  error is some(it)
    and it <= 0.01
    and every coefficient in [stage.b0, stage.b1, stage.b2, stage.a1, stage.a2] {
      fixed.value_of(coefficient.word, stage.bits) == coefficient.ideal
    }
}

// What someone who widens the marked stage relies on.
pub proof fn mark_can_be_trusted(filter: Filter) {
  // A stage that doesn't work is never passed over for one that does.
  claim if analysis.analyze(filter) returns found and stage_of(found) returns marked {
    found.cascade.is_working() or (marked is some(at) and not found.cascade.stages[at].is_working())
  }

  // Otherwise no error that's over 0.01 dB is over the marked stage's.
  claim if analysis.analyze(filter) returns found
      and stage_of(found) returns some(marked)
      and found.cascade.is_working() {
    found.stage_errors[marked] is some(own)
      and every error in found.stage_errors { error is some(it) and it <= max(own, 0.01) }
  }

  // The mark is on a stage that rounding changes, and is only missing if there's none.
  claim if analysis.analyze(filter) returns found and stage_of(found) returns marked {
    match marked {
      some(at) => not is_left_alone(found.cascade.stages[at], found.stage_errors[at])
      none => every at, it in found.cascade.stages { is_left_alone(it, found.stage_errors[at]) }
    }
  }
}
