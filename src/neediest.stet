// Chooses the stage that needs more bits first.
import ./analysis { Analysis }
import ./biquad { Biquad }
import ./filter { Decibels, Filter }
import ./fixed
import ./sensitivity

// The position of the stage that has the pole with the most margin at risk.
pub fn stage_of(found: Analysis) -> Size? {
  var risks = List<(Size, F64)>()
  for position, stage in found.cascade.stages {
    for pole in sensitivity.poles_of(stage) { risks.push((position, pole.margin_at_risk())) }
  }

  (position, _) = try risks.max_by(((_, risk)) => risk)
  position
}

spec fn works(stage: Biquad) -> Bool { stage.is_stable() and not stage.is_silent() }

// Whether the stage's words are its coefficients, and its error could be nothing.
spec fn is_left_alone(stage: Biquad, error: Decibels?) -> Bool {
  error is some(it)
    and it <= 0.01
    and every coefficient in [stage.b0, stage.b1, stage.b2, stage.a1, stage.a2] {
      fixed.value_of(coefficient.word, stage.bits) == coefficient.ideal
    }
}

// What someone who widens the marked stage relies on.
pub proof fn mark_can_be_trusted(filter: Filter) {
  // A stage that's unstable or silent is never passed over for one that works.
  claim if analysis.analyze(filter) returns found and stage_of(found) returns marked {
    found.cascade.stages.all(it => works(it))
      or (marked is some(at) and not works(found.cascade.stages[at]))
  }

  // Otherwise no error that's over 0.01 dB is over the marked stage's.
  claim if analysis.analyze(filter) returns found
      and stage_of(found) returns some(marked)
      and found.cascade.stages.all(it => works(it)) {
    found.stage_errors[marked] is some(own)
      and every error in found.stage_errors { error is some(it) and it <= max(own, 0.01) }
  }

  // The mark is on a stage that rounding changes, and is only missing if there's none.
  claim if analysis.analyze(filter) returns found and stage_of(found) returns marked {
    match marked {
      some(at) => not is_left_alone(found.cascade.stages[at], found.stage_errors[at])
      none => every at, it in found.cascade.stages { is_left_alone(it, found.stage_errors[at]) }
    }
  }
}
