// Makes filters and their parts from roots that are written as in the form.
import ../biquad { Biquad }
import ../cascade { Cascade }
import ../filter { Decibels, Filter, Gain, Headroom }
import ../fixed { WordLength }
import ../pairing { Section }
import ../roots

pub fn section_of(poles: Str, zeros: Str = "") -> Section {
  Section { poles: roots.parse(poles), zeros: roots.parse(zeros) }
}

pub fn biquad_of(poles: Str, zeros: Str = "", gain: F64 = 1.0, bits: WordLength = 16) -> Biquad {
  Biquad(section_of(poles, zeros), gain, bits)
}

pub fn filter_of(
  poles: Str,
  zeros: Str = "",
  gain: Gain? = none,
  bits: WordLength = 16,
  headroom: Headroom = 6,
) -> Filter {
  Filter { poles: roots.parse(poles), zeros: roots.parse(zeros), word_length: bits, headroom, gain }
}

pub fn cascade_of(
  poles: Str,
  zeros: Str = "",
  gain: Gain? = none,
  bits: WordLength = 16,
) -> Cascade {
  cascade.build(filter_of(poles, zeros, gain, bits))
}

// Whether this may be reported for a true error that's `cut`, when cut to three decimals.
pub fn is_reported_for(error: Decibels?, cut: Decibels) -> Bool {
  error is some(it) and cut <= it <= cut + 0.011
}
