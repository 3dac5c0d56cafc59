// The designs that tests share, as they're typed in the form.
import ../filter { Filter }
import ../form { Fields }

pub fn filter_in(fields: Fields) -> Filter { fields.design().filter }

// A fourth-order low-pass filter.
pub const lowpass = Fields {
  name: "Lowpass",
  poles: "0.8±0.4j, 0.7±0.15j",
  zeros: "-1, -1, 0.28±0.96j",
  word_length: "16",
  headroom: "6",
}

// Its one pole pair rounds to 0.5±0.5j.
pub const coarse = Fields {
  name: "Coarse",
  poles: "0.5±0.51j",
  zeros: "-1, -1",
  word_length: "6",
  headroom: "12",
  gain: "0.25",
}

// Its gain is 4 at DC, which is 12.041 dB.
pub const loud = Fields { ..lowpass, poles: "0.75", zeros: "", gain: "1" }

// Its coefficients are exact from 3 bits up, and it fits and is within tolerance.
pub const tone = Fields { ..loud, name: "Tone", poles: "0.5", headroom: "20" }

// Neither of these works.
pub const unstable = Fields { ..loud, poles: "0.999", word_length: "8", headroom: "1000" }
pub const silent = Fields { ..loud, gain: "1e-9" }

// Its true error is 0.584 dB, or 0.284 dB with a depth of 3.
pub const smooth = Fields { ..loud, poles: "0.9", gain: "0.1", word_length: "8" }

// A high-pass filter, for 0.5 Hz at 500 Hz.
pub const baseline = Fields {
  ..lowpass,
  name: "Baseline",
  poles: "0.99555712±0.00442323j",
  zeros: "1, 1",
  gain: "0.99556697",
}

// A narrow low-pass filter, whose two stages both stray.
pub const narrow = Fields {
  ..lowpass,
  poles: "0.99493055±0.01203293j, 0.98796664±0.00494932j",
  zeros: "-1, -1, -1, -1",
  gain: "1.804e-9",
}

// Each differs from `first` or `strayed` in one field, so they'd share an answer if the cache left
// that out. `row` is its download's only row.
pub table Version | fields: Fields                      | row: Str {
  first           | loud                                | "1,16384,0,0,-12288,0,16,14,12.042,true,false,0.003,false"
  poles           | Fields { ..loud, poles: "0.5" }     | "1,16384,0,0,-8192,0,16,14,6.022,true,false,0.003,false"
  zeros           | Fields { ..loud, zeros: "0.75" }    | "1,16384,-12288,0,-12288,0,16,14,0.001,false,false,0.003,false"
  bits            | Fields { ..loud, word_length: "8" } | "1,64,0,0,-48,0,8,6,12.042,true,false,0.003,false"
  headroom        | Fields { ..loud, headroom: "13" }   | "1,16384,0,0,-12288,0,16,14,12.042,false,false,0.003,false"
  sign            | Fields { ..loud, gain: "-1" }       | "1,-16384,0,0,-12288,0,16,14,12.042,true,false,0.003,false"
  strayed         | smooth                              | "1,6,0,0,-58,0,8,6,0.001,false,false,0.586,true"
  tolerance       | Fields { ..smooth, tolerance: "1" } | "1,6,0,0,-58,0,8,6,0.001,false,false,0.586,false"
  depth           | Fields { ..smooth, depth: "3" }     | "1,6,0,0,-58,0,8,6,0.001,false,false,0.287,false"
}

// Poles for Tone, and the a1 that each gets.
pub table TonePole | typed: Str | a1: Int {
  low              | "0.25"     | -4096
  middle           | "0.5"      | -8192
  high             | "0.75"     | -12_288
}
