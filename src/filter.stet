// A filter as its engineer designed it, in exact numbers.
import json { Json }
import ./fixed { WordLength }
import ./roots { Root, max_roots }

pub type Decibels = Decimal(3)
pub type Headroom = Decibels where 0 <= it <= 1000
pub type Tolerance = Decibels where 0.01 <= it <= 100
pub type Depth = Decibels where 1 <= it <= 120
pub type Gain = F64 where 0.0 < it.abs() <= 1e6

pub type Zeros = List<Root> where it.sum(root => root.count()) <= max_roots

// A pole on or outside the unit circle has no finite peak gain.
pub type Poles = Zeros where it.all(pole => pole.radius() < 1.0)

// Designs that were saved before these fields existed have them too, so they can't be changed.
pub const default_tolerance: Tolerance = 0.5
pub const default_depth: Depth = 20

// Its response is gain * product(1 - zero / z) / product(1 - pole / z).
pub data Filter is Json {
  poles: Poles,
  zeros: Zeros,
  word_length: WordLength,
  headroom: Headroom,
  gain: Gain? = none,                        // With none, the filter is scaled to peak at 0 dB.
  tolerance: Tolerance = default_tolerance,  // how far rounding may move the response
  depth: Depth = default_depth,              // how far under the peak that matters
} where poles.size + zeros.size > 0
