import server/scenarios { anonymous }
import ./form { Fields }
import ./main { with_server }
import ./testing/client { fitting_peak, saved, words_of }
import ./testing/forms { lowpass, tone }

// Returns each section as "poles / zeros", in alphabetical order.
fn paired(poles: Str, zeros: Str) -> List<Text> {
  found = sections(roots.parse(poles), roots.parse(zeros))
  found.map(it => "{roots.format(it.poles)} / {roots.format(it.zeros)}".replace("\n", " ")).sorted()
}

test "each zero pair gets its nearest pole pair, in whatever order they're listed" {
  poles = each("0.8±0.4j, -0.5±0.5j, 0.1±0.9j", "0.1±0.9j, 0.8±0.4j, -0.5±0.5j")
  expect paired(poles, "±1j, -1, -1, 0.8±0.6j")
    == ["-0.5±0.5j / -1 -1", "0.1±0.9j / 0±1j", "0.8±0.4j / 0.8±0.6j"]
}

test "of two zero pairs that want one pole pair, the nearer gets it" {
  expect paired("0.8±0.4j, -0.5±0.5j", "0.6±0.8j, 0.8±0.6j")
    == ["-0.5±0.5j / 0.6±0.8j", "0.8±0.4j / 0.8±0.6j"]
}

test "a pair is as near as its nearer root" {
  expect paired("-0.9, 0.9, 0.5±0.1j", "0.95") == ["-0.9 0.9 / 0.95", "0.5±0.1j / "]
}

test "real roots are paired with their neighbors" {
  expect paired("0.9, -0.8, 0.7, -0.6, 0.95", "1, -1, 1, -1")
    == ["-0.8 -0.6 / -1 -1", "0.7 0.9 / ", "0.95 / 1 1"]
}

test "without a tie, nearness alone decides, however lopsided the sections are" {
  expect paired("0.9, -0.8±0.1j", "-1, 0.95±0.05j") == ["-0.8±0.1j / -1", "0.9 / 0.95±0.05j"]
}

test "a zero that's nearer by the least amount beats one that would balance the section" {
  expect paired("0.5, -0.5±0.5j", "0.75, 0.75, 0.7500000000000001")
    == ["-0.5±0.5j / 0.7500000000000001", "0.5 / 0.75 0.75"]
}

test "the zero pair that loses a tie takes the nearest poles that are left" {
  expect paired("-0.5, -0.5, 0.5", "0, 0.5±0.5j") == ["-0.5 -0.5 / 0.5±0.5j", "0.5 / 0"]
}

test "zeros at 0 and at -0 are at one place" {
  expect sections(roots.parse("0.1, 0.5±0.5j"), roots.parse(each("0, 0, -0", "-0, -0, 0")))
    .all(it => is_balanced(it.poles, it.zeros))
}

// The first section takes a negative gain's sign, so this order shows in the download.
test "balance doesn't reorder equally near matches that want different pairs" {
  found = sections(roots.parse("-0.5, -0.25, 0.5±0.5j"), roots.parse("-0.75, 0.5±0.75j"))
  expect found.map(it => roots.format(it.zeros)) == ["-0.75", "0.5±0.75j"]
}

test "tied, spare and missing roots all find a section" {
  expect paired("0.5±0.5j, 0.5±0.5j", "-1, -1, -1") == ["0.5±0.5j / -1", "0.5±0.5j / -1 -1"]
  expect paired("0.5", "±1j, 1, 1") == [" / 0±1j", "0.5 / 1 1"]
  expect paired("", "-1") == [" / -1"] and paired("", "") == []
}

test "there are no more sections than the filter's order needs" (poles: [Root], zeros: [Root]) {
  order = max(poles.sum(root => root.count()), zeros.sum(root => root.count()))
  expect sections(poles, zeros).size == order.ceil_div(2)
}

// On so coarse a grid ties are common, and squared distances are exact.
type Across = Int where -2 <= it <= 2
type Up = Int where 0 <= it <= 2
type Places = List<(Across, Up)> where it.size <= 8

fn on_grid(places: Places) -> List<Root> {
  places.map(((re, im)) => {
    if im == 0 { Root.real(F64(re) / 4.0) } else { Root.conjugates(F64(re) / 4.0, F64(im) / 4.0) }
  })
}

// Ranks a match by its squared distance, and then by whether it's lopsided. Lower is better.
fn rank(poles: [Root], zeros: [Root]) -> (F64, Bool) {
  pole_points = poles.flat_map(pole => pole.points())
  zero_points = zeros.flat_map(zero => zero.points())
  squares = pole_points.flat_map(pole => {
    zero_points.map(zero => (pole.re - zero.re).powi(2) + (pole.im - zero.im).powi(2))
  })

  (squares.min() else F64.infinity(), pole_points.size != zero_points.size)
}

test "pairs are as far apart as their nearest roots, in a straight line" {
  expect gap(roots.parse("-0.5, 0.125"), [:conjugates(0.5, each(0.5, -0.5))])
    == 0.625.ordered_bits()
  expect gap(roots.parse("0.5±0.25j"), roots.parse("0.5±1j")) == 0.75.ordered_bits()
}

test "no poles and zeros would both be better matched with each other" (
  poles: Places,
  zeros: Places,
) {
  found = sections(on_grid(poles), on_grid(zeros))
  for one in found {
    for other in found {
      best_held = min(rank(one.poles, one.zeros), rank(other.poles, other.zeros))
      expect best_held <= rank(one.poles, other.zeros)
    }
  }
}

test "a third-order high-pass filter has a first-order stage and a second-order one, and fits"
    with scenarios {
  with_server(() => {
    path = saved(Fields {
      name: "Butterworth, 80 Hz at 48 kHz",
      poles: "0.98958248, 0.99473683±0.00902159j",
      zeros: "1, 1, 1",
      word_length: "24",
      headroom: "6",
    })

    expect fitting_peak(path).abs() <= 0.003
    [first, second] = words_of(path) else panic("there are two stages")
    expect first is [b0, b1, 0, -4_150_610, 0] and b1 == -b0
    expect second is [b0, _, b2, -8_344_457, 4_150_611] and b2 == b0
    expect anonymous().get("{path}/stages/1").contains("0.98958248")
  })
}

test "a fifth-order high-pass filter and a third-order low-pass one fit" with scenarios {
  with_server(() => {
    high = saved(Fields {
      ..lowpass,
      poles: "0.7265, 0.7608±0.1453j, 0.8682±0.2683j",
      zeros: "1, 1, 1, 1, 1",
      headroom: "3",
    })

    expect 0.47 <= fitting_peak(high) <= 0.48
    low = saved(Fields {
      ..lowpass,
      poles: "-0.5095, -0.6253±0.3934j",
      zeros: "-1, -1, -1",
      headroom: "3",
    })

    expect fitting_peak(low).abs() <= 0.003
  })
}

const byte_wide = Fields { ..lowpass, word_length: "8", headroom: "60", gain: "0.25" }

test "a lone pole that's equally near a lone zero and a zero pair gets the lone zero"
    with scenarios {
  with_server(() => {
    for poles in ["0.5, 0.5±0.625j", "0.5±0.625j, 0.5"] {
      path = saved(Fields { ..byte_wide, poles, zeros: "1, 1, 1", headroom: "6" })
      expect words_of(path) == [[32, -32, 0, -32, 0], [32, -64, 32, -64, 41]]
    }
  })
}

test "a lone zero that's equally near a lone pole and a pole pair gets the lone pole"
    with scenarios {
  with_server(() => {
    path = saved(Fields { ..byte_wide, poles: "0.75, 0.75, 0.75", zeros: "1, ±1j" })
    expect words_of(path) == [[32, -32, 0, -48, 0], [32, 0, 32, -96, 36]]
  })
}

test "a zero stays with its nearest pole, though a farther one would even out the stage"
    with scenarios {
  with_server(() => {
    path = saved(Fields { ..byte_wide, poles: "0.25, 0.75±0.25j", zeros: "1" })
    expect words_of(path) == [[32, 0, 0, -16, 0], [32, -32, 0, -96, 40]]
  })
}

test "a tie between equally even matches may leave its loser at a farther pole" with scenarios {
  with_server(() => {
    path = saved(Fields { ..tone, poles: "0.5±0.5j, -0.5±0.5j", zeros: "±0.75j, -1, -1", gain: "" })
    expect fitting_peak(path) == 3.418
  })
}
