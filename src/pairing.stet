// Divides a filter's roots among second-order sections.
import json { Json }
import ./roots { Root }

// Each list is a *pair*: a conjugate pair, or up to two real roots.
pub data Section is Json { poles: List<Root>, zeros: List<Root> }

pub spec fn is_pair(pair: [Root]) -> Bool {
  pair.size <= 1 or (pair.size == 2 and pair[0] is :real(_) and pair[1] is :real(_))
}

// How many roots there are, counting conjugates.
pub spec fn order_of(all: [Root]) -> Int { all.sum(root => root.count()) }

pub spec fn is_at_one_real_place(all: [Root]) -> Bool {
  every root in all { root is :real(_) and identical(root, all[0]) }
}

// Gives each zero pair the nearest pole pair. Where two want the same one, the nearer gets it. If
// they're equally near, a match that's *balanced*, with as many zeros as poles, is made first.
pub fn sections(poles: [Root], zeros: [Root]) -> List<Section> {
  // Every root is in the sections exactly as often as it's in the design.
  claim every root: Root {
    result.sum(section => section.poles.count_of(root)) == poles.count_of(root)
  }

  claim every root: Root {
    result.sum(section => section.zeros.count_of(root)) == zeros.count_of(root)
  }

  claim every section in result { is_pair(section.poles) and is_pair(section.zeros) }

  claim result.size == (max(order_of(poles), order_of(zeros)) + 1) / 2

  // No zero pair misses a nearer pole pair that it could have had.
  claim every own in result {
    every other in result { not misses_nearer_poles(own, other) }
  }

  // No tie is settled against a balanced match.
  claim every own in result {
    every other in result { not is_passed_over(other, own) }
  }

  // A filter such as a Butterworth high-pass never gets a lopsided section.
  claim if order_of(poles) == order_of(zeros) and is_at_one_real_place(zeros) {
    every section in result { order_of(section.poles) == order_of(section.zeros) }
  }

  var pole_pairs = in_pairs(poles), zero_pairs = in_pairs(zeros)
  count = max(pole_pairs.size, zero_pairs.size)
  pad(edit pole_pairs, count)
  pad(edit zero_pairs, count)
  line_up(edit pole_pairs, edit zero_pairs)
  found = joined(pole_pairs, zero_pairs)
  prove every p in 0..count {
    every z in 0..count { not is_passed_over(found[p], found[z]) }
  } by {
    prove not goes_before(pole_pairs, zero_pairs, p, z, min(p, z), min(p, z))
  }

  prove if order_of(poles) == order_of(zeros) and is_at_one_real_place(zeros) {
    every section in found { order_of(section.poles) == order_of(section.zeros) }
  } by {
    if zeros.size > 0 { all_balance(found, zeros[0]) }
  }

  found
}

// Whether another section's poles are nearer to these zeros, both than the poles that these have
// and than they are to their own zeros.
pub spec fn misses_nearer_poles(own: Section, other: Section) -> Bool {
  apart = gap(other.poles, own.zeros)
  apart < gap(own.poles, own.zeros) and apart < gap(other.poles, other.zeros)
}

// Whether one section's poles would balance another's zeros, and neither has a match that's nearer,
// or as near and balanced.
pub spec fn is_passed_over(with_poles: Section, with_zeros: Section) -> Bool {
  apart = gap(with_poles.poles, with_zeros.zeros)
  order_of(with_poles.poles) == order_of(with_zeros.zeros)
    and would_give_way(with_poles, apart)
    and would_give_way(with_zeros, apart)
}

spec fn would_give_way(section: Section, apart: u64) -> Bool {
  own = gap(section.poles, section.zeros)
  apart < own or (apart == own and order_of(section.poles) != order_of(section.zeros))
}

// A section that's short of a zero would mean another with one to spare, and those two would swap.
proof fn all_balance(found: [Section], place: Root) {
  require every it in found {
    1 <= order_of(it.poles) <= 2 and 1 <= order_of(it.zeros) <= 2
  }

  require found.sum(it => order_of(it.poles)) == found.sum(it => order_of(it.zeros))
  require every it in found {
    every zero in it.zeros { identical(zero, place) }
  }

  require every own in found {
    every other in found { not is_passed_over(other, own) }
  }

  claim every it in found { order_of(it.poles) == order_of(it.zeros) }

  // The zeros are all at one place, so every match for a section's poles is a tie.
  prove every a in found {
    every b in found { gap(a.poles, a.zeros) == gap(a.poles, b.zeros) }
  } by {
    is_no_farther(a.poles, a.zeros, b.zeros, place)
  }

  prove (every it in found { order_of(it.poles) <= order_of(it.zeros) })
    or (every it in found { order_of(it.poles) >= order_of(it.zeros) })
}

proof fn is_no_farther(poles: [Root], zeros: [Root], others: [Root], place: Root) {
  require zeros.size > 0 and identical(zeros[0], place)
  require every zero in others { identical(zero, place) }

  claim gap(poles, zeros) <= gap(poles, others)
}

spec fn times_in(pairs: [List<Root>], root: Root) -> Int { pairs.sum(pair => pair.count_of(root)) }

fn pad(edit pairs: List<List<Root>>, count: Size) {
  claim every root: Root { times_in(pairs, root) == times_in(old pairs, root) }
  claim every pair in pairs { pair.is_empty() or (old pairs).has(pair) }
  claim if count <= (old pairs).size { identical(pairs, old pairs) }

  while pairs.size < count { pairs.push([]) }
}

fn joined(poles: [List<Root>], zeros: [List<Root>]) -> List<Section> {
  require poles.size == zeros.size

  claim every root: Root {
    result.sum(section => section.poles.count_of(root)) == times_in(poles, root)
  }

  claim every root: Root {
    result.sum(section => section.zeros.count_of(root)) == times_in(zeros, root)
  }

  claim result.sum(section => order_of(section.poles)) == poles.sum(pair => order_of(pair))
  claim result.sum(section => order_of(section.zeros)) == zeros.sum(pair => order_of(pair))
  claim result.size == poles.size
  claim every at, section in result {
    identical(section.poles, poles[at]) and identical(section.zeros, zeros[at])
  }

  List.filled_by(poles.size, i => Section { poles: poles[i], zeros: zeros[i] })
}

// Pairs the real roots with their neighbors along the real axis, from the left.
fn in_pairs(all: [Root]) -> List<List<Root>> {
  claim every root: Root { times_in(result, root) == all.count_of(root) }

  claim every pair in result { is_pair(pair) and 1 <= order_of(pair) <= 2 }
  claim result.sum(pair => order_of(pair)) == order_of(all)
  claim result.size == (order_of(all) + 1) / 2
  claim every pair in result {
    every root in pair {
      any it in all { identical(it, root) }
    }
  }

  sorted = all.sorted_by(root => root.upper().re)
  var pairs = List<List<Root>>(), reals = List<Root>()
  for at, next in sorted {
    invariant every root: Root {
      times_in(pairs, root) + reals.count_of(root) == sorted[..at].count_of(root)
    }

    invariant 2 * pairs.size + reals.size == order_of(sorted[..at])
    invariant every pair in pairs { is_pair(pair) and order_of(pair) == 2 }
    invariant reals.size == 0 or (reals.size == 1 and reals[0] is :real(_))

    if next is :conjugates(_, _) {
      pairs.push([next])
    } else if reals.pop() is some(neighbor) {
      pairs.push([neighbor, next])
    } else {
      reals.push(next)
    }
  }

  if not reals.is_empty() { pairs.push(reals) }
  pairs
}

// Reorders both lists, so that each position has the couple that goes first of those that are left.
fn line_up(edit poles: List<List<Root>>, edit zeros: List<List<Root>>) {
  require poles.size == zeros.size

  claim is_permutation(poles, old poles) and is_permutation(zeros, old zeros)
  claim poles.size == (old poles).size and zeros.size == (old zeros).size
  claim every at in 0..poles.size { is_closest(poles, zeros, at, at, at) }

  for at in 0..poles.size {
    invariant every done in 0..at { is_closest(poles, zeros, done, done, done) }

    (pole, zero) = closest(poles, zeros, at)
    poles.swap(at, pole)
    zeros.swap(at, zero)
  }
}

// Whether no couple from position `from` on goes before this one.
spec fn is_closest(
  poles: [List<Root>],
  zeros: [List<Root>],
  from: Int,
  pole: Int,
  zero: Int,
) -> Bool {
  0 <= from <= pole < poles.size and from <= zero < zeros.size and every p in from..poles.size {
    every z in from..zeros.size { not goes_before(poles, zeros, p, z, pole, zero) }
  }
}

fn closest(poles: [List<Root>], zeros: [List<Root>], from: Size) -> (Size, Size) {
  require from < poles.size, from < zeros.size

  claim is_closest(poles, zeros, from, result.0, result.1)

  var pole = from, zero = from
  for p in from..poles.size {
    for z in from..zeros.size {
      invariant is_closest_so_far(poles, zeros, from, p, z, pole, zero)

      if goes_before(poles, zeros, p, z, pole, zero) {
        pole = p
        zero = z
      }
    }
  }

  (pole, zero)
}

spec fn is_closest_so_far(
  poles: [List<Root>],
  zeros: [List<Root>],
  from: Int,
  row: Int,
  column: Int,
  pole: Int,
  zero: Int,
) -> Bool {
  0 <= from <= pole < poles.size and from <= zero < zeros.size and every p in from..poles.size {
    every z in from..zeros.size {
      if p < row or (p == row and z < column) { not goes_before(poles, zeros, p, z, pole, zero) }
    }
  }
}

// Whether the couple at `p` and `z` is matched before the one at `pole` and `zero`. Balance only
// settles a tie between couples that want the same pair, since any others both get their match.
fn goes_before(
  poles: [List<Root>],
  zeros: [List<Root>],
  p: Size,
  z: Size,
  pole: Size,
  zero: Size,
) -> Bool {
  own = gap(poles[p], zeros[z])
  other = gap(poles[pole], zeros[zero])
  if own != other { return own < other }
  are_rivals = p == pole or z == zero
  are_rivals and is_balanced(poles[p], zeros[z]) and not is_balanced(poles[pole], zeros[zero])
}

fn is_balanced(poles: [Root], zeros: [Root]) -> Bool {
  claim result == (order_of(poles) == order_of(zeros))

  poles.sum(pole => pole.count()) == zeros.sum(zero => zero.count())
}

// The distance between two pairs' nearest roots, as an integer that's ordered in the same way. It's
// infinite for an empty pair, so a zero only goes without a pole when none is left.
fn gap(poles: [Root], zeros: [Root]) -> u64 {
  claim result <= F64.infinity().ordered_bits()
  claim every pole in poles {
    every zero in zeros { result <= pole.upper().distance(zero.upper()).ordered_bits() }
  }

  claim result == F64.infinity().ordered_bits() or any pole in poles {
    any zero in zeros { result == pole.upper().distance(zero.upper()).ordered_bits() }
  }

  var nearest = F64.infinity().ordered_bits()
  for pole in poles {
    for zero in zeros {
      nearest = min(nearest, pole.upper().distance(zero.upper()).ordered_bits())
    }
  }

  nearest
}
