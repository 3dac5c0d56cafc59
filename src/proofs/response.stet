// The search finds its peaks by sets of bits. This shows that a set stands for just its members.
part of response

// The gain of a set of the stages at one frequency, where the set has a bit for each.
spec fn level_of_set(stages: [Transfer], set: Int, frequency: F64) -> F64 {
  last = stages.last() else return 0.0
  earlier = stages[..stages.size - 1]
  bit = 1 << earlier.size
  if set < bit { return level_of_set(earlier, set, frequency) }
  level_of_set(earlier, set - bit, frequency) + last.level(frequency)
}

spec fn highest_of_set(stages: [Transfer], set: Int, samples: [F64]) -> F64 {
  last = samples.last() else return -F64.infinity()
  higher(level_of_set(stages, set, last), highest_of_set(stages, set, samples[..samples.size - 1]))
}

proof fn set_is_its_members(stages: [Transfer], members: [Stage], samples: [F64]) {
  require stages.size <= 16, members.size > 0, members.all(it => it < stages.size)

  claim 1 <= set_of(members) < 1 << stages.size
  claim identical(
    highest_of_set(stages, set_of(members), samples),
    highest_level(stages, members, samples),
  )

  ordering.holds_its_stages(members)
  is_in_range(members, stages.size)
  if samples.last() is some(last) {
    same_level(stages, set_of(members), members, last)
    set_is_its_members(stages, members, samples[..samples.size - 1])
  }
}

proof fn is_in_range(members: [Stage], count: Int) {
  require 0 <= count <= 16, members.all(it => it < count)

  claim min(members.size, 1) <= set_of(members) < 1 << count

  if members.size > 0 { is_in_range(members[..members.size - 1], count) }
}

proof fn same_level(stages: [Transfer], set: StageSet, members: [Stage], frequency: F64) {
  require stages.size <= 16, set < 1 << stages.size
  require every stage: Stage {
    if stage < stages.size { ordering.holds(set, stage) == members.has(stage) }
  }

  claim identical(level_of_set(stages, set, frequency), level_of(stages, members, frequency))

  if stages.size > 0 {
    earlier = stages[..stages.size - 1]
    bit = 1 << earlier.size
    prove ordering.holds(set, earlier.size) == (set >= bit)
    same_level(earlier, if set < bit { set } else { set - bit }, members, frequency)
  }
}
