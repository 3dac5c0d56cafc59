import ./testing/samples { filter_of }

fn may_save_as(revision: Int, date: Moment? = Moment.from_seconds(11)) -> Bool {
  filter = filter_of("0.5")
  var before = State {}
  before.designs.insert("a", Design {
    name: "Old",
    filter,
    revision: 3,
    date: Moment.from_seconds(10),
  })

  var after = copy before, tx = saved_state.fake_tx("", Moment.epoch())
  after.designs.put("a", Design { name: "New", filter, revision, date })
  saved_state.run_rules(before, after, edit tx)
  tx.broken_rule is none
}

test "every edit raises the revision" { expect may_save_as(4) and not may_save_as(3) }

test "every edit gives a later date" {
  expect may_save_as(4, Moment.from_seconds(11)) and not may_save_as(4, none)
  for ms in [9_000, 10_000, 10_999] { expect not may_save_as(4, Moment.from_ms(ms)) }
}
