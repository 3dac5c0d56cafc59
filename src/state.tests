import ./roots

fn may_save_as(revision: Int) -> Bool {
  filter = Filter { poles: roots.parse("0.5"), zeros: [], word_length: 16, headroom: 6 }
  var before = State {}
  before.designs.insert("a", Design { name: "Old", filter, revision: 3 })
  var after = copy before, tx = saved_state.fake_tx("", Moment.epoch())
  after.designs.put("a", Design { name: "New", filter, revision })
  saved_state.run_rules(before, after, edit tx)
  tx.broken_rule is none
}

test "every edit raises the revision" { expect may_save_as(4) and not may_save_as(3) }
