// These tests break each rule in `State.rules` on purpose. The routes never do, so nothing else
// would notice if a rule were weakened.

fn is_allowed(account_role: Int, make_edit: fn(edit State)) -> Bool {
  var before = State {}
  before.people.put("id-ann", Person { name: "ann", roles: [:custodian] })
  var after = copy before, tx = saved_state.fake_tx("id-ann", Moment.epoch(), account_role)
  make_edit(edit after)
  saved_state.run_rules(before, after, edit tx)
  tx.broken_rule is none
}

test "only an admin appoints people" {
  auditor = Person { name: "ann", roles: [:auditor] }
  expect is_allowed(admin_role, state => state.people.put("id-ann", auditor))
  expect not is_allowed(0, state => state.people.put("id-ann", auditor))
}

test "nobody is renamed or forgotten" {
  renamed = Person { name: "bo", roles: [:custodian] }
  expect not is_allowed(admin_role, state => state.people.put("id-ann", renamed))
  expect not is_allowed(admin_role, state => state.people.remove("id-ann"))
}
