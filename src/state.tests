// These tests break each rule in `State.rules` on purpose. The mutations never do, so nothing else
// would notice if a rule were weakened or removed.

fn cooke(serial: lens.Serial) -> Lens {
  Lens { details: Details { series: "Cooke", focal_length: 50, t_stop: 2, serial } }
}

fn sample_state() -> State {
  var sample = State {}
  sample.lenses.insert("fifty", cooke("A"))
  sample
}

fn is_allowed(user_id: Str, role: Role, make_edit: fn(edit State)) -> Bool {
  before = sample_state()
  var after = copy before, tx = saved_state.fake_tx(user_id, Moment.epoch(), role.rank())
  make_edit(edit after)
  saved_state.run_rules(before, after, edit tx)
  tx.broken_rule is none
}

test "only a manager can set someone else's name" {
  expect is_allowed("ann", :operator, db => db.names.put("ann", "Ann"))
  expect is_allowed("bo", :manager, db => db.names.put("ann", "Ann"))
  expect not is_allowed("bo", each(Role.operator, :technician), db => db.names.put("ann", "Ann"))
}

test "only a technician or a manager can change the stock" {
  id = each("fifty", "new")
  expect is_allowed("ann", each(Role.technician, :manager), db => db.lenses.put(id, cooke("B")))
  expect not is_allowed("ann", :operator, db => db.lenses.put(id, cooke("B")))
}

test "no lens is ever erased" {
  expect not is_allowed("ann", each(Role.technician, :manager), db => db.lenses.remove("fifty"))
}
