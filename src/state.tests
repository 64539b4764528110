// These tests break each rule in rules.stet on purpose. The mutations never do, so nothing else
// would notice if a rule were weakened or removed.

const corner = Store { name: "Corner", aisles: 4, spare_hours: 2 }

fn sample_state() -> State {
  var sample = State {}
  sample.stores.insert("corner", corner)
  sample
}

// Returns the name of the rule that stops this edit, or "" if none does. Rita is the regional
// manager.
fn broken_by(user_id: Str, make_edit: fn(edit State)) -> Text {
  role: Role = if user_id == "rita" { :regional_manager } else { :member }
  before = sample_state()
  var after = copy before, tx = saved_state.fake_tx(user_id, Moment.epoch(), role.rank())
  make_edit(edit after)
  saved_state.run_rules(before, after, edit tx)
  if tx.broken_rule is some(rule) { "{rule.text()}" } else { "" }
}

test "only the regional manager sets someone else's name" {
  expect broken_by(each("ann", "rita"), db => db.names.put("ann", "Ann")) == ""
  expect broken_by("bo", db => db.names.put("ann", "Ann")).contains("someone else's name")
}

test "only the regional manager sets up the region" {
  expect broken_by("rita", db => db.stores.put("mall", corner)) == ""
  expect broken_by("bo", db => db.stores.put("mall", corner)).contains("sets up the region")
  expect broken_by("bo", db => db.posts.put("bo", :store("corner"))).contains("sets up the region")
  mine = Department { name: "Mine", color: 1 }
  expect broken_by("bo", db => db.departments.put("mine", mine)).contains("sets up the region")
}
