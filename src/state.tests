// These tests break each rule in `State.rules` on purpose. The mutations never do, so nothing else
// would notice if a rule were weakened or removed.
import ./houses { elm_street }

fn house_of(housemates: List<Text>) -> House { House { details: elm_street(), housemates } }

// Ann hosts a house of three rooms, which Bo has joined.
fn sample_state() -> State {
  var sample = State {}
  sample.houses.insert("elm", house_of(["ann", "bo"]))
  sample
}

// Returns the name of the rule that stops `user_id` from making this edit, if any does.
fn broken_rule(user_id: Str, make_edit: fn(edit State)) -> Text? {
  before = sample_state()
  var after = copy before, tx = saved_state.fake_tx(user_id, Moment.epoch())
  make_edit(edit after)
  saved_state.run_rules(before, after, edit tx)
  tx.broken_rule.map(rule => "{rule.text()}")
}

test "nobody can set someone else's name" {
  expect broken_rule("ann", db => db.names.put("ann", "Ann")) is none
  expect broken_rule("bo", db => db.names.put("ann", "Ann")) == "nobody can set someone else's name"
}

test "only its host can set up, edit or delete a house" {
  rule = "only its host can set up, edit or delete a house"
  expect broken_rule("bo", db => db.houses.put("oak", house_of(["bo"]))) is none
  expect broken_rule("bo", db => db.houses.put("oak", house_of(["ann"]))) == rule
  expect broken_rule("bo", db => db.houses.remove("elm")) == rule
}
