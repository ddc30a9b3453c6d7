// These tests break each rule in `State.rules` on purpose. The mutations never do, so nothing else
// would notice if a rule were weakened or removed.
import ./household { elm_street }

fn house_of(housemates: List<Text>) -> House {
  House { details: elm_street(), housemates, invitation_code: "{housemates[0]}'s code" }
}

// Ann hosts a house of three rooms, which Bo has joined.
fn sample_state() -> State {
  var sample = State {}
  sample.houses.insert("elm", house_of(["ann", "bo"]))
  sample
}

fn edit_house(edit db: State, change: fn(edit House)) {
  var house = db.houses.get("elm") else panic("the sample has it")
  change(edit house)
  db.houses.put("elm", house)
}

// Returns the name of the rule that stops `user_id` from making this edit, if any does.
fn broken_rule(user_id: Str, make_edit: fn(edit State)) -> Text? {
  before = sample_state()
  var after = copy before, tx = saved_state.fake_tx(user_id, Moment.epoch())
  make_edit(edit after)
  saved_state.run_rules(before, after, edit tx)
  tx.broken_rule.map(rule => "{rule.text()}")
}

test "nobody can set someone else's name" {
  expect broken_rule("ann", db => db.names.put("ann", "Ann")) is none
  expect broken_rule("bo", db => db.names.put("ann", "Ann")) == "nobody can set someone else's name"
}

test "only its host can manage a house" {
  rule = "only its host can manage a house"
  expect broken_rule("bo", db => db.houses.put("oak", house_of(["bo"]))) is none
  expect broken_rule("bo", db => db.houses.put("oak", house_of(["cy"]))) == rule
  expect broken_rule("bo", db => db.houses.remove("elm")) == rule
  expect broken_rule("bo", db => db.houses.put("elm", house_of(["bo", "ann"]))) == rule
  expect broken_rule("bo", db => edit_house(edit db, it => { it.details.name = "Mine" })) == rule
  expect broken_rule("bo", db => edit_house(edit db, it => { it.invitation_code = "" })) == rule
  expect broken_rule("cy", db => db.houses.put("elm", house_of(["ann", "cy"]))) == rule
  expect broken_rule(each("ann", "bo"), db => db.houses.put("elm", house_of(["ann"]))) is none
}

test "nobody is put in a house by someone else" {
  with_cy = house_of(["ann", "bo", "cy"])
  expect broken_rule("cy", db => db.houses.put("elm", with_cy)) is none
  expect broken_rule("ann", db => db.houses.put("elm", with_cy))
    == "nobody is put in a house by someone else"
}
