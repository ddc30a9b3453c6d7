// These tests break each rule in `State.rules` on purpose. The mutations never do, so nothing else
// would notice if a rule were weakened or removed.
import ./household { elm_street }

fn house_of(housemates: List<Text>) -> House {
  House { details: elm_street(), housemates, invitation_code: "{housemates[0]}'s code" }
}

// Ann hosts a house of three rooms, which Bo has joined. Only Ann has answered.
fn sample_state() -> State {
  var sample = State {}
  sample.houses.insert("elm", house_of(["ann", "bo"]))
  force_answer(edit sample, "ann", [300_000, 0, 0])
  sample
}

fn force_answer(edit db: State, user_id: Str, figures: List<Cents>) {
  db.answers.put(("elm", user_id), Private(user_id, Answer { figures }))
}

fn edit_house(edit db: State, change: fn(edit House)) {
  var house = db.houses.get("elm") else panic("the sample has it")
  change(edit house)
  db.houses.put("elm", house)
}

// Returns the name of the rule that stops `user_id` from making this edit, if any does.
fn broken_rule(user_id: Str, make_edit: fn(edit State)) -> Text? {
  before = sample_state()
  var after = copy before, tx = saved_state.fake_tx(user_id, Moment.epoch())
  make_edit(edit after)
  saved_state.run_rules(before, after, edit tx)
  tx.broken_rule.map(rule => "{rule.text()}")
}

test "nobody can set someone else's name" {
  expect broken_rule("ann", db => db.names.put("ann", "Ann")) is none
  expect broken_rule("bo", db => db.names.put("ann", "Ann")) == "nobody can set someone else's name"
}

test "only its host can manage a house" {
  rule = "only its host can manage a house"
  expect broken_rule("bo", db => db.houses.put("oak", house_of(["bo"]))) is none
  expect broken_rule("bo", db => db.houses.put("oak", house_of(["cy"]))) == rule
  expect broken_rule("bo", db => db.houses.remove("elm")) == rule
  expect broken_rule("bo", db => db.houses.put("elm", house_of(["bo", "ann"]))) == rule
  expect broken_rule("bo", db => edit_house(edit db, it => { it.details.name = "Mine" })) == rule
  expect broken_rule("bo", db => edit_house(edit db, it => { it.invitation_code = "" })) == rule
  expect broken_rule("cy", db => db.houses.put("elm", house_of(["ann", "cy"]))) == rule
  expect broken_rule(each("ann", "bo"), db => db.houses.put("elm", house_of(["ann"]))) is none
}

test "nobody is put in a house by someone else" {
  with_cy = house_of(["ann", "bo", "cy"])
  expect broken_rule("cy", db => db.houses.put("elm", with_cy)) is none
  expect broken_rule("ann", db => db.houses.put("elm", with_cy))
    == "nobody is put in a house by someone else"
}

test "only you can give your figures" {
  rule = "only you can give your figures"
  expect broken_rule("bo", db => force_answer(edit db, "bo", [0, 0, 300_000])) is none
  expect broken_rule("ann", db => force_answer(edit db, "bo", [0, 0, 300_000])) == rule
  expect broken_rule("bo", db => db.answers.remove(("elm", "ann"))) == rule
}

test "figures are a housemate's, and add up to the total" {
  rule = "figures are a housemate's, and add up to the total"
  expect broken_rule("bo", db => force_answer(edit db, "bo", [0, 1, 300_000])) == rule
  expect broken_rule("bo", db => force_answer(edit db, "bo", [0, 300_000])) == rule
  expect broken_rule("cy", db => force_answer(edit db, "cy", [0, 0, 300_000])) == rule
}

test "figures go when their terms or their owner do" {
  rule = "figures go when their terms or their owner do"
  expect broken_rule("ann", db => edit_house(edit db, it => { it.details.name = "Oak" })) is none
  expect broken_rule("ann", db => edit_house(edit db, it => { it.details.terms.total = 9 })) == rule
  expect broken_rule("ann", db => db.houses.remove("elm")) == rule
}
