// These tests break each rule in `State.rules` on purpose. The mutations never do, so nothing else
// would notice if a rule were weakened or removed.
import ./household { elm_street }

fn house_of(housemates: List<Text>) -> House {
  House { details: elm_street(), housemates, invitation_code: "{housemates[0]}'s code" }
}

// Ann hosts a house of three rooms, which Bo has joined. Only Ann has answered.
fn sample_state() -> State {
  var sample = State {}
  sample.houses.insert("elm", house_of(["ann", "bo"]))
  force_answer(edit sample, "ann", [300_000, 0, 0])
  sample
}

fn force_answer(edit db: State, user_id: Str, figures: List<Cents>) {
  db.answers.put(("elm", user_id), Private(user_id, Answer { figures }))
  count_change(edit db, user_id)
}

fn count_change(edit db: State, user_id: Str) {
  db.revisions.put(("elm", user_id), db.revision("elm", user_id) + 1)
}

fn force_confirmation(edit db: State, user_id: Str, housemates: List<Text> = ["ann", "bo", "cy"]) {
  db.confirmations.put(("elm", user_id), Confirmation { housemates })
}

fn force_address(edit db: State, house_id: Str, user_id: Str) {
  db.addresses.put((house_id, user_id), Private(user_id, "{user_id}@example.com"))
}

// Saves a house that the last of its housemates is entering.
fn enter(edit db: State, id: Str, house: House) {
  db.houses.put(id, house)
  force_address(edit db, id, house.housemates[house.housemates.size - 1])
}

fn edit_house(edit db: State, change: fn(edit House)) {
  var house = db.houses.get("elm") else panic("the sample has it")
  change(edit house)
  db.houses.put("elm", house)
}

// Returns the name of the rule that stops `user_id` from making this edit, if any does.
fn broken_rule(user_id: Str, make_edit: fn(edit State)) -> Text? {
  broken_rule_from(sample_state(), user_id, make_edit)
}

fn broken_rule_from(before: State, user_id: Str, make_edit: fn(edit State)) -> Text? {
  var after = copy before, tx = saved_state.fake_tx(user_id, Moment.epoch())
  make_edit(edit after)
  saved_state.run_rules(before, after, edit tx)
  tx.broken_rule.map(rule => "{rule.text()}")
}

test "nobody can set someone else's name" {
  expect broken_rule("ann", db => db.names.put("ann", "Ann")) is none
  expect broken_rule("bo", db => db.names.put("ann", "Ann")) == "nobody can set someone else's name"
}

test "only its host can manage a house" {
  rule = "only its host can manage a house"
  expect broken_rule("bo", db => enter(edit db, "oak", house_of(["bo"]))) is none
  expect broken_rule("bo", db => db.houses.put("oak", house_of(["cy"]))) == rule
  expect broken_rule("bo", db => db.houses.remove("elm")) == rule
  expect broken_rule("bo", db => db.houses.put("elm", house_of(["bo", "ann"]))) == rule
  expect broken_rule("bo", db => edit_house(edit db, it => { it.details.name = "Mine" })) == rule
  expect broken_rule("bo", db => edit_house(edit db, it => { it.invitation_code = "" })) == rule
  expect broken_rule("bo", choose_no_envy) == rule
  expect broken_rule("bo", choose_rounding) == rule
  expect broken_rule("cy", db => db.houses.put("elm", house_of(["ann", "cy"]))) == rule
  expect broken_rule("bo", db => db.houses.put("elm", house_of(["ann"]))) is none
}

test "nobody is put in a house by someone else" {
  with_cy = house_of(["ann", "bo", "cy"])
  expect broken_rule("cy", db => enter(edit db, "elm", with_cy)) is none
  expect broken_rule("ann", db => enter(edit db, "elm", with_cy))
    == "nobody is put in a house by someone else"
}

test "nobody enters too many houses" {
  rule = "nobody enters too many houses"
  var busy = sample_state()
  for number in 1..200 {
    busy.houses.put("{number}", House { ..house_of(["cy"]), invitation_code: "{number}" })
  }

  with_cy = house_of(["ann", "bo", "cy"])
  expect broken_rule_from(busy, "cy", db => enter(edit db, "elm", with_cy)) is none
  busy.houses.put("200", House { ..house_of(["cy"]), invitation_code: "200" })
  expect broken_rule_from(busy, "cy", db => enter(edit db, "elm", with_cy)) == rule
  expect broken_rule_from(busy, "cy", db => db.houses.put("oak", house_of(["cy"]))) == rule
}

test "nobody is in a house twice" {
  rule = "nobody is in a house twice"
  expect broken_rule("bo", db => enter(edit db, "oak", house_of(["bo", "bo"]))) == rule
  var alone = State {}
  alone.houses.put("elm", house_of(["ann"]))
  expect broken_rule_from(alone, "bo", db => enter(edit db, "elm", house_of(["ann", "bo", "bo"])))
    == rule
}

test "housemates stay in the order that they joined" {
  rule = "housemates stay in the order that they joined"
  cy_before_bo = house_of(["ann", "cy", "bo"])
  expect broken_rule("cy", db => db.houses.put("elm", cy_before_bo)) == rule
  expect broken_rule("bo", db => db.houses.put("elm", house_of(["ann", "bo", "bo"]))) == rule
  full = awaiting_cy()
  expect broken_rule_from(full, each("ann", "bo", "cy"), db => db.houses.put("elm", cy_before_bo))
    == rule
  expect broken_rule_from(full, "bo", db => {
    db.answers.remove(("elm", "bo"))
    _ = db.confirmations.remove_range(:under("elm"))
    db.houses.put("elm", house_of(["ann", "cy"]))
  }) is none
}

test "a house has an address only from its owner, and while they're in it" {
  rule = "a house has an address only from its owner, and while they're in it"
  expect broken_rule("ann", db => force_address(edit db, "elm", "bo")) == rule
  expect broken_rule("cy", db => force_address(edit db, "elm", "cy")) == rule
  expect broken_rule("cy", db => db.houses.put("elm", house_of(["ann", "bo", "cy"]))) == rule
  var with_bos = sample_state()
  force_address(edit with_bos, "elm", "bo")
  expect broken_rule_from(with_bos, "bo", db => db.addresses.remove(("elm", "bo"))) == rule
  expect broken_rule_from(with_bos, "bo", db => db.houses.put("elm", house_of(["ann"]))) == rule
}

test "only you can give your figures" {
  rule = "only you can give your figures"
  expect broken_rule("bo", db => force_answer(edit db, "bo", [0, 0, 300_000])) is none
  expect broken_rule("ann", db => force_answer(edit db, "bo", [0, 0, 300_000])) == rule
  expect broken_rule("bo", db => db.answers.remove(("elm", "ann"))) == rule
}

test "each sealing or taking back is counted, and no count goes back" {
  rule = "each sealing or taking back is counted, and no count goes back"
  anns: (Text, Text) = ("elm", "ann")
  expect broken_rule("ann", db => force_answer(edit db, "ann", [0, 0, 300_000])) is none
  expect broken_rule("ann", db => db.answers.put(anns, Private("ann", Answer {
    figures: [0, 0, 300_000],
  }))) == rule

  expect broken_rule("ann", db => db.answers.remove(anns)) == rule
  expect broken_rule("ann", db => db.revisions.put(anns, 0)) == rule
  expect broken_rule("ann", db => db.revisions.remove(anns)) == rule
  expect broken_rule("bo", db => count_change(edit db, "ann")) == rule
}

test "figures are a housemate's, and add up to the total" {
  rule = "figures are a housemate's, and add up to the total"
  expect broken_rule("bo", db => force_answer(edit db, "bo", [0, 1, 300_000])) == rule
  expect broken_rule("bo", db => force_answer(edit db, "bo", [0, 300_000])) == rule
  expect broken_rule("cy", db => force_answer(edit db, "cy", [0, 0, 300_000])) == rule
}

test "figures go when their terms or their owner do" {
  rule = "figures go when their terms or their owner do"
  expect broken_rule("ann", db => edit_house(edit db, it => { it.details.name = "Oak" })) is none
  expect broken_rule("ann", db => edit_house(edit db, it => { it.details.terms.total = 9 })) == rule
  expect broken_rule("ann", db => db.houses.remove("elm")) == rule
  without_bo = house_of(["ann", "cy"])
  expect broken_rule_from(awaiting_cy(), "bo", db => db.houses.put("elm", without_bo)) == rule
}

test "figures stay while their terms and their owner do" {
  rule = "figures stay while their terms and their owner do"
  expect broken_rule_from(awaiting_cy(), "bo", db => {
    clear_bo(edit db)
    count_change(edit db, "bo")
  }) is none

  expect broken_rule_from(awaiting_cy(), "ann", clear_bo) == rule
  at_a_removal = broken_rule_from(awaiting_cy(), "ann", db => {
    db.houses.put("elm", house_of(["ann", "bo"]))
    clear_bo(edit db)
  })

  expect at_a_removal == rule
}

fn clear_bo(edit db: State) {
  db.answers.remove(("elm", "bo"))
  db.confirmations.remove(("elm", "bo"))
}

// ## The reveal

// Cy has joined too, and is the only one who hasn't answered and confirmed.
fn awaiting_cy() -> State {
  var db = sample_state()
  db.houses.put("elm", house_of(["ann", "bo", "cy"]))
  force_answer(edit db, "bo", [0, 300_000, 0])
  for user_id in ["ann", "bo"] { force_confirmation(edit db, user_id) }
  db
}

// Saves Cy's answer, her confirmation and the right outcome, after `tamper` has had its way with
// that.
fn finish(edit db: State, tamper: fn(edit Outcome)) {
  force_answer(edit db, "cy", [0, 0, 300_000])
  force_confirmation(edit db, "cy")
  var outcome = Outcome {
    figures: [[300_000, 0, 0], [0, 300_000, 0], [0, 0, 300_000]],
    split: Split { rooms: [0, 1, 2], rents: [100_000, 100_000, 100_000] },
    revealed_at: Moment.epoch(),
  }

  tamper(edit outcome)
  db.outcomes.put("elm", outcome)
}

fn rule_against(tamper: fn(edit Outcome)) -> Text? {
  broken_rule_from(awaiting_cy(), "cy", db => finish(edit db, tamper))
}

test "only you can confirm, with figures and for the full house" {
  rule = "only you can confirm, with figures and for the full house"
  var db = awaiting_cy()
  db.confirmations.remove(("elm", "bo"))
  expect broken_rule_from(db, "bo", it => force_confirmation(edit it, "bo")) is none
  expect broken_rule_from(db, "ann", it => force_confirmation(edit it, "bo")) == rule
  expect broken_rule_from(db, "cy", it => force_confirmation(edit it, "cy")) == rule
  expect broken_rule_from(db, "bo", it => force_confirmation(edit it, "bo", ["ann", "bo", "di"]))
    == rule
  expect broken_rule("ann", it => force_confirmation(edit it, "ann", ["ann", "bo"])) == rule
  expect broken_rule_from(db, "bo", it => confirm_no_envy(edit it, "bo")) == rule
  expect broken_rule_from(db, "bo", it => confirm_rounding(edit it, "bo")) == rule
}

fn confirm_no_envy(edit db: State, user_id: Str) {
  db.confirmations.put(("elm", user_id), Confirmation {
    housemates: ["ann", "bo", "cy"],
    method: :no_envy,
  })
}

fn choose_no_envy(edit db: State) {
  edit_house(edit db, it => { it.details.method = :no_envy })
}

fn confirm_rounding(edit db: State, user_id: Str) {
  db.confirmations.put(("elm", user_id), Confirmation {
    housemates: ["ann", "bo", "cy"],
    is_rounded: true,
  })
}

fn choose_rounding(edit db: State) {
  edit_house(edit db, it => { it.details.is_rounded = true })
}

test "confirmations go when a housemate, their figures or the method does" {
  rule = "confirmations go when a housemate, their figures or the method does"
  without_cy = house_of(["ann", "bo"])
  expect broken_rule_from(awaiting_cy(), each("ann", "cy"), db => db.houses.put("elm", without_cy))
    == rule
  expect broken_rule_from(awaiting_cy(), "bo", db => db.answers.remove(("elm", "bo"))) == rule
  expect broken_rule_from(awaiting_cy(), "ann", choose_no_envy) == rule
  expect broken_rule_from(awaiting_cy(), "ann", choose_rounding) == rule
}

test "confirmations stay while the housemates, the terms and the method do" {
  expect broken_rule_from(awaiting_cy(), "bo", db => db.confirmations.remove(("elm", "bo"))) is none
  expect broken_rule_from(awaiting_cy(), "ann", db => db.confirmations.remove(("elm", "bo")))
    == "confirmations stay while the housemates, the terms and the method do"
}

test "figures are revealed only to the people whom their owner confirmed" {
  var db = awaiting_cy()
  db.confirmations.remove(("elm", "bo"))
  if each(false, true) { force_confirmation(edit db, "bo", ["ann", "bo", "di"]) }
  expect broken_rule_from(db, "cy", it => finish(edit it, _ => {}))
    == "figures are revealed only to the people whom their owner confirmed"
}

test "a rent is set only by the method that its payer confirmed" {
  var db = awaiting_cy()
  if each(false, true) { confirm_rounding(edit db, "bo") } else { confirm_no_envy(edit db, "bo") }
  expect broken_rule_from(db, "cy", it => finish(edit it, _ => {}))
    == "a rent is set only by the method that its payer confirmed"
}

test "the reveal comes with the last confirmation" {
  rule = "the reveal comes with the last confirmation"
  expect rule_against(_ => {}) is none
  too_late = broken_rule_from(awaiting_cy(), "cy", db => {
    force_answer(edit db, "cy", [0, 0, 300_000])
    force_confirmation(edit db, "cy")
  })

  expect too_late == rule
  var without_bos = awaiting_cy()
  without_bos.answers.remove(("elm", "bo"))
  expect broken_rule_from(without_bos, "cy", db => finish(edit db, _ => {})) == rule
}

test "the result is made from the sealed figures" {
  rule = "the result is made from the sealed figures"
  expect rule_against(it => { it.figures[0] = [299_999, 1, 0] }) == rule
  expect rule_against(it => { it.split.rents = [50_000, 100_000, 150_000] }) == rule
}

test "the rents add up, and nobody pays more than they said" {
  rule = "the rents add up, and nobody pays more than they said"
  expect rule_against(it => { it.split.rents[0] += each(-1, 1) }) == rule
  expect rule_against(it => { it.split.rents = [-1, 0, 300_001] }) == rule
  expect rule_against(it => { it.split.rents = [150_000, 150_000] }) == rule

  // Ann and Bo are charged for rooms that they valued at nothing, and the copy is changed to match.
  covered_up = rule_against(it => {
    it.figures.swap(0, 1)
    it.split.rooms.swap(0, 1)
  })

  expect covered_up == rule
}

test "under No envy, no other room beats anyone's own" {
  var db = awaiting_cy()
  choose_no_envy(edit db)
  for user_id in ["ann", "bo"] { confirm_no_envy(edit db, user_id) }

  // With these rents, Ann gains nothing from her room, and a cent or two from Bo's.
  extra = each(1, 2)
  broken = broken_rule_from(db, "cy", it => {
    finish(edit it, outcome => { outcome.split.rents = [300_000, 0 - extra, extra] })
    confirm_no_envy(edit it, "cy")
  })

  expect broken
    == if extra == 2 {
      "under No envy, no other room beats anyone's own"
    } else {
      "the result is made from the sealed figures"
    }
}

test "nothing changes after the reveal" {
  rule = "nothing changes after the reveal"
  var done = awaiting_cy()
  finish(edit done, _ => {})
  expect broken_rule_from(done, "bo", db => force_answer(edit db, "bo", [1, 299_999, 0])) == rule
  expect broken_rule_from(done, "ann", db => db.outcomes.remove("elm")) == rule
  expect broken_rule_from(done, "ann", db => edit_house(edit db, it => { it.details.name = "Oak" }))
    == rule
}
