// Giving one's figures, confirming who may see them and the method, and taking them back. The last
// confirmation brings the reveal.
import calls { Seen }
import server/backend { Tx }
import server/private_rows { Private }
import ../share/terms { Cents, Method, Terms, other_method_code, other_people_code }
import ./access
import ./assignment { is_square }
import ./rounding { final_split }
import ./state { Answer, Confirmation, House, Outcome, State }
import ./validity { has_valid_answers }

const terms_changed = "The host has changed the rent or the rooms. Look again before you answer."
const people_changed = "The people in the house have changed. Look again before you confirm."
const method_changed = "The method has changed. Look again before you confirm."

const overtaken =
  "You've sealed or taken back your figures since this page last saw them, so this changed nothing."

// `seen` is what the figures were meant for. They replace those of `shown_revision`, and are
// confirmed if `shown_ids`, the people on the sender's page, are the full house, and `shown_method`
// and `shown_rounded` are its own.
export mutation seal(
  edit db: State,
  edit tx: Tx,
  id: Text,
  seen: Seen<Terms>,
  shown_revision: Int,
  shown_ids: List<Text>,
  shown_method: Method,
  figures: List<Cents>,
  shown_rounded: Bool,
) {
  // It's refused only for a reason that NOTES.md gives, and always for those.
  claim succeeds
    == ((old db).houses.get(id) is some(saved)
      and saved.housemates.has(tx.user_id)
      and (old db).outcomes.get(id) is none
      and seen.value == saved.details.terms
      and shown_revision == (old db).revision(id, tx.user_id)
      and figures.size == saved.details.terms.rooms.size
      and figures.sum() == saved.details.terms.total.units)

  // What's sealed is what was sent.
  claim if succeeds { access.own_figures(db, tx.user_id, id) == figures }

  // Any other request from a page that showed the same is then out of date.
  claim if succeeds { db.revision(id, tx.user_id) == shown_revision + 1 }

  // It confirms just when its sender was shown the full house and its method.
  claim if succeeds and db.houses.get(id) is some(saved) {
    db.has_confirmed(id, tx.user_id)
      == (saved.housemates.size == saved.details.terms.rooms.size
        and saved.has_just(shown_ids)
        and saved.details.method == shown_method
        and saved.details.is_rounded == shown_rounded)
  }

  house = access.house(db, tx.user_id, id, :answer)
  seen.check_unchanged(house.details.terms, message: terms_changed)
  if not house.details.terms.is_divided_by(figures) {
    fail calls.invalid("Give a figure for each room, so that they add up to the total rent.")
  }

  count_change(edit db, id, tx.user_id, shown_revision)
  db.answers.put((id, tx.user_id), Private(tx.user_id, Answer { figures }))
  prove if has_valid_answers(old db) { has_valid_answers(db) }  // which the reveal relies on
  if house.is_full()
      and house.has_just(shown_ids)
      and house.details.has_method(shown_method, shown_rounded) {
    save_confirmation(edit db, tx, id, house)
  } else {
    db.confirmations.remove((id, tx.user_id))
  }
}

// Agrees to open one's sealed figures to `shown_ids`, the people on the sender's page, and to have
// one's rent set by `shown_method`, and rounded if `shown_rounded`. A page from before there was
// rounding doesn't send that.
export mutation confirm(
  edit db: State,
  edit tx: Tx,
  id: Text,
  shown_ids: List<Text>,
  shown_method: Method,
  shown_rounded: Bool = false,
) {
  claim succeeds
    == ((old db).houses.get(id) is some(saved)
      and saved.housemates.has(tx.user_id)
      and (old db).outcomes.get(id) is none
      and saved.has_just(shown_ids)
      and saved.details.method == shown_method
      and saved.details.is_rounded == shown_rounded
      and saved.housemates.size == saved.details.terms.rooms.size
      and (old db).answers.get((id, tx.user_id)) is not none)
  claim if succeeds { db.has_confirmed(id, tx.user_id) }
  claim identical(db.answers, (old db).answers) and identical(db.houses, (old db).houses)

  house = access.house(db, tx.user_id, id, :answer)
  if not house.details.has_method(shown_method, shown_rounded) {
    fail calls.invalid(method_changed).with_code(other_method_code)
  }

  if not house.has_just(shown_ids) {
    fail calls.invalid(people_changed).with_code(other_people_code)
  }

  if not house.is_full() {
    fail calls.invalid("You can't confirm while a place is free.")
  }

  if not db.has_answered(id, tx.user_id) {
    fail calls.invalid("You can't confirm until you've sealed your figures.")
  }

  save_confirmation(edit db, tx, id, house)
}

// If it's the last, this saves the result too.
fn save_confirmation(edit db: State, tx: Tx, id: Str, house: House) {
  claim db.confirmations.get((id, tx.user_id))?.housemates == house.housemates
  claim db.confirmations.get((id, tx.user_id))?.method == house.details.method
  claim db.confirmations.get((id, tx.user_id))?.is_rounded == house.details.is_rounded

  db.confirmations.put((id, tx.user_id), Confirmation.of(house))
  everyones = access.all_figures(db, id) else return

  // So what `final_split` requires can't stop the last confirmation.
  prove if has_valid_answers(old db) and db.houses.get(id) == house {
    is_square(everyones) and everyones.all(row => row.sum() == house.details.terms.total.units)
  }

  shares = final_split(everyones, house.details)
  db.outcomes.insert(id, Outcome { figures: everyones, split: shares, revealed_at: tx.now })
}

export mutation take_back(edit db: State, edit tx: Tx, id: Text, shown_revision: Int) {
  claim succeeds
    == ((old db).houses.get(id) is some(saved)
      and saved.housemates.has(tx.user_id)
      and (old db).outcomes.get(id) is none
      and shown_revision == (old db).revision(id, tx.user_id))
  claim if succeeds { db.revision(id, tx.user_id) == shown_revision + 1 }
  claim if succeeds {
    db.answers.get((id, tx.user_id)) is none and not db.has_confirmed(id, tx.user_id)
  }

  _ = access.house(db, tx.user_id, id, :answer)
  count_change(edit db, id, tx.user_id, shown_revision)
  db.answers.remove((id, tx.user_id))
  db.confirmations.remove((id, tx.user_id))
}

// Refuses a sealing or a taking back if its page hadn't seen its sender's last.
fn count_change(edit db: State, id: Str, user_id: Str, shown_revision: Int) {
  if shown_revision != db.revision(id, user_id) { fail calls.invalid(overtaken) }
  db.revisions.put((id, user_id), shown_revision + 1)
}
