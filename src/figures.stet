// Giving one's figures, and taking them back. The last answer brings the reveal.
import calls { Seen }
import server/backend { Tx }
import server/private_rows { Private }
import ../share/terms { Basis, Cents }
import ./access
import ./assignment { is_square }
import ./split { fair_split }
import ./state { Answer, Outcome, State }
import ./validity { is_valid }

const terms_changed = "The host has changed the rent or the rooms. Look again before you answer."
const someone_removed = "The host has removed a housemate. Look again before you answer."

// `seen` is what the figures were meant for. They replace any earlier ones.
export mutation seal(
  edit db: State,
  edit tx: Tx,
  id: Text,
  seen: Seen<Basis>,
  figures: List<Cents>,
) {
  // It's refused only for a reason that NOTES.md gives, and always for those.
  claim succeeds
    == ((old db).houses.get(id) is some(saved)
      and saved.housemates.has(tx.user_id)
      and (old db).outcomes.get(id) is none
      and seen.value.terms == saved.details.terms
      and seen.value.last_removal_at == saved.last_removal_at
      and figures.size == saved.details.terms.rooms.size
      and figures.sum() == saved.details.terms.total.units)

  // What's sealed is what was sent.
  claim if succeeds { access.own_figures(db, tx.user_id, id) == figures }

  house = access.house(db, tx.user_id, id, :answer)
  seen.check_unchanged(
    Basis { terms: house.details.terms, last_removal_at: house.last_removal_at },
    message: if seen.value.terms == house.details.terms { someone_removed } else { terms_changed },
  )
  if not house.details.terms.is_divided_by(figures) {
    fail calls.invalid("Give a figure for each room, so that they add up to the total rent.")
  }

  db.answers.put((id, tx.user_id), Private(tx.user_id, Answer { figures }))
  if access.all_figures(db, id) is some(everyones) {
    // So what `fair_split` requires can't stop the last answer.
    prove if is_valid(old db) {
      is_square(everyones) and everyones.all(row => row.sum() == house.details.terms.total.units)
    }

    shares = fair_split(everyones, house.details.terms.total.units)
    db.outcomes.insert(id, Outcome { figures: everyones, split: shares, revealed_at: tx.now })
  }
}

export mutation take_back(edit db: State, edit tx: Tx, id: Text) {
  claim succeeds
    == ((old db).houses.get(id) is some(saved)
      and saved.housemates.has(tx.user_id)
      and (old db).outcomes.get(id) is none)
  claim if succeeds { db.answers.get((id, tx.user_id)) is none }

  _ = access.house(db, tx.user_id, id, :answer)
  db.answers.remove((id, tx.user_id))
}
