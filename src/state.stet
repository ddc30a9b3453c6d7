// What the server saves, and the rules that every change has to follow. Rows are held in memory,
// and each change is synced to a log on disk before the reply is sent.
import server/members
import server/private_rows { Private }
import server/saved_state
import server/store
import ../share/terms { Cents, Details, Method }
import ./rules
import ./split { Split }
import ./validity

// Far more than anyone needs. It keeps what one account can save to about a megabyte.
pub const max_houses_each = 200

pub type UserName = Text
  where not it.is_blank() and it.char_count() <= 40, "Enter a name of up to 40 characters."

// `housemates` has their user ids in the order that they joined, so the host's is first.
pub data House {
  details: Details,
  housemates: List<Text>,
  invitation_code: Text,
  terms_changed_at: Moment? = none,
  method_changed_at: Moment? = none,
  someone_left_at: Moment? = none,  // or was removed
} where 1 <= housemates.size <= details.terms.rooms.size

pub House is store.Row { removed = ["last_removal_at"] }

// The rules and the mutations share the helpers in this file. So each that a rule calls has a
// claim, since nothing else in the proofs would notice a mistake in it.
pub fn House.host_id(self) -> Str {
  claim @housemates.first() == result

  @housemates[0]
}

pub fn House.is_full(self) -> Bool { @housemates.size == @details.terms.rooms.size }

// Whether these are the people in the house, in any order.
pub fn House.has_just(self, user_ids: [Text]) -> Bool {
  claim result == every id: Text { @housemates.has(id) == user_ids.has(id) }

  @housemates.all(id => user_ids.has(id)) and user_ids.all(id => @housemates.has(id))
}

pub data HouseIndexes { housemate: store.Index<Text>, invitation_code: store.Index<Text> }

pub HouseIndexes is store.Indexes<Text, House> {
  fn add_keys(edit self, _id: Text, house: House) {
    claim every user_id: Text {
      @housemate.has(user_id) == ((old @housemate).has(user_id) or house.housemates.has(user_id))
    }

    claim every code: Text {
      @invitation_code.has(code)
        == ((old @invitation_code).has(code) or code == house.invitation_code)
    }

    @invitation_code.add_unique(house.invitation_code)
    for user_id in house.housemates { @housemate.add(user_id) }
  }
}

// What each room is worth to one housemate.
pub data Answer { figures: List<Cents> }

// The people to whom one housemate has agreed to open their figures, by user id, and the method
// that may set their rent, with or without rounding.
pub type Confirmation {
  pub readonly housemates: List<Text>,
  pub readonly method: Method = :equal_gain,
  pub readonly is_rounded: Bool = false,
}

pub Confirmation is store.Row

pub fn Confirmation.of(house: House) -> Confirmation {
  Confirmation {
    housemates: house.housemates,
    method: house.details.method,
    is_rounded: house.details.is_rounded,
  }
}

// What the reveal shows. `figures` has each housemate's answer, in the order that they joined.
pub data Outcome { figures: List<List<Cents>>, split: Split, revealed_at: Moment }

pub type State {
  pub names: store.Table<Text, UserName> = store.Table(),  // by user id
  pub houses: store.Table<Text, House, store.InMemory, HouseIndexes> = store.Table(),

  // By house id and user id.
  pub answers: store.Table<(Text, Text), Private<Answer>> = store.Table(),
  pub confirmations: store.Table<(Text, Text), Confirmation> = store.Table(),
  pub addresses: store.Table<(Text, Text), Private<Text>> = store.Table(),

  // By the same. A row outlasts its owner's figures and their stay, since a request may too.
  pub revisions: store.Table<(Text, Text), Int> = store.Table(),

  pub outcomes: store.Table<Text, Outcome> = store.Table(),  // by house id
}

pub State is store.Tables

pub fn State.has_answered(self, house_id: Str, user_id: Str) -> Bool {
  claim result == (@answers.get((house_id, user_id)) is not none)

  @answers.has((house_id, user_id))
}

// How many times someone has sealed or taken back their figures in a house. A page sends the count
// that it last saw, by which a request that has been overtaken is known.
pub fn State.revision(self, house_id: Str, user_id: Str) -> Int {
  claim result == (@revisions.get((house_id, user_id)) else 0)

  @revisions.get((house_id, user_id)) else 0
}

// A confirmation counts only for the people and the method that it names.
pub fn State.has_confirmed(self, house_id: Str, user_id: Str) -> Bool {
  claim result
    == (@houses.get(house_id) is some(it)
      and @confirmations.get((house_id, user_id)) is some(agreed)
      and agreed.housemates == it.housemates
      and agreed.method == it.details.method
      and agreed.is_rounded == it.details.is_rounded)

  house = @houses.get(house_id) else return false
  given = @confirmations.get((house_id, user_id)) else return false
  given.housemates == house.housemates and house.details.has_method(given.method, given.is_rounded)
}

pub fn State.is_everyone_ready(self, house_id: Str) -> Bool {
  claim result
    == (@houses.get(house_id) is some(it)
      and it.housemates.size == it.details.terms.rooms.size
      and every id in it.housemates {
        @has_answered(house_id, id) and @has_confirmed(house_id, id)
      })

  house = @houses.get(house_id) else return false
  house.is_full()
    and house.housemates.all(id => @has_answered(house_id, id) and @has_confirmed(house_id, id))
}

pub fn State.is_revealed(self, house_id: Str) -> Bool {
  claim result == (@outcomes.get(house_id) is not none)

  @outcomes.has(house_id)
}

pub const database = saved_state.Database<State>.new()

// Users sign in with an email address that they've shown is theirs. Their session is in a cookie.
pub const store_options: saved_state.Options = saved_state.Options {
  members: members.Options { token_transport: :cookie, names: :confirmed_emails },
}

pub State is saved_state.Stored {
  keeps_members = true
  keeps_jobs = true

  // This runs after every change, whichever mutation made it. If a rule is broken, nothing is
  // saved.
  fn rules(before: State, after: State, edit tx: saved_state.Tx) {
    State {
      names,
      houses: _,
      answers: _,
      confirmations: _,
      addresses: _,
      revisions: _,
      outcomes: _,
    } = after

    only_own_name = names.all_changes(before.names, (user_id, _, _) => user_id == tx.user_id)
    tx.guard_rule("nobody can set someone else's name", only_own_name)

    kept_final =
      tx.keeps_rule("nothing changes after the reveal", rules.reveal_is_final(before, after))
    proved require kept_final

    kept_host = tx.keeps_rule(
      "only its host can manage a house",
      rules.only_host_manages(before, after, tx.user_id),
    )
    proved require kept_host

    kept_joining = tx.keeps_rule(
      "nobody is put in a house by someone else",
      rules.people_join_by_themselves(before, after, tx.user_id),
    )
    proved require kept_joining

    kept_quota =
      tx.keeps_rule("nobody enters too many houses", rules.nobody_enters_too_many(before, after))
    proved require kept_quota

    kept_order = tx.keeps_rule(
      "housemates stay in the order that they joined",
      rules.order_of_joining_is_kept(before, after),
    )
    proved require kept_order

    kept_addresses = tx.keeps_rule(
      "a house has an address only from its owner, and while they're in it",
      rules.addresses_go_with_their_owners(before, after, tx.user_id),
    )
    proved require kept_addresses

    kept_own_figures = tx.keeps_rule(
      "only you can give your figures",
      rules.only_own_figures(before, after, tx.user_id),
    )
    proved require kept_own_figures

    kept_total = tx.keeps_rule(
      "figures are a housemate's, and add up to the total",
      rules.figures_divide_the_total(before, after),
    )
    proved require kept_total

    kept_fresh = tx.keeps_rule(
      "figures go when their terms or their owner do",
      rules.no_stale_figures(before, after),
    )
    proved require kept_fresh

    kept_sealed = tx.keeps_rule(
      "figures stay while their terms and their owner do",
      rules.figures_are_not_lost(before, after, tx.user_id),
    )
    proved require kept_sealed

    kept_own_confirmation = tx.keeps_rule(
      "only you can confirm, with figures and for the full house",
      rules.only_own_confirmation(before, after, tx.user_id),
    )
    proved require kept_own_confirmation

    kept_current = tx.keeps_rule(
      "confirmations go when a housemate, their figures or the method does",
      rules.no_stale_confirmations(before, after),
    )
    proved require kept_current

    kept_confirmed = tx.keeps_rule(
      "confirmations stay while the housemates, the terms and the method do",
      rules.confirmations_are_not_lost(before, after, tx.user_id),
    )
    proved require kept_confirmed

    kept_consent = tx.keeps_rule(
      "figures are revealed only to the people whom their owner confirmed",
      rules.revealed_only_with_consent(before, after),
    )
    proved require kept_consent

    kept_method = tx.keeps_rule(
      "a rent is set only by the method that its payer confirmed",
      rules.rents_are_set_as_confirmed(before, after),
    )
    proved require kept_method

    kept_timing = tx.keeps_rule(
      "the reveal comes with the last confirmation",
      rules.revealed_with_the_last_confirmation(before, after),
    )
    proved require kept_timing

    kept_fair = tx.keeps_rule(
      "the rents add up, and nobody pays more than they said",
      rules.rents_are_fair(before, after),
    )
    proved require kept_fair

    kept_no_envy = tx.keeps_rule(
      "under No envy, no other room beats anyone's own",
      rules.no_envy_is_kept(before, after),
    )
    proved require kept_no_envy

    kept_source = tx.keeps_rule(
      "the result is made from the sealed figures",
      rules.outcome_follows_from_the_figures(before, after),
    )
    proved require kept_source

    kept_count = tx.keeps_rule(
      "each sealing or taking back is counted, and no count goes back",
      rules.revisions_only_go_forward(before, after, tx.user_id),
    )
    proved require kept_count

    // The tests that break a rule on purpose skip this. The program can't (package.stet).
    if not tx.skips_proof {
      proved require if validity.is_valid(before) { validity.is_valid(after) }
    }
  }

  // These run after every change too, and a start runs them on the rows that another build saved.
  fn invariants(before: State, after: State, edit checks: saved_state.Checks) {
    kept_once =
      checks.keeps_rule("nobody is in a house twice", rules.nobody_is_in_twice(before, after))
    proved require kept_once
  }
}
