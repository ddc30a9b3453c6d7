// Asking someone to confirm who is in the house, and its method.
import calls
import locale
import widgets/dialog
import ../../src/figures
import ../../src/houses { HouseView }
import ./housemates_card { PeopleToConfirm, address_of }
import ./methods { MethodLine }
import ./progress { is_full, is_last }

// For someone whose sealed figures are unconfirmed. It shows nothing while a place is free.
pub view ConfirmationPrompt(house: HouseView) {
  live people = people_shown(house)

  fn confirm() {
    (shown_ids, shown_method) = (@people.at_press(), house.details.method)
    if is_last(house) and not await warn_of_reveal(house, "confirmation", "Confirm and reveal") {
      return
    }

    await Server.figures.confirm(house.id, shown_ids, shown_method) catch refusal {
      if refusal.kind is :invalid { @people.note_refusal(shown_ids) }
      fail refusal
    }
  }

  if is_full(house) {
    <div class="stack confirming">
      <h2>"Confirm the housemates and the method"</h2>
      <PeopleToConfirm house={house}>
        "Your figures stay sealed unless you agree that these people may see them at the reveal, and that this method may set your rent."
      </PeopleToConfirm>
      <MethodLine method={house.details.method}/>
      <button class="primary" on.click={await confirm()}>"Confirm housemates and method"</button>
    </div>
  }
}

// A namesake can take someone's place unnoticed, so this stops the first press after anyone is
// replaced. `calls.deciding_on` would also stop one after a newcomer has merely joined.
pub helper people_shown(house: HouseView) {
  live ids = house.housemates.map(person => person.id)
  var earlier_ids = Set<Text>()

  task remember {
    restart on @ids

    for id in @ids { @earlier_ids.add(id) }
  }

  // The server has told them of the change, which the page may have yet to show. Once is enough.
  pub fn note_refusal(refused_ids: [Text]) {
    @earlier_ids = if @ids == refused_ids { Set() } else { Set.of(@ids) }
  }

  // Call this before any dialog, which would cover a change to the page behind it.
  pub fn at_press() -> List<Text> {
    is_anyone_replaced = is_full(house) and @earlier_ids.size > @ids.size
    @earlier_ids = Set.of(@ids)
    if is_anyone_replaced {
      fail calls.invalid("The people in the house have changed. Look again before you go on.")
    }

    @ids
  }
}

pub fn warn_of_reveal(house: HouseView, what: Text, accept: Text) -> Bool {
  others = house.housemates
    .filter(person => not person.is_you)
    .map(person => "{person.name} ({address_of(person)})")
  await dialog.confirm(
    "Yours is the last {what}",
    detail: "It reveals everyone's figures and sets the rents by {house.details.method.label}, for good. Yours are shown to {locale.list(others)}.",
    accept: accept,
    decline: "Not yet",
  )
}
