// Asking someone to confirm who is in the house, and its method.
import calls { CallError }
import locale
import widgets/dialog
import ../../share/terms { Method, other_method_code }
import ../../src/figures
import ../../src/houses { HouseView }
import ./housemates_card { PeopleToConfirm, address_of }
import ./methods { MethodLine, method_name }
import ./progress { is_full, is_last, is_ready }

// For someone whose sealed figures are unconfirmed. It shows nothing while a place is free.
pub view ConfirmationPrompt(house: HouseView) {
  live agreement = agreement_shown(house, is_asking: is_full(house))

  fn confirm() {
    shown = @agreement.at_press()
    if is_last(house) and not await warn_of_reveal(house, "confirmation", "Confirm and reveal") {
      return
    }

    await Server.figures.confirm(
      house.id,
      shown.ids,
      shown.method,
      shown_rounded: shown.is_rounded,
    ) catch refusal {
      @agreement.note_refusal(shown, refusal)
      fail refusal
    }
  }

  if is_full(house) {
    <div class="stack confirming">
      <h2>"Confirm the housemates and the method"</h2>
      <PeopleToConfirm house={house}>
        "Your figures stay sealed unless you agree that these people may see them at the reveal, and that this method may set your rent."
      </PeopleToConfirm>
      <MethodToConfirm house={house}/>
      <button class="primary" on.click={await confirm()}>"Confirm housemates and method"</button>
    </div>
  }
}

// The method that a confirmation would be for.
pub view MethodToConfirm(house: HouseView) {
  if not is_ready(house) and house.method_changed_at is some(moment) {
    <p class="alert warning">
      "The method was changed to {method_name(house.details)} on {locale.date_time(moment)}. That withdrew any earlier confirmations."
    </p>
  }
  <MethodLine details={house.details}/>
}

// What a page showed when its button was pressed.
pub data Agreement { ids: List<Text>, method: Method, is_rounded: Bool }

// A namesake can take someone's place unnoticed, so this stops the first press after anyone is
// replaced, or the method or its rounding changes. `calls.deciding_on` would also stop one after a
// newcomer has merely joined.
pub helper agreement_shown(house: HouseView, is_asking: Bool) {
  live ids = house.housemates.map(person => person.id)
  live method = (house.details.method, house.details.is_rounded)
  var earlier_ids = Set<Text>()
  var earlier_methods = Set<(Method, Bool)>()

  task remember_people {
    restart on @ids

    for id in @ids { @earlier_ids.add(id) }
  }

  task remember_method {
    restart on @method, is_asking

    if is_asking { @earlier_methods.add(@method) }
  }

  // The server has told them of one change, which the page may have yet to show. Once is enough.
  pub fn note_refusal(refused: Agreement, reason: CallError) {
    if reason.code == other_method_code {
      @earlier_methods = if @method == (refused.method, refused.is_rounded) {
        Set()
      } else {
        Set.of([@method])
      }
    } else if reason.kind is :invalid {
      @earlier_ids = if @ids == refused.ids { Set() } else { Set.of(@ids) }
    }
  }

  // Call this before any dialog, which would cover a change to the page behind it.
  pub fn at_press() -> Agreement {
    var changes = ""
    if is_full(house) and @earlier_ids.size > @ids.size {
      changes += "The people in the house have changed. "
    }

    if @earlier_methods.size > 1 { changes += "The method has changed. " }
    @earlier_ids = Set.of(@ids)
    @earlier_methods = Set.of([@method])
    if not changes.is_empty() { fail calls.invalid("{changes}Look again before you go on.") }
    Agreement { ids: @ids, method: house.details.method, is_rounded: house.details.is_rounded }
  }
}

pub fn warn_of_reveal(house: HouseView, what: Text, accept: Text) -> Bool {
  others = house.housemates
    .filter(person => not person.is_you)
    .map(person => "{person.name} ({address_of(person)})")
  await dialog.confirm(
    "Yours is the last {what}",
    detail: "It reveals everyone's figures and sets the rents by {method_name(house.details)}, for good. Yours are shown to {locale.list(others)}.",
    accept: accept,
    decline: "Not yet",
  )
}
