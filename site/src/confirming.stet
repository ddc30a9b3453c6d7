// Asking someone to confirm who is in the house, and its method.
import calls { CallError }
import locale
import widgets/dialog
import ../../share/terms { Method, other_method_code, other_people_code }
import ../../src/figures
import ../../src/houses { HouseView }
import ./housemates_card { PeopleToConfirm, address_of }
import ./methods { MethodLine, method_name }
import ./progress { is_full, is_last, is_ready }

// For someone whose sealed figures are unconfirmed. It shows nothing while a place is free.
pub view ConfirmationPrompt(house: HouseView, agreement: agreement_shown) {
  fn confirm() {
    shown = await agreement.at_press("confirmation", "Confirm and reveal") else return
    await Server.figures.confirm(
      house.id,
      shown.ids,
      shown.method,
      shown_rounded: shown.is_rounded,
    ) catch refusal {
      await agreement.note_refusal(refusal)
      fail refusal
    }
  }

  if is_full(house) {
    <form class="stack confirming" on.submit={await confirm()}>
      <h2>"Confirm the housemates and the method"</h2>
      <PeopleToConfirm house={house}>
        "Your figures stay sealed unless you agree that these people may see them at the reveal, and that this method may set your rent."
      </PeopleToConfirm>
      <MethodToConfirm house={house}/>
      <button class="primary">"Confirm housemates and method"</button>
    </form>
  }
}

// The method that a confirmation would be for.
pub view MethodToConfirm(house: HouseView) {
  if not is_ready(house) and house.method_changed_at is some(moment) {
    <p class="alert warning">
      "The method was changed to {method_name(house.details)} on {locale.date_time(moment)}. That withdrew any earlier confirmations."
    </p>
  }
  <MethodLine details={house.details}/>
}

// What a page showed when its button was pressed.
pub data Agreement { ids: List<Text>, method: Method, is_rounded: Bool }

// What has changed while a house's page was asking, with no press stopped for it yet. While a place
// is free, it isn't known whether those who have gone will be replaced or come back.
data Untold { gone_ids: Set<Text> = Set(), people: Bool = false, method: Bool = false }

// By house id. It's kept here so that it outlasts a visit to another screen.
var untold = Map<Text, Untold>()

// A namesake can take someone's place unnoticed, so this stops the first press after anyone is
// replaced, or the method or its rounding changes. `calls.deciding_on` would also stop one after a
// newcomer has merely joined. All of a house's buttons that confirm share one instance.
pub helper agreement_shown(house: HouseView, is_form_open: Bool) {
  live ids = house.housemates.map(person => person.id)
  live method = (house.details.method, house.details.is_rounded)
  var earlier_ids = List<Text>()
  var earlier_method: (Method, Bool)? = none
  var news = ""  // what the latest press was stopped for

  task note_changes {
    restart on house, is_form_open

    if is_ready(house) {
      _ = @untold.swap_remove(house.id)
      @earlier_ids = []
      @earlier_method = none
      if not is_form_open { return }
    }

    edit changes = @untold.get_or_insert(house.id, Untold {})
    for id in @earlier_ids {
      if not @ids.has(id) { changes.gone_ids.add(id) }
    }

    @earlier_ids = @ids
    if is_full(house) {
      if changes.gone_ids.any(id => not @ids.has(id)) { changes.people = true }
      changes.gone_ids = Set()
    }

    if is_form_open or is_full(house) {
      if @earlier_method is some(earlier) and earlier != @method { changes.method = true }
      @earlier_method = @method
    }
  }

  // The server has told them of one change, and once is enough.
  pub fn note_refusal(reason: CallError) {
    await next_draw()  // By then the page has noted that change too.
    edit changes = @untold.get_or_insert(house.id, Untold {})
    if reason.code == other_method_code { changes.method = false }
    if reason.code == other_people_code { changes = Untold { method: changes.method } }
  }

  // Returns what the press agrees to, or none if they decline the last warning.
  pub fn at_press(what: Text, accept: Text) -> Agreement? {
    stop_if_changed()
    shown = Agreement { ids: @ids, method: @method.0, is_rounded: @method.1 }
    if is_last(house) {
      if not await warn_of_reveal(house, what, accept) { return none }
      stop_if_changed()  // The warning has been covering the page.
    }

    shown
  }

  // The second half of a double click comes too soon for anyone to have read the stop, and would
  // clear it. So that's stopped again. Enter counts as a click, with a `count` of 0.
  pub fn note_click(count: Int) {
    if count < 2 { @news = "" }
  }

  fn stop_if_changed() {
    if @untold.get(house.id) is some(changes) {
      if changes.people { @news += "The people in the house have changed. " }
      if changes.method { @news += "The method has changed. " }
      @untold[house.id] = Untold { gone_ids: changes.gone_ids }
    }

    if not @news.is_empty() { fail calls.invalid("{@news}Look again before you go on.") }
  }
}

fn warn_of_reveal(house: HouseView, what: Text, accept: Text) -> Bool {
  others = house.housemates
    .filter(person => not person.is_you)
    .map(person => "{person.name} ({address_of(person)})")
  await dialog.confirm(
    "Yours is the last {what}",
    detail: "It reveals everyone's figures and sets the rents by {method_name(house.details)}, for good. Yours are shown to {locale.list(others)}.",
    accept: accept,
    decline: "Not yet",
  )
}
