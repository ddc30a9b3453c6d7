// Someone's own part before the reveal: their form, and then their sealed figures.
import calls
import icons { Icon }
import locale
import widgets/dialog
import ../../share/terms { Basis, Cents }
import ../../src/figures
import ../../src/houses { HouseView }
import ./amounts { money }
import ./figures_form { FiguresForm }
import ./house_drawing { HouseDrawing }
import ./housemates_card { PeopleToConfirm }
import ./progress { is_full, is_last, must_confirm, waiting_for }

pub view FiguresCard(house: HouseView) {
  live terms = house.details.terms
  live decision = calls.deciding_on(Basis { terms: @terms, last_removal_at: house.last_removal_at })
  var is_changing = false

  fn seal(amounts: List<Cents>) {
    // These are read before the warning, which covers any change to the page behind it.
    shown_ids = housemate_ids(house)
    if is_last(house) and not await warn_of_reveal("answer", "Seal and reveal") { return }
    await Server.figures.seal(house.id, @decision.seen, shown_ids, amounts)
    @is_changing = false
  }

  fn confirm() {
    shown_ids = housemate_ids(house)
    if is_last(house) and not await warn_of_reveal("confirmation", "Confirm and reveal") { return }
    await Server.figures.confirm(house.id, shown_ids)
  }

  <section class="card stack">
    if house.own_figures is some(own) and not @is_changing {
      if must_confirm(house) {
        <div class="stack confirming">
          <h2>"Confirm who is in the house"</h2>
          <PeopleToConfirm house={house}>
            "Your figures stay sealed unless you agree that these people may see them at the reveal."
          </PeopleToConfirm>
          <button class="primary" on.click={await confirm()}>"Confirm these housemates"</button>
        </div>
      }
      <SealedFigures house={house} own={own} on.change={@is_changing = true}/>
    } else {
      <hgroup>
        <h2>"What is each room worth to you?"</h2>
        <p>
          "Divide {money(@terms.total.units, @terms.currency)} so that you'd be as happy with one room as another at those prices. "
          "Rooms that you leave blank share what's left."
        </p>
      </hgroup>
      if house.own_figures is none and house.terms_changed_at is some(moment) {
        <p class="alert warning">
          "The rent or the rooms were changed on {locale.date_time(moment)}. That cleared any earlier figures."
        </p>
      }
      if house.own_figures is none and house.last_removal_at is some(moment) {
        <p class="alert warning">
          "A housemate was removed on {locale.date_time(moment)}. That cleared any earlier figures."
        </p>
      }
      <FiguresForm
        key={@terms}
        terms={@terms}
        sealed={house.own_figures}
        on.seal={await seal(value)}
        on.cancel={@is_changing = false}
      >
        if is_full(house) {
          <PeopleToConfirm house={house}>
            "Sealing also confirms who is in the house, and so who may see your figures at the reveal."
          </PeopleToConfirm>
        }
      </FiguresForm>
      <small class="muted">
        "Only you can see or change your figures until everyone has answered, and confirmed who is in the house. Then they're all revealed, and are final."
      </small>
    }
  </section>
}

fn housemate_ids(house: HouseView) -> List<Text> { house.housemates.map(person => person.id) }

fn warn_of_reveal(what: Text, accept: Text) -> Bool {
  await dialog.confirm(
    "Yours is the last {what}",
    detail: "It reveals everyone's figures and sets the rents, for good.",
    accept: accept,
    decline: "Not yet",
  )
}

// They start out covered, since a housemate may be looking at the same screen.
view SealedFigures(house: HouseView, own: List<Cents>, on.change) {
  var is_showing = false

  <div class="stack sealed">
    if @is_showing {
      <HouseDrawing
        terms={house.details.terms}
        amounts={own.map(cents => Int(cents))}
        caption="The house as you see it"
      />
    } else {
      <div class="envelope"><span class="wax"><Icon name={icons.lock}/></span></div>
    }
    <hgroup class="centered">
      <h2>"Your figures are sealed"</h2>
      <p>
        "{waiting_for(house)}. "
        if is_full(house) {
          "The result appears here once everyone is ready."
        } else {
          "Once the house is full, you'll be asked to confirm who is in it."
        }
      </p>
    </hgroup>
    <div class="row">
      <button on.click={@is_showing = not @is_showing}>
        if @is_showing { "Hide them" } else { "Show them" }
      </button>
      <button on.click={on.change()}>"Change them"</button>
      <button class="ghost" on.click={await Server.figures.take_back(house.id)}>
        "Take them back"
      </button>
    </div>
  </div>
}
