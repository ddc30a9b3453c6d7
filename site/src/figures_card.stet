// Someone's own part before the reveal: their form, and then their sealed figures.
import calls
import icons { Icon }
import locale
import widgets/dialog
import ../../share/terms { Basis, Cents }
import ../../src/figures
import ../../src/houses { HouseView }
import ./amounts { money }
import ./figures_form { FiguresForm }
import ./house_drawing { HouseDrawing }

pub view FiguresCard(house: HouseView) {
  live terms = house.details.terms
  live decision = calls.deciding_on(Basis { terms: @terms, last_removal_at: house.last_removal_at })
  var is_changing = false

  fn seal(amounts: List<Cents>) {
    others_sealed = house.housemates.count(person => person.has_answered and not person.is_you)
    if others_sealed == @terms.rooms.size - 1 and not await confirm_reveal() { return }
    await Server.figures.seal(house.id, @decision.seen, amounts)
    @is_changing = false
  }

  <section class="card stack">
    if house.own_figures is some(own) and not @is_changing {
      <SealedFigures house={house} own={own} on.change={@is_changing = true}/>
    } else {
      <hgroup>
        <h2>"What is each room worth to you?"</h2>
        <p>
          "Divide {money(@terms.total.units, @terms.currency)} so that you'd be as happy with one room as another at those prices. "
          "Rooms that you leave blank share what's left."
        </p>
      </hgroup>
      if house.own_figures is none and house.terms_changed_at is some(moment) {
        <p class="alert warning">
          "The rent or the rooms were changed on {locale.date_time(moment)}. That cleared any earlier figures."
        </p>
      }
      if house.own_figures is none and house.last_removal_at is some(moment) {
        <p class="alert warning">
          "A housemate was removed on {locale.date_time(moment)}. That cleared any earlier figures."
        </p>
      }
      <FiguresForm
        key={@terms}
        terms={@terms}
        sealed={house.own_figures}
        on.seal={await seal(value)}
        on.cancel={@is_changing = false}
      />
      <small class="muted">
        "Only you can see or change your figures until the last answer is in. Then everyone's are revealed, and are final."
      </small>
    }
  </section>
}

fn confirm_reveal() -> Bool {
  await dialog.confirm(
    "Yours is the last answer",
    detail: "Sealing it reveals everyone's figures and sets the rents, for good.",
    accept: "Seal and reveal",
    decline: "Not yet",
  )
}

// They start out covered, since a housemate may be looking at the same screen.
view SealedFigures(house: HouseView, own: List<Cents>, on.change) {
  var is_showing = false

  <div class="stack sealed">
    if @is_showing {
      <HouseDrawing
        terms={house.details.terms}
        amounts={own.map(cents => Int(cents))}
        caption="The house as you see it"
      />
    } else {
      <div class="envelope"><span class="wax"><Icon name={icons.lock}/></span></div>
    }
    <hgroup class="centered">
      <h2>"Your figures are sealed"</h2>
      <p>"{waiting_for(house)}. The result appears here with the last answer."</p>
    </hgroup>
    <div class="row">
      <button on.click={@is_showing = not @is_showing}>
        if @is_showing { "Hide them" } else { "Show them" }
      </button>
      <button on.click={on.change()}>"Change them"</button>
      <button class="ghost" on.click={await Server.figures.take_back(house.id)}>
        "Take them back"
      </button>
    </div>
  </div>
}

pub fn waiting_for(house: HouseView) -> Text {
  var awaited =
    house.housemates.filter(person => not person.has_answered).map(person => person.name)
  free_places = house.details.terms.rooms.size - house.housemates.size
  if free_places > 0 { awaited.push("{free_places} more to join") }
  "Waiting for {locale.list(awaited)}"
}
