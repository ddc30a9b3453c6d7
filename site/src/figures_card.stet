// Someone's own part before the reveal: their form, and then their sealed figures.
import calls
import icons { Icon }
import locale
import ../../share/terms { Cents }
import ../../src/figures
import ../../src/houses { HouseView }
import ./amounts { money }
import ./confirming { ConfirmationPrompt, MethodToConfirm, agreement_shown }
import ./figures_form { FiguresForm }
import ./house_drawing { HouseDrawing }
import ./housemates_card { PeopleToConfirm }
import ./progress { is_full, is_ready, waiting_for }

pub view FiguresCard(house: HouseView) {
  var is_changing = false
  live agreement = agreement_shown(house, is_form_open: house.own_figures is none or @is_changing)

  // A click gets here before the form that it sends.
  <section
    class="card stack"
    role="presentation"
    on.click={@agreement.note_click(event.click_count)}
  >
    if house.own_figures is some(own) and not @is_changing {
      if not is_ready(house) {
        <ConfirmationPrompt house={house} agreement={@agreement}/>
      }
      <SealedFigures house={house} own={own} on.change={@is_changing = true}/>
    } else {
      <FiguresPrompt house={house} agreement={@agreement} on.close={@is_changing = false}/>
    }
  </section>
}

view FiguresPrompt(house: HouseView, agreement: agreement_shown, on.close) {
  live terms = house.details.terms
  live decision = calls.deciding_on(@terms)

  fn seal(amounts: List<Cents>) {
    shown = await agreement.at_press("answer", "Seal and reveal") else return
    await Server.figures.seal(
      house.id,
      @decision.seen,
      house.own_revision,
      shown.ids,
      shown.method,
      amounts,
      shown_rounded: shown.is_rounded,
    )
    await on.close()
  }

  <hgroup>
    <h2>"What is each room worth to you?"</h2>
    <p>
      "Divide {money(@terms.total.units, @terms.currency)} so that you'd be as happy with one room as another at those prices. "
      "Rooms that you leave blank share what's left."
    </p>
  </hgroup>
  if house.own_figures is none and house.terms_changed_at is some(moment) {
    <p class="alert warning">
      "The rent or the rooms were changed on {locale.date_time(moment)}. That cleared any earlier figures."
    </p>
  }
  <FiguresForm
    key={@terms}
    terms={@terms}
    sealed={house.own_figures}
    on.seal={await seal(value)}
    on.cancel={on.close()}
  >
    if is_full(house) {
      <PeopleToConfirm house={house}>
        "Sealing also confirms the method and who is in the house, and so who may see your figures at the reveal."
      </PeopleToConfirm>
    }
    <MethodToConfirm house={house}/>
  </FiguresForm>
  <small class="muted">
    "Only you can see or change your figures until everyone has answered, and confirmed the housemates and the method. Then they're all revealed, and are final."
  </small>
}

// They start out covered, since a housemate may be looking at the same screen.
view SealedFigures(house: HouseView, own: List<Cents>, on.change) {
  var is_showing = false

  <div class="stack sealed">
    if @is_showing {
      <HouseDrawing
        terms={house.details.terms}
        amounts={own.map(cents => Int(cents))}
        caption="The house as you see it"
      />
    } else {
      <div class="envelope"><span class="wax"><Icon name={icons.lock}/></span></div>
    }
    <hgroup class="centered">
      <h2>"Your figures are sealed"</h2>
      <p>
        "{waiting_for(house)}. "
        if is_full(house) {
          "The result appears here once everyone is ready."
        } else {
          "Once the house is full, you'll be asked to confirm who is in it, and the method."
        }
      </p>
    </hgroup>
    <div class="row">
      <button on.click={@is_showing = not @is_showing}>
        if @is_showing { "Hide them" } else { "Show them" }
      </button>
      // New figures would be sent behind the taking back, and be refused for not having seen it.
      <button
        disabled={Server.figures.take_back.pending_for(house.id) is not none}
        on.click={on.change()}
      >
        "Change them"
      </button>
      <button class="ghost" on.click={await Server.figures.take_back(house.id, house.own_revision)}>
        "Take them back"
      </button>
    </div>
  </div>
}
