// What a house shows after the reveal.
import icons { Icon }
import locale
import ../../share/terms { Terms }
import ../../src/houses { HouseView, OutcomeView, Share }
import ./amounts { money }
import ./house_drawing { HouseDrawing }
import ./layout { copy_text }
import ./methods { method_name }
import ./odd_dollars { could_not_round }
import ./working { Working }

pub view RevealedHouse(house: HouseView, outcome: OutcomeView) {
  live terms = house.details.terms
  live by_room = outcome.shares.sorted_by(share => share.room)

  // The result can arrive while someone is at the foot of their form.
  task bring_into_view { Window.scroll_into_view("own-share") }

  <div class="stack">
    <section class="card verdict">
      <div class="stack">
        if own_share(outcome) is some(own) { <OwnShare terms={@terms} share={own}/> }
        <div class="row screen-only">
          <button
            class="primary"
            on.click={await copy_text(summary(house, @by_room), "The result")}
          >
            <Icon name={icons.clipboard}/>
            "Copy the result"
          </button>
          <button on.click={Window.print()}><Icon name={icons.printer}/>"Print"</button>
        </div>
        <small class="muted">
          "Revealed {locale.date_time(outcome.revealed_at)}. This is final."
        </small>
      </div>
      <HouseDrawing
        terms={@terms}
        amounts={@by_room.map(share => share.rent)}
        occupants={@by_room.map(share => share.person.name)}
        caption="Together, {money(@by_room.sum(share => share.rent), @terms.currency)}"
      />
    </section>
    for share in outcome.shares if share.rent < 0 key share.person.id {
      discount = if share.sweetener > 0 {
        "their sweetener and their equal part together"
      } else {
        "the amount that everyone gets off"
      }
      <p class="alert warning">
        "{share.person.name} valued {@terms.rooms[share.room].name} at less than {discount}. "
        "So the others' rents include {money(0 - share.rent, @terms.currency)} that goes to {share.person.name}."
      </p>
    }
    <Working details={house.details} shares={outcome.shares}/>
  </div>
}

pub fn own_share(outcome: OutcomeView) -> Share? {
  outcome.shares.first_where(share => share.person.is_you)
}

view OwnShare(terms: Terms, share: Share) {
  live figure = share.figures[share.room]

  <dl id="own-share" class="own-share room-{share.room}">
    <dt>"Your room"</dt>
    <dd><mark>{terms.rooms[share.room].name}</mark></dd>
    <dt>
      if share.rent < 0 { "You're paid" } else { "Your rent" }
    </dt>
    <dd>{money(share.rent.abs(), terms.currency)}</dd>
  </dl>
  <p class="saving">
    if @figure == share.rent {
      "That's just what you said it was worth."
    } else {
      "You said it was worth {money(@figure, terms.currency)}, so you come out "
      <strong class="success">"{money(@figure - share.rent, terms.currency)} ahead"</strong>
      "."
    }
  </p>
}

// The result as a message for a group chat. It leaves out the figures, which are for housemates.
fn summary(house: HouseView, shares: [Share]) -> Text {
  terms = house.details.terms
  lines = shares.map(share => {
    verb = if share.rent < 0 { "is paid" } else { "pays" }
    "{terms.rooms[share.room].name}: {share.person.name} {verb} {money(share.rent.abs(), terms.currency)}"
  })

  note = if could_not_round(house.details, shares) {
    "\nThese rents couldn't be rounded."
  } else {
    ""
  }

  "{house.details.name}\n{lines.join("\n")}\nTotal: {money(terms.total.units, terms.currency)}\nMethod: {method_name(house.details)}{note}"
}
