// The houses that someone is in.
import icons { Icon }
import ../../src/houses { HouseView }
import ./amounts { money, rent_and_rooms }
import ./layout { Layout }
import ./outcome_screen { own_share }
import ./progress { is_full, is_ready, waiting_for }
import ./welcome { HowItWorks }

view HomeScreen() at "/" in Layout {
  live own_houses = await Server.houses.mine()

  task live { await Server.follow_changes() }

  <header>
    <h1>"Your houses"</h1>
    <a class="button primary" href="/new"><Icon name={icons.plus}/>"Set up a house"</a>
  </header>
  if @own_houses.is_empty() {
    <p class="empty">"You aren't in a house yet. Set one up, or ask your host for their link."</p>
    <HowItWorks/>
  }
  <ul class="houses">
    for house in @own_houses { <HouseCard house={house}/> }
  </ul>
}

view HouseCard(house: HouseView) {
  <li class="card stack">
    <hgroup>
      <h2><a href="/houses/{house.id}">{house.details.name}</a></h2>
      <p>{rent_and_rooms(house.details.terms)}</p>
    </hgroup>
    <div class="row progress"><Progress house={house}/></div>
  </li>
}

view Progress(house: HouseView) {
  live terms = house.details.terms

  if house.outcome is some(outcome) and own_share(outcome) is some(share) {
    verb = if share.rent < 0 { "are paid" } else { "pay" }
    <span class="badge success">"Decided"</span>
    <span>
      "You have {@terms.rooms[share.room].name}, and {verb} {money(share.rent.abs(), @terms.currency)}"
    </span>
  } else if house.own_figures is none {
    <span class="badge warning">"Your turn"</span>
    <span>
      "{house.housemates.count(person => person.has_answered)} of {@terms.rooms.size} answered"
    </span>
  } else if is_full(house) and not is_ready(house) {
    <span class="badge warning">"Your turn"</span>
    <span>"Confirm the housemates and the method"</span>
  } else {
    <span class="badge">"Sealed"</span>
    <span>{waiting_for(house)}</span>
  }
}
