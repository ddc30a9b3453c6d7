// The houses that someone is in.
import icons { Icon }
import ../../src/houses { HouseView }
import ./amounts { rent_and_rooms }
import ./layout { MemberLayout }

view HomeScreen() at "/" in MemberLayout {
  live own_houses = await Server.houses.mine()

  <header>
    <h1>"Your houses"</h1>
    <a class="button primary" href="/new"><Icon name={icons.plus}/>"Set up a house"</a>
  </header>
  if @own_houses.is_empty() {
    <p class="empty">"You aren't in a house yet. Set one up, or ask your host for their link."</p>
  }
  <ul class="houses">
    for house in @own_houses { <HouseCard house={house}/> }
  </ul>
}

view HouseCard(house: HouseView) {
  live terms = house.details.terms

  <li class="card stack">
    <hgroup>
      <h2><a href="/houses/{house.id}">{house.details.name}</a></h2>
      <p>{rent_and_rooms(@terms)}</p>
    </hgroup>
  </li>
}
