// One house, as one of its housemates sees it.
import ../../src/houses
import ./amounts { money }
import ./layout { MemberLayout }

view HouseScreen(id: Text) at "/houses/{id}" in MemberLayout {
  live house = await Server.houses.one(id)
  live terms = @house.details.terms

  <title>{@house.details.name}</title>
  <header>
    <hgroup>
      <h1>{@house.details.name}</h1>
      <p>"{money(@terms.total.units, @terms.currency)} for {@terms.rooms.size} bedrooms"</p>
    </hgroup>
  </header>
}
