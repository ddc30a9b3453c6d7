// The houses that someone is in.
import ../../src/houses
import ./layout { MemberLayout }

view HomeScreen() at "/" in MemberLayout {
  live listed = await Server.houses.mine()

  <h1>"Your houses"</h1>
  <ul class="list">
    for house in @listed { <li><h2>{house.details.name}</h2></li> }
  </ul>
}
