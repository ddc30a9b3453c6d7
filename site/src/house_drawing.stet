// A house seen from the side, with a floor for each room.
import ../../share/terms { Terms }
import ./amounts { money }

// The larger a room's amount, the taller its floor. The lists go in the order of the rooms, and
// either may be left out.
pub view HouseDrawing(
  terms: Terms,
  caption: Str,
  amounts: List<Int> = [],
  occupants: List<Text> = [],
) {
  <figure>
    <div class="roof"></div>
    <ul class="floors" style.min-height="{terms.rooms.size * 4 + 5}rem">
      for position, room in terms.rooms {
        amount = amounts.get(position)
        <li class="floor room-{position}" style.flex-grow="{max(amount else 1, 0)}">
          <span class="window"></span>
          <div class="names">
            <strong>{room.name}</strong>
            if occupants.get(position) is some(occupant) { <div>{occupant}</div> }
          </div>
          if amount is some(cents) { <div class="amount">{money(cents, terms.currency)}</div> }
        </li>
      }
    </ul>
    <figcaption>{caption}</figcaption>
  </figure>
}
