// The fields in which a host enters the rent, the bedrooms and the method.
import editing { Draft }
import icons { Icon }
import ../../share/terms { Currency, Details, Method, Room, max_rooms, min_rooms }
import ./layout { Field }
import ./methods { promise_of, rounding_promise }

pub view HouseFields(edit details: Draft<Details>) {
  live room_count = @details.terms.rooms.size

  <Field label="Name of the house" placeholder="14 Elm Street" value={edit @details.name} required/>
  <div class="pair">
    <Field label="Total rent" type="number" step="0.01" value={edit @details.terms.total} required/>
    <label>
      "Currency"
      <select value={edit @details.terms.currency}>
        for currency in Currency.all { <option value={currency.name}>{currency.label}</option> }
      </select>
    </label>
  </div>
  <hgroup>
    <h2>"Bedrooms"</h2>
    <p>"List one for each housemate, including you, up to {max_rooms}."</p>
  </hgroup>
  for position, _ in @details.terms.rooms {
    <RoomFields
      room={edit @details.terms.rooms[position]}
      position={position}
      may_remove={@room_count > min_rooms}
      on.remove={_ = @details.terms.rooms.remove(position)}
    />
  }
  <div>
    <button
      type="button"
      disabled={@room_count >= max_rooms}
      on.click={@details.terms.rooms.add().id.set(Random.below(1 << 50))}
    >
      <Icon name={icons.plus}/>
      "Add a bedroom"
    </button>
  </div>
  <hgroup>
    <h2>"Method"</h2>
    <p>"This sets the rents. The rooms are given out the same way under both."</p>
  </hgroup>
  <fieldset aria-label="Method">
    for method in Method.all {
      <label>
        <input type="radio" value={method.name} checked={edit @details.method}/>
        {method.label}
        <small>{promise_of(method)}</small>
      </label>
    }
  </fieldset>
  <label>
    <input type="checkbox" checked={edit @details.is_rounded}/>
    "Round the rents"
    <small>{rounding_promise(@details.method.value() else :equal_gain)}</small>
  </label>
}

view RoomFields(edit room: Draft<Room>, position: Int, may_remove: Bool, on.remove) {
  live number = position + 1

  <div class="bedroom room-{position}">
    <div>
      <input
        aria-label="Name of room {@number}"
        placeholder="Name, such as Attic"
        value={edit @room.name}
        required
      />
    </div>
    <div class="note">
      <input
        aria-label="Notes on room {@number}"
        placeholder="Size, light, noise… (optional)"
        value={edit @room.note}
      />
    </div>
    <button
      type="button"
      class="ghost icon"
      aria-label="Remove room {@number}"
      disabled={not may_remove}
      on.click={on.remove()}
    >
      <Icon name={icons.x}/>
    </button>
  </div>
}
