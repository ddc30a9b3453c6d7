// The form in which someone divides the total among the rooms.
import icons { Icon }
import ../../share/terms { Cents, Room, Terms }
import ./amounts { money }
import ./dividing { field_text, read_cents }
import ./figure_slider { FigureSlider }
import ./house_drawing { HouseDrawing }

// `sealed` is what they've already answered, if anything. `children` go just above the buttons.
pub view FiguresForm(
  terms: Terms,
  sealed: List<Cents>?,
  children: view(),
  on.seal: List<Cents>,
  on.cancel,
) {
  var typed: List<Text> =
    sealed?.map(cents => field_text(cents)) else List.filled(terms.rooms.size, "")
  live total = terms.total.units
  live amounts = dividing.fill_blanks(@typed.map(text => read_cents(text)), @total)
  live left = @total - @amounts.sum()
  live is_readable = @typed.all(text => text.is_blank() or read_cents(text) is not none)

  fn scale_to_fit() {
    @typed = dividing.in_proportion(@amounts, @total).map(cents => field_text(cents))
  }

  // Housemates may share a device, so what's typed here isn't kept on it.
  <form data-never-store="" on.submit={await on.seal(@amounts.map(cents => Cents(cents)))}>
    <div class="beside-drawing">
      <div class="stack rooms">
        for position, room in terms.rooms {
          // allow(old-index): the rooms never move, since the form starts over if they change.
          <RoomFigure
            terms={terms}
            position={position}
            room={room}
            amount={@amounts[position]}
            typed={edit @typed[position]}
          />
        }
      </div>
      <div class="wide-only">
        <HouseDrawing terms={terms} amounts={@amounts} caption="The house as you see it"/>
      </div>
    </div>
    <div class="row balance">
      <p role="status">
        if not @is_readable {
          <span class="status danger">"Write each figure as an amount, such as 850 or 850.50"</span>
          <small class="muted">
            "Use at most two digits after the point, and no mark between the thousands: 1200, not 1.200."
          </small>
        } else if @left > 0 {
          <span class="status warning">"{money(@left, terms.currency)} still to place"</span>
        } else if @left < 0 {
          <span class="status danger">"{money(0 - @left, terms.currency)} over the total"</span>
        } else {
          <span class="status success">"Adds up to {money(@total, terms.currency)}"</span>
        }
      </p>
      if @is_readable and @left != 0 and @left != @total {
        <button type="button" class="small" on.click={scale_to_fit()}>"Scale to fit"</button>
      }
    </div>
    children()
    <footer>
      <button type="button" class="ghost" on.click={@typed.fill("")}>"Start over"</button>
      if sealed is not none {
        <button type="button" on.click={on.cancel()}>"Cancel"</button>
      }
      <button class="primary" disabled={@left != 0 or not @is_readable}>
        <Icon name={icons.lock}/>
        "Seal my figures"
      </button>
    </footer>
  </form>
}

// A blank field shows the room's part of what's left as its placeholder.
view RoomFigure(terms: Terms, position: Int, room: Room, amount: Int, edit typed: Text) {
  <div class="figure room-{position}">
    <div class="about">
      <strong><span class="swatch"></span>" {room.name}"</strong>
      if not room.note.is_blank() { <small class="muted">{room.note}</small> }
    </div>
    <div class="input">
      <input
        type="number"
        min="0"
        step="any"
        inputmode="decimal"
        autocomplete="off"
        aria-label="Your figure for {room.name}"
        placeholder={field_text(amount)}
        value={edit @typed}
      />
      <span class="muted">{terms.currency.code}</span>
    </div>
    <FigureSlider
      min="0"
      max="{terms.total.units}"
      step="{dividing.slider_step(terms.total.units)}"
      aria-label="Slider for {room.name}"
      aria-valuetext={money(amount, terms.currency)}
      amount={amount}
      typed={edit @typed}
    />
  </div>
}
