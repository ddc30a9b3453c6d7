// The two steps from the figures to the rents, set out so that anyone can check them, and how
// the other rooms compare.
import fields
import icons { Icon }
import extra/data_table
import ../../share/terms { Details, Terms }
import ../../src/houses { Share }
import ./amounts { money, signed_money }
import ./gains { better_share, gain, tempting_room }
import ./odd_dollars { has_moved_a_rent, rounding_reason }

pub view Working(details: Details, shares: List<Share>) {
  live terms = details.terms

  // An amount that's about the whole rent, and has cents, takes the most room.
  live amount_length = money(@terms.total.units / 100 * 100 + 99, @terms.currency).char_count()

  <div class="stack working" style.--amount-length="{@amount_length}">
    <FiguresTable terms={@terms} shares={shares}/>
    <RentsTable details={details} shares={shares}/>
    if shares.first_where(share => share.person.is_you) is some(own) {
      <GainsTable terms={@terms} own={own} shares={shares}/>
    }
  </div>
}

fn combined_value(shares: [Share]) -> Int { shares.sum(share => share.figures[share.room]) }

data FiguresRow { position: Int, name: Text }
FiguresRow is fields.Fields

view FiguresTable(terms: Terms, shares: List<Share>) {
  live rows = List.filled_by(shares.size, position => FiguresRow {
    position,
    name: shares[position].person.name,
  })

  // A room's column goes by its position.
  live columns = [data_table.column("name", "Housemate", sortable: false, cell_class: "wrap")]
    + List.filled_by(terms.rooms.size, room => {
      data_table.column("{room}", terms.rooms[room].name, numeric: true, has_data: false)
    })

  live table = data_table.table(@rows, row => "{row.position}", @columns)

  <section class="card stack" id="figures">
    <hgroup>
      <h2>"Why these rooms"</h2>
      <p>
        "This is what everyone said. The marked figures come to {money(combined_value(shares), terms.currency)}, "
        "and no other way of giving out the rooms comes to more."
      </p>
    </hgroup>
    <data_table.Table table={@table} label="Everyone's figures">
      view cell(row, field) {
        share = shares[row.position]
        match field.to_int() {
          none => "{row.name}"
          some(room) if room == share.room => <strong class="chosen room-{room}">
            <Icon name={icons.check} role="img" aria-label="Their room"/>
            {money(share.figures[room], terms.currency)}
          </strong>
          some(room) => <span class="passed-over">
            {money(share.figures[room], terms.currency)}
          </span>
        }
      }
    </data_table.Table>
    if shares.first_where(share => share.person.is_you) is some(own) {
      <Swaps terms={terms} own={own} others={shares.filter(share => not share.person.is_you)}/>
    }
  </section>
}

view Swaps(terms: Terms, own: Share, others: List<Share>) {
  <details class="screen-only">
    <summary>"What if I swapped with someone?"</summary>
    <ul class="list">
      for other in others key other.person.id {
        loss = combined_value([own, other]) - own.figures[other.room] - other.figures[own.room]
        effect = if loss == 0 {
          "make no difference to the combined value"
        } else {
          "lower the combined value by {money(loss, terms.currency)}"
        }
        <li>"Taking {terms.rooms[other.room].name} from {other.person.name} would {effect}."</li>
      }
    </ul>
  </details>
}

data RentsRow {
  id: Text,
  name: Text,
  room: Text,
  figure: Int,
  sweetener: Int,
  equal_part: Int,
  rounding: Int,
  rent: Int,
}

RentsRow is fields.Fields

fn rents_rows(terms: Terms, shares: [Share]) -> List<RentsRow> {
  rows = shares.map(share => RentsRow {
    id: share.person.id,
    name: share.person.name,
    room: terms.rooms[share.room].name,
    figure: share.figures[share.room],
    sweetener: share.sweetener,
    equal_part: share.figures[share.room] - share.sweetener + share.rounding - share.rent,
    rounding: share.rounding,
    rent: share.rent,
  })

  together = RentsRow {
    id: "together",
    name: "Together",
    room: "All rooms",
    figure: rows.sum(row => row.figure),
    sweetener: rows.sum(row => row.sweetener),
    equal_part: rows.sum(row => row.equal_part),
    rounding: rows.sum(row => row.rounding),
    rent: rows.sum(row => row.rent),
  }

  rows + [together]
}

view RentsTable(details: Details, shares: List<Share>) {
  live terms = details.terms
  live surplus = combined_value(shares) - @terms.total.units
  live sweeteners = shares.sum(share => share.sweetener)
  live left = @surplus - @sweeteners
  live columns = [
    data_table.column("name", "Housemate", sortable: false, cell_class: "wrap"),
    data_table.column("room", "Room", sortable: false, cell_class: "wrap"),
    data_table.column("figure", "Own figure", sortable: false),
    data_table.column(
      "sweetener",
      "Less sweetener",
      sortable: false,
      hidden: details.method != :no_envy,
    ),
    data_table.column(
      "equal_part",
      if details.method == :no_envy { "Less equal part" } else { "Less" },
      sortable: false,
    ),
    data_table.column(
      "rounding",
      "Rounding",
      sortable: false,
      hidden: not has_moved_a_rent(shares),
    ),
    data_table.column("rent", "Rent", sortable: false),
  ]
  live table = data_table.table(rents_rows(@terms, shares), row => row.id, @columns)

  <section class="card stack" id="rents">
    <hgroup>
      <h2>"Why these rents"</h2>
      <p>
        if @surplus == 0 {
          "The marked figures make exactly the rent, so everyone pays their own figure."
        } else if @sweeteners == 0 {
          "The marked figures are {money(@surplus, @terms.currency)} more than the rent, so everyone gets an equal part of that off."
        } else {
          "The marked figures are {money(@surplus, @terms.currency)} more than the rent. "
          "First come the sweeteners, which are the least off at which nobody would rather have another room. "
          if @left == 0 {
            "They take all of it, so there's no equal part."
          } else {
            "They take {money(@sweeteners, @terms.currency)}, and everyone gets an equal part of the other {money(@left, @terms.currency)} off."
          }
        }
        if @left % shares.size != 0 {
          " It doesn't divide evenly, so those who joined last get a cent more."
        }
        if details.method == :no_envy and @sweeteners == 0 { " Nobody needed a sweetener." }
      </p>
      if rounding_reason(details, shares) is some(reason) { <p id="rounding">{reason}</p> }
    </hgroup>
    <data_table.Table table={@table} label="Everyone's rent">
      view cell(row, field) {
        match field {
          "figure" => "{money(row.figure, @terms.currency)}"
          "sweetener" => "{money(row.sweetener, @terms.currency)}"
          "equal_part" => "{money(row.equal_part, @terms.currency)}"
          "rounding" => "{signed_money(row.rounding, @terms.currency)}"
          "rent" => <strong class.together={row.id == "together"}>
            {money(row.rent, @terms.currency)}
          </strong>
          else => "{@table.cell_text(row, field)}"
        }
      }
    </data_table.Table>
    if @sweeteners > 0 { <SweetenerReasons terms={@terms} shares={shares}/> }
  </section>
}

view SweetenerReasons(terms: Terms, shares: List<Share>) {
  <ul class="list">
    for share in shares key share.person.id {
      room = tempting_room(share, shares) else continue
      <li>
        "{share.person.name}'s sweetener is {money(share.sweetener, terms.currency)}. With a cent less, they'd prefer {terms.rooms[room].name}."
      </li>
    }
  </ul>
}

data GainsRow { position: Int, room: Text, figure: Int, rent: Int, gain: Int }
GainsRow is fields.Fields

view GainsTable(terms: Terms, own: Share, shares: List<Share>) {
  live rows = shares.sorted_by(share => share.room).map(share => GainsRow {
    position: share.room,
    room: terms.rooms[share.room].name,
    figure: own.figures[share.room],
    rent: share.rent,
    gain: gain(own, share),
  })

  live columns = [
    data_table.column("room", "Room", sortable: false, cell_class: "wrap"),
    data_table.column("figure", "Your figure", sortable: false),
    data_table.column("rent", "Its rent", sortable: false),
    data_table.column("gain", "Your gain", sortable: false),
  ]
  live table = data_table.table(@rows, row => "{row.position}", @columns)

  <section class="card stack" id="gains">
    <hgroup>
      <h2>"Would I rather have another room?"</h2>
      <p>
        "Your gain from a room is your figure for it, less its rent. "
        <strong>
          if better_share(own, shares) is some(better) {
            "{terms.rooms[better.room].name} beats your room by {money(gain(own, better) - gain(own, own), terms.currency)}."
          } else if @rows.any(row => row.gain > gain(own, own)) {
            "No other room beats yours by more than a cent."
          } else {
            "No other room beats yours."
          }
        </strong>
      </p>
    </hgroup>
    <data_table.Table table={@table} label="Your gain from each room">
      view cell(row, field) {
        match field {
          "figure" => "{money(row.figure, terms.currency)}"
          "rent" => "{money(row.rent, terms.currency)}"
          "gain" => <strong>{money(row.gain, terms.currency)}</strong>
          _ if row.position == own.room => <span>
            "{row.room} " <span class="badge primary">"Yours"</span>
          </span>
          else => "{row.room}"
        }
      }
    </data_table.Table>
  </section>
}
