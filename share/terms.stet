// What a host enters about a house. A form shows the message that follows each `where`.

pub const min_rooms = 2
pub const max_rooms = 5

pub type Money = Decimal(2)
pub type Rent = Money where 0 < it <= 10_000_000, "Enter a rent from 0.01 to 10,000,000."

// Figures and rents are worked out in cents. No figure is over the highest rent.
pub type Cents = Int where 0 <= it <= 1_000_000_000, "A figure has to be from zero to the total."

// A whole unit of any of the currencies, in cents.
pub const dollar = 100

// Each of these has cents, as Money does.
pub table Currency | code: Str | label: Str {
  usd              | "USD"     | "US dollars"
  eur              | "EUR"     | "Euros"
  gbp              | "GBP"     | "British pounds"
  cad              | "CAD"     | "Canadian dollars"
  aud              | "AUD"     | "Australian dollars"
  nzd              | "NZD"     | "New Zealand dollars"
  chf              | "CHF"     | "Swiss francs"
  inr              | "INR"     | "Indian rupees"
}

// How the rents are set. It makes no difference to who gets which room.
pub table Method | label: Str {
  equal_gain     | "Equal gain"
  no_envy        | "No envy"
}

// By these, a page knows why a confirmation was refused.
pub const other_method_code = "other_method"
pub const other_people_code = "other_people"

pub type HouseName = Text
  where not it.is_blank() and it.char_count() <= 60, "Name the house, in up to 60 characters."

pub type RoomName = Text
  where not it.is_blank() and it.char_count() <= 30, "Name the room, in up to 30 characters."

pub type RoomNote = Text where it.char_count() <= 200, "Keep this to 200 characters."

// `id` only tells the rows of a form apart. Everywhere else, a room goes by its position.
pub data Room { key id: Int, name: RoomName, note: RoomNote = "" }

pub type Rooms = List<Room> where min_rooms <= it.size <= max_rooms, "List 2 to 5 bedrooms."

// Everything that a housemate's figures depend on. Whenever it changes, they're cleared.
pub data Terms { total: Rent, currency: Currency = :usd, rooms: Rooms }

// `is_rounded` goes with the method, so whatever shows, confirms or changes that covers both.
pub data Details {
  name: HouseName,
  terms: Terms,
  method: Method = :equal_gain,
  is_rounded: Bool = false,
}
  where not is_rounded or terms.total.units % dollar == 0,
    "The rents can't be rounded while the total has cents, since they wouldn't add up to it."

pub fn Details.has_method(self, method: Method, is_rounded: Bool) -> Bool {
  @method == method and @is_rounded == is_rounded
}

// Whether there's a figure for each room, and they add up to the total.
pub fn Terms.is_divided_by(self, figures: [Cents]) -> Bool {
  figures.size == @rooms.size and figures.sum() == @total.units
}
