// The house and the people that most scenes start from.
import calls { Edit, ExportCall, Seen }
import test_tabs { BrowserTab }
import server/scenarios { TestClient }
import ../share/terms { Cents, Details, Method, Room, Terms }
import ./account { joined }
import ./figures
import ./housemates
import ./houses { HouseView }

pub fn elm_street() -> Details {
  rooms: List<Room> = [
    Room { id: 1, name: "Attic", note: "Skylight and its own shower" },
    Room { id: 2, name: "Garden", note: "Opens onto the patio, next to the kitchen" },
    Room { id: 3, name: "Box" },
  ]

  Details { name: "Elm Street", terms: Terms { total: 3000, rooms } }
}

// Ann is the host.
pub data Household { id: Text, code: Text, ann: TestClient, bo: TestClient, cy: TestClient }

// Bo has joined. Cy has an account, and there's a place left for her.
pub fn Household.without_cy() -> Household {
  (ann, bo, cy) = (joined("Ann"), joined("Bo"), joined("Cy"))
  id = ann.send(Server.houses.create(elm_street()))
  code = code_of(ann, id)
  _ = bo.send(Server.housemates.join(code))
  Household { id, code, ann, bo, cy }
}

pub fn Household.full() -> Household {
  home = Household.without_cy()
  _ = home.cy.send(Server.housemates.join(home.code))
  home
}

pub fn code_of(host: TestClient, id: Str) -> Text {
  host.send(Server.houses.one(id)).invitation_code else panic("a host is shown the link")
}

// The people whom a page that's up to date would show.
pub fn ids_in(person: TestClient, id: Str) -> List<Text> {
  person.send(Server.houses.one(id)).housemates.map(housemate => housemate.id)
}

// Seals these figures as such a page would.
pub fn seal_in(person: TestClient, id: Str, cents: List<Cents>) {
  house = person.send(Server.houses.one(id))
  shown = house.details
  person.send(
    Server.figures.seal(
      id,
      Seen.of(shown.terms),
      house.own_revision,
      ids_in(person, id),
      shown.method,
      cents,
      shown_rounded: shown.is_rounded,
    )
  )
}

pub fn Household.seen_by(self, person: TestClient) -> HouseView {
  person.send(Server.houses.one(@id))
}

pub fn Household.names(self) -> List<Text> { @seen_by(@ann).housemates.map(person => person.name) }

pub fn Household.method(self) -> Method { @seen_by(@ann).details.method }

// The call that changes the method, and nothing else.
pub fn Household.changing_to(self, method: Method) -> ExportCall<Details> {
  was = @seen_by(@ann).details
  Server.houses.update(@id, Edit.of(was, Details { ..was, method }))
}

pub fn Household.change_to(self, method: Method) { _ = @ann.send(@changing_to(method)) }

pub fn Household.is_rounded(self) -> Bool { @seen_by(@ann).details.is_rounded }

// The call that turns rounding on or off, and changes nothing else.
pub fn Household.setting_rounding(self, is_rounded: Bool) -> ExportCall<Details> {
  was = @seen_by(@ann).details
  Server.houses.update(@id, Edit.of(was, Details { ..was, is_rounded }))
}

pub fn Household.set_rounding(self, is_rounded: Bool) {
  _ = @ann.send(@setting_rounding(is_rounded))
}

pub fn Household.open(self, person: TestClient) -> BrowserTab { person.open_tab("/houses/{@id}") }

// The call that seals these figures, which are in dollars. By default it's for someone's first.
pub fn Household.sealing(self, dollars: [Int], revision: Int = 0) -> ExportCall<()> {
  Server.figures.seal(
    @id,
    Seen.of(elm_street().terms),
    revision,
    ids_in(@ann, @id),
    @method(),
    dollars.map(amount => Cents(amount * 100)),
    shown_rounded: @is_rounded(),
  )
}

// The calls that `person`'s page would make now, whatever they've sealed or taken back before.
pub fn Household.sealing_by(self, person: TestClient, dollars: [Int]) -> ExportCall<()> {
  @sealing(dollars, revision: @seen_by(person).own_revision)
}

pub fn Household.taking_back(self, person: TestClient) -> ExportCall<()> {
  Server.figures.take_back(@id, @seen_by(person).own_revision)
}

// The call that confirms the people and the method that the house has now.
pub fn Household.confirming(self) -> ExportCall<()> {
  Server.figures.confirm(@id, ids_in(@ann, @id), @method(), shown_rounded: @is_rounded())
}

// Ann does best in Garden, Bo in Box and Cy in Attic. That's worth 3,450, so each gets 150 off.
pub const anns_figures = [1100, 1200, 700]
pub const bos_figures = [1150, 1000, 850]
pub const cys_figures = [1400, 1000, 600]

pub fn Household.who_has_answered(self) -> List<Text> {
  @seen_by(@ann).housemates.filter(person => person.has_answered).map(person => person.name)
}

pub fn Household.who_is_ready(self) -> List<Text> {
  @seen_by(@ann).housemates.filter(person => person.has_confirmed).map(person => person.name)
}

// Everyone has joined, and only Cy hasn't answered.
pub fn Household.awaiting_cy() -> Household {
  home = Household.full()
  home.ann.send(home.sealing(anns_figures))
  home.bo.send(home.sealing(bos_figures))
  home
}

pub fn Household.revealed() -> Household {
  home = Household.awaiting_cy()
  home.cy.send(home.sealing(cys_figures))
  home
}

// Each housemate's room and rent, as `person` is shown them.
pub fn Household.rooms_and_rents(self, person: TestClient) -> List<(Int, Int)> {
  outcome = @seen_by(person).outcome else return []
  outcome.shares.map(share => (share.room, share.rent))
}

// ## Figures for which the methods differ

// Ann gets the Attic, Bo the Garden and Cy the Box. Under Equal gain, Bo would rather have Ann's.
pub const envious_figures: List<List<Int>> = [
  [1200, 900, 900],
  [1300, 1200, 500],
  [800, 1150, 1050],
]

pub const by_equal_gain: List<(Int, Int)> = [(0, 105_000), (1, 105_000), (2, 90_000)]
pub const by_no_envy: List<(Int, Int)> = [(0, 110_000), (1, 100_000), (2, 90_000)]

// A full house, in which people seal these figures in the order that they joined.
pub fn Household.under(
  method: Method,
  dollars: [List<Int>],
  is_rounded: Bool = false,
) -> Household {
  home = Household.full()
  home.change_to(method)
  if is_rounded { home.set_rounding(true) }
  people = [home.ann, home.bo, home.cy]
  for position, says in dollars { people[position].send(home.sealing(says)) }
  home
}

// ## Figures whose rents have cents

pub const uneven_figures: List<List<Int>> = [[1200, 900, 900], [1300, 1200, 500], [800, 1100, 1100]]

// These are under Equal gain.
pub const to_the_cent: List<(Int, Int)> = [(0, 103_334), (1, 103_333), (2, 93_333)]
pub const to_the_dollar: List<(Int, Int)> = [(0, 103_400), (1, 103_300), (2, 93_300)]
