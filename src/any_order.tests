// People come, go, answer and confirm in any order, often from a page that's out of date. After
// each step, the server has to agree with a model of the rules in NOTES.md.
import calls { Edit, Seen }
import server/scenarios { Reply, TestClient }
import ../share/terms { Details, Method }
import ./account { joined }
import ./figures
import ./household { code_of, elm_street, ids_in }
import ./housemates
import ./houses
import ./main { play }

// Ann is the host.
type Person = ann | bo | cy | di

type Deed =
  | join
  | leave
  | be_removed
  | seal
  | confirm
  | take_back
  | change_rooms
  | change_method
  | change_rounding
  | rename

// A deed is done from a page that has missed the last `lag` changes of people or method.
type Lag = Int where 0 <= it <= 2
data Step { person: Person, deed: Deed, lag: Lag }
type Steps = List<Step> where it.size <= 24

data Page { people: List<Person>, method: Method, is_rounded: Bool }

data Model {
  people: List<Person> = [:ann],
  method: Method = :equal_gain,
  is_rounded: Bool = false,
  earlier_pages: List<Page> = [],  // latest first
  sealed: Set<Person> = Set(),
  confirmed: Set<Person> = Set(),
  changers: List<Person> = [],  // who made each sealing and taking back
}

fn Model.is_revealed(self) -> Bool { @confirmed.size == 3 }

fn Model.shown(self, lag: Lag) -> Page {
  if lag == 0 {
    return Page { people: @people, method: @method, is_rounded: @is_rounded }
  }

  @earlier_pages.get(lag - 1) else Page { people: [], method: :equal_gain, is_rounded: false }
}

// Returns whether the step is accepted.
fn Model.apply(edit self, step: Step) -> Bool {
  (person, shown) = (step.person, @shown(step.lag))
  if step.deed == :join and not @people.has(person) and @people.size < 3 {
    @earlier_pages.insert(0, @shown(0))
    @people.push(person)
  }

  if not @people.has(person) or (@is_revealed() and step.deed != :join) { return false }
  may_confirm = @people.size == 3
    and @people.all(other => shown.people.has(other))
    and shown.method == @method
    and shown.is_rounded == @is_rounded
  match step.deed {
    :join => {}
    :leave | :be_removed => {
      if person == :ann { return false }
      @earlier_pages.insert(0, @shown(0))
      @people.retain(other => other != person)
      @sealed.swap_remove(person)
      @confirmed = Set()
    }
    :seal => {
      @changers.push(person)
      @sealed.add(person)
      if may_confirm { @confirmed.add(person) } else { @confirmed.swap_remove(person) }
    }
    :confirm => {
      if not may_confirm or not @sealed.has(person) { return false }
      @confirmed.add(person)
    }
    :take_back => {
      @changers.push(person)
      @sealed.swap_remove(person)
      @confirmed.swap_remove(person)
    }
    :change_rooms => {
      if person != :ann { return false }
      @sealed = Set()
      @confirmed = Set()
    }
    :change_method | :change_rounding => {
      if person != :ann { return false }
      @earlier_pages.insert(0, @shown(0))
      if step.deed == :change_method {
        @method = other_than(@method)
      } else {
        @is_rounded = not @is_rounded
      }

      @confirmed = Set()
    }
    :rename => return person == :ann
  }

  true
}

fn other_than(method: Method) -> Method {
  if method == :no_envy { :equal_gain } else { :no_envy }
}

// `clients` and `user_ids` are in the order of Person's cases.
data RealHouse {
  id: Text,
  code: Text,
  details: Details,
  clients: List<TestClient>,
  user_ids: List<Text>,
}

fn RealHouse.new() -> RealHouse {
  clients = Person.all.map(person => joined(person.name))

  // Each sets up a house, which gives their user id. The steps are taken in Ann's.
  ids = clients.map(client => client.send(Server.houses.create(elm_street())))
  user_ids = List.filled_by(ids.size, i => ids_in(clients[i], ids[i])[0])
  RealHouse {
    id: ids[0],
    code: code_of(clients[0], ids[0]),
    details: elm_street(),
    clients,
    user_ids,
  }
}

fn RealHouse.send(self, step: Step, shown: Page, revision: Int) -> Reply {
  client = @clients[Int(step.person)]
  shown_ids = shown.people.map(person => @user_ids[Int(person)])
  match step.deed {
    :join => client.post_call(Server.housemates.join(@code))
    :leave => client.post_call(Server.housemates.leave(@id))
    :be_removed => @clients[0].post_call(Server.housemates.remove(@id, @user_ids[Int(step.person)]))
    :seal => client.post_call(
      Server.figures.seal(
        @id,
        Seen.of(@details.terms),
        revision,
        shown_ids,
        shown.method,
        [300_000, 0, 0],
        shown_rounded: shown.is_rounded,
      )
    )
    :confirm => client.post_call(
      Server.figures.confirm(@id, shown_ids, shown.method, shown_rounded: shown.is_rounded)
    )
    :take_back => client.post_call(Server.figures.take_back(@id, revision))
    :change_rooms | :change_method | :change_rounding | :rename => {
      var edited = copy @details
      match step.deed {
        :change_rooms => edited.terms.rooms.swap(0, 1)
        :change_method => edited.method = other_than(edited.method)
        :change_rounding => edited.is_rounded = not edited.is_rounded
        else => edited.name += "!"
      }

      client.post_call(Server.houses.update(@id, Edit.of(@details, edited)))
    }
  }
}

fn everyone_does(deed: Deed) -> List<Step> {
  Person.all.map(person => Step { person, deed, lag: 0 })
}

test "a house is revealed just when all have confirmed its people and method" (
  first: Steps,
  then: Steps,
) with scenarios {
  set_time_limit(5m)
  play(() => {
    var real = RealHouse(), model = Model {}

    // Chance alone would seldom get near a reveal.
    steps = first
      + everyone_does(:seal)
      + everyone_does(:join)
      + then
      + everyone_does(:join)
      + everyone_does(:confirm)
      + everyone_does(:seal)
    for step in steps {
      status = real.send(step, model.shown(step.lag), model.changers.count(it => it == step.person))
        .status()
      expect if model.apply(step) { status == 200 } else { status is 400 | 403 | 404 }

      house = real.clients[0].send(Server.houses.one(real.id))
      expect house.housemates.map(it => (it.name, it.has_answered, it.has_confirmed))
        == model.people.map(it => (Text(it.name), model.sealed.has(it), model.confirmed.has(it)))
      expect (house.outcome is not none) == model.is_revealed()
      expect house.details.method == model.method and house.details.is_rounded == model.is_rounded
      real.details = house.details
      if house.invitation_code is some(code) { real.code = code }
    }

    expect model.is_revealed()
  })
}
