// People come, go, answer and confirm in any order, often from a page that's out of date. After
// each step, the server has to agree with a model of the rules in NOTES.md.
import calls { Edit, Seen }
import server/scenarios { Reply, TestClient }
import ../share/terms { Details }
import ./account { joined }
import ./figures
import ./household { code_of, elm_street, ids_in }
import ./housemates
import ./houses
import ./main { play }

// Ann is the host.
type Person = ann | bo | cy | di
type Deed = join | leave | be_removed | seal | confirm | take_back | change_rooms | rename

// A deed is done from a page that has missed the last `lag` changes of people.
type Lag = Int where 0 <= it <= 2
data Step { person: Person, deed: Deed, lag: Lag }
type Steps = List<Step> where it.size <= 24

data Model {
  people: List<Person> = [:ann],
  earlier_people: List<List<Person>> = [],  // latest first
  sealed: Set<Person> = Set(),
  confirmed: Set<Person> = Set(),
}

fn Model.is_revealed(self) -> Bool { @confirmed.size == 3 }

fn Model.shown(self, lag: Lag) -> List<Person> {
  if lag == 0 { @people } else { @earlier_people.get(lag - 1) else [] }
}

// Returns whether the step is accepted.
fn Model.apply(edit self, step: Step) -> Bool {
  (person, shown) = (step.person, @shown(step.lag))
  if step.deed == :join and not @people.has(person) and @people.size < 3 {
    @earlier_people.insert(0, @people)
    @people.push(person)
  }

  if not @people.has(person) or (@is_revealed() and step.deed != :join) { return false }
  saw_full_house = @people.size == 3 and @people.all(other => shown.has(other))
  match step.deed {
    :join => {}
    :leave | :be_removed => {
      if person == :ann { return false }
      @earlier_people.insert(0, @people)
      @people.retain(other => other != person)
      @sealed.swap_remove(person)
      @confirmed = Set()
    }
    :seal => {
      @sealed.add(person)
      if saw_full_house { @confirmed.add(person) } else { @confirmed.swap_remove(person) }
    }
    :confirm => {
      if not saw_full_house or not @sealed.has(person) { return false }
      @confirmed.add(person)
    }
    :take_back => {
      @sealed.swap_remove(person)
      @confirmed.swap_remove(person)
    }
    :change_rooms => {
      if person != :ann { return false }
      @sealed = Set()
      @confirmed = Set()
    }
    :rename => return person == :ann
  }

  true
}

// `clients` and `user_ids` are in the order of Person's cases.
data RealHouse {
  id: Text,
  code: Text,
  details: Details,
  clients: List<TestClient>,
  user_ids: List<Text>,
}

fn RealHouse.new() -> RealHouse {
  clients = Person.all.map(person => joined(person.name))

  // Each sets up a house, which gives their user id. The steps are taken in Ann's.
  ids = clients.map(client => client.send(Server.houses.create(elm_street())))
  user_ids = List.filled_by(ids.size, i => ids_in(clients[i], ids[i])[0])
  RealHouse {
    id: ids[0],
    code: code_of(clients[0], ids[0]),
    details: elm_street(),
    clients,
    user_ids,
  }
}

fn RealHouse.send(self, step: Step, shown: [Person]) -> Reply {
  client = @clients[Int(step.person)]
  shown_ids = shown.map(person => @user_ids[Int(person)])
  match step.deed {
    :join => client.post_call(Server.housemates.join(@code))
    :leave => client.post_call(Server.housemates.leave(@id))
    :be_removed => @clients[0].post_call(Server.housemates.remove(@id, @user_ids[Int(step.person)]))
    :seal => client.post_call(Server.figures.seal(@id, Seen.of(@details.terms), shown_ids, [
      300_000, 0, 0,
    ]))
    :confirm => client.post_call(Server.figures.confirm(@id, shown_ids))
    :take_back => client.post_call(Server.figures.take_back(@id))
    :change_rooms | :rename => {
      var edited = copy @details
      if step.deed == :rename { edited.name += "!" } else { edited.terms.rooms.swap(0, 1) }
      client.post_call(Server.houses.update(@id, Edit.of(@details, edited)))
    }
  }
}

fn everyone_does(deed: Deed) -> List<Step> {
  Person.all.map(person => Step { person, deed, lag: 0 })
}

test "a house is revealed just when all have confirmed its people" (first: Steps, then: Steps)
    with scenarios {
  set_time_limit(5m)
  play(() => {
    var real = RealHouse(), model = Model {}

    // Chance alone would seldom get near a reveal.
    steps = first
      + everyone_does(:seal)
      + everyone_does(:join)
      + then
      + everyone_does(:join)
      + everyone_does(:confirm)
      + everyone_does(:seal)
    for step in steps {
      status = real.send(step, model.shown(step.lag)).status()
      expect if model.apply(step) { status == 200 } else { status is 400 | 403 | 404 }

      house = real.clients[0].send(Server.houses.one(real.id))
      expect house.housemates.map(it => (it.name, it.has_answered, it.has_confirmed))
        == model.people.map(it => (Text(it.name), model.sealed.has(it), model.confirmed.has(it)))
      expect (house.outcome is not none) == model.is_revealed()
      real.details = house.details
      if house.invitation_code is some(code) { real.code = code }
    }

    expect model.is_revealed()
  })
}
