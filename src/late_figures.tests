// A request that was held up never undoes what its sender has done since.
import calls { Edit, ExportCall }
import tasks
import test_tabs { BrowserTab, css }
import server/scenarios { becomes_true, kill, start, wait }
import ../share/terms { Cents }
import ./household { Household, elm_street, uneven_figures }
import ./housemates
import ./houses
import ./main { play }

with scenarios

const overtaken = "You've sealed or taken back your figures since this page last saw them"

// Ann has sealed.
fn awaiting_bo() -> Household { Household.under(:equal_gain, uneven_figures[..1]) }

fn device(home: Household, name: Str) -> BrowserTab {
  home.bo.open_tab("/houses/{home.id}", browser: name)
}

fn seal_on(tab: BrowserTab, dollars: [Int]) {
  if tab.is_visible("Change them") { tab.click("Change them") }
  for position, room in ["Attic", "Garden", "Box"] {
    tab.type("Your figure for {room}", "{dollars[position]}")
  }

  tab.click("Seal my figures")
}

test "figures that were held up on a phone don't replace a laptop's, or undo their taking back"
    with test_tabs {
  play(() => {
    home = awaiting_bo()
    phone = device(home, "phone")
    phone.set_network(:late_request(20s))
    seal_on(phone, [2000, 500, 500])
    phone.close()

    (laptop, is_taken_back) = (device(home, "laptop"), each(false, true))
    seal_on(laptop, [500, 1250, 1250])
    if is_taken_back { laptop.click("Take them back") }
    wait(1m)
    home.cy.send(home.sealing(uneven_figures[2]))
    if is_taken_back {
      expect home.who_has_answered() == ["Ann", "Cy"]
    } else {
      expect home.rooms_and_rents(home.bo) == [(0, 101_667), (1, 106_667), (2, 91_666)]
    }
  })
}

test "a page that's still open says why it was refused, and its next press counts" with test_tabs {
  play(() => {
    home = awaiting_bo()
    (phone, is_taking_back) = (device(home, "phone"), each(false, true))
    if is_taking_back { seal_on(phone, [2000, 500, 500]) }
    phone.set_network(:lost_request(3))
    if is_taking_back { phone.click("Take them back") } else { seal_on(phone, [2000, 500, 500]) }

    seal_on(device(home, "laptop"), [500, 1250, 1250])
    expect becomes_true(30s, () => phone.has_text(css("body"), overtaken))
    expect home.seen_by(home.bo).own_figures == some([50_000, 125_000, 125_000])
    expect home.who_is_ready() == ["Ann", "Bo"]

    wait(5s)
    phone.click("Take them back")
    expect home.who_has_answered() == ["Ann"]
  })
}

test "one device changes the figures again and again with no stop, even if a reply is lost"
    with test_tabs {
  play(() => {
    home = awaiting_bo()
    phone = device(home, "phone")
    for attic in [1000, 1100, 1200] {
      if attic == 1100 { phone.set_network(each(:ok, :lost_reply(1), :repeat(5s))) }
      seal_on(phone, [attic, 2000 - attic, 1000])
      expect becomes_true(10s, () => phone.is_visible("Your figures are sealed"))
      expect home.seen_by(home.bo).own_figures?.first() == Cents(attic * 100)
    }

    wait(1m)
    expect home.seen_by(home.bo).own_figures == some([120_000, 80_000, 100_000])
    expect not phone.has_text(css("body"), overtaken) and home.who_is_ready() == ["Ann", "Bo"]
  })
}

test "new figures wait for a taking back that's on its way from the same page" with test_tabs {
  play(() => {
    home = Household.awaiting_cy()
    phone = device(home, "phone")
    phone.set_network(:late_request(1s))
    phone.click("Take them back")
    expect phone.is_disabled("Change them")
    wait(5s)
    seal_on(phone, [500, 1250, 1250])
    expect home.seen_by(home.bo).own_figures == some([50_000, 125_000, 125_000])
  })
}

test "of two devices that act at once, just one is heeded" {
  play(() => {
    home = awaiting_bo()
    home.bo.send(home.sealing([1000, 1000, 1000]))
    racers = [home.sealing_by(home.bo, [3000, 0, 0]), home.taking_back(home.bo)]
    simulate(only: [], () => {
      statuses = tasks.map_index(2, i => home.bo.post_call(racers[i]).status())
      expect statuses
        == if home.seen_by(home.bo).own_figures is none { [400, 200] } else { [200, 400] }
    })
  })
}

// ## Requests in any order

// Bo's first two are requests that set out. `arrive` picks one of those that are on their way.
type Step =
  | seal
  | take_back
  | arrive(u8)
  | leave_and_return
  | change_rent_and_back
  | restart
  | ann_seals

type Steps = List<Step> where it.size <= 16

// `heeded_before` is how many of Bo's requests had been carried out when he made it.
data Request { call: ExportCall<()>, figures: List<Cents>?, heeded_before: Int }

test "a request is carried out just if no other of Bo's has been since he made it" (steps: Steps) {
  set_time_limit(5m)
  play(() => {
    home = Household.full()
    var on_their_way = List<Request>(), heeded = 0
    var sealed: List<Cents>? = none

    // Two stay on their way for as long as chance leaves them, and in the end everything arrives.
    all_steps = [Step.seal, :take_back] + steps + List.filled(steps.size + 2, Step.arrive(1))
    for number, step in all_steps {
      match step {
        :seal => {
          dollars = [number, 3000 - number, 0]
          figures = dollars.map(amount => Cents(amount * 100))
          on_their_way.push(Request {
            call: home.sealing_by(home.bo, dollars),
            figures,
            heeded_before: heeded,
          })
        }
        :take_back => on_their_way.push(Request {
          call: home.taking_back(home.bo),
          figures: none,
          heeded_before: heeded,
        })
        :arrive(choice) => {
          if on_their_way.is_empty() { continue }
          request = on_their_way.remove(Int(choice) % on_their_way.size)
          before = home.seen_by(home.bo)
          if request.heeded_before == heeded {
            home.bo.send(request.call)
            heeded += 1
            sealed = request.figures
          } else {
            expect home.bo.send(request.call) fails e and e.message.starts_with(overtaken)
            expect home.seen_by(home.bo) == before
          }
        }
        :leave_and_return => {
          home.bo.send(Server.housemates.leave(home.id))
          _ = home.bo.send(Server.housemates.join(home.code))
          sealed = none
        }
        :change_rent_and_back => {
          var dearer = elm_street()
          dearer.terms.total = 3100
          _ = home.ann.send(Server.houses.update(home.id, Edit.of(elm_street(), dearer)))
          _ = home.ann.send(Server.houses.update(home.id, Edit.of(dearer, elm_street())))
          sealed = none
        }
        :restart => {
          kill()
          start([])
        }
        :ann_seals => home.ann.send(home.sealing_by(home.ann, [1000, 1000, 1000]))
      }

      expect home.seen_by(home.bo).own_figures == sealed
    }
  })
}
