// Nobody confirms a change of people or method before they've been told of it.
import test_tabs { BrowserTab, css }
import server/scenarios { TestClient, wait }
import ./account { joined_as }
import ./household { Household, code_of, ids_in, seal_in, to_the_cent }
import ./housemates
import ./main { play }

with scenarios, test_tabs

const people_changed = "The people in the house have changed."
const method_changed = "The method has changed."

fn remove_cy(home: Household) {
  home.ann.send(Server.housemates.remove(home.id, ids_in(home.ann, home.id)[2]))
}

fn let_in_another_cy(home: Household) -> TestClient {
  namesake = joined_as("Cy", mailbox: "cy.smith")
  _ = namesake.send(Server.housemates.join(code_of(home.ann, home.id)))
  namesake
}

fn others_seal(home: Household, cy: TestClient) {
  seal_in(home.ann, home.id, [120_000, 90_000, 90_000])
  seal_in(cy, home.id, [80_000, 110_000, 110_000])
}

// Bo sealed before Cy joined.
fn sealed_early() -> Household {
  home = Household.without_cy()
  seal_in(home.bo, home.id, [130_000, 120_000, 50_000])
  _ = home.cy.send(Server.housemates.join(home.code))
  home
}

// An earlier stop may still be in a notice, if its form has gone.
fn says(tab: BrowserTab, words: Str) -> Bool { tab.count(css("form"), showing: words) > 0 }

test "a namesake who comes in behind the last warning stops a press, and Bo keeps his figures" {
  play(() => {
    home = Household.full()
    others_seal(home, home.cy)
    bo = home.open(home.bo)
    bo.type("Your figure for Attic", "1300")
    bo.type("Your figure for Garden", "1200")
    bo.click("Seal my figures")
    remove_cy(home)
    namesake = let_in_another_cy(home)
    wait(3s)
    bo.click("Seal and reveal")
    expect says(bo, people_changed) and home.who_is_ready().is_empty()

    wait(3s)
    bo.click("Seal my figures")
    others_seal(home, namesake)
    expect home.rooms_and_rents(home.bo) == to_the_cent
  })
}

test "going by way of Change them doesn't get past the stop" {
  play(() => {
    (home, message) = (sealed_early(), each(people_changed, method_changed))
    bo = home.open(home.bo)
    if message == people_changed {
      remove_cy(home)
      _ = let_in_another_cy(home)
    } else {
      home.change_to(:no_envy)
    }

    wait(3s)
    bo.click("Change them")
    bo.click("Seal my figures")
    expect says(bo, message) and home.who_is_ready().is_empty()
    bo.click("Seal my figures")
    expect home.who_is_ready() == ["Bo"]
  })
}

test "the second half of a double click doesn't get past the stop" {
  play(() => {
    home = if each(false, true) { sealed_early() } else { Household.full() }
    bo = home.open(home.bo)
    remove_cy(home)
    _ = let_in_another_cy(home)
    wait(3s)
    bo.double_click(css(".open-house .primary"))
    wait(3s)
    expect says(bo, people_changed) and home.who_is_ready().is_empty()
    bo.press_in(
      if bo.is_visible("Start over") {
        "Your figure for Box"
      } else {
        "Confirm housemates and method"
      },
      "enter",
    )
    expect home.who_is_ready() == ["Bo"]
  })
}

test "someone whose page wasn't asking is told of a replacement wherever they can confirm it" {
  play(() => {
    (home, notice) = (Household.full(), "A housemate left or was removed on Mar 1, 2027")
    bo = home.open(home.bo)
    expect not says(bo, notice)
    bo.click("Seal my figures")
    if each(false, true) { remove_cy(home) } else { home.cy.send(Server.housemates.leave(home.id)) }
    _ = let_in_another_cy(home)
    wait(3s)
    expect says(bo, notice)
    bo.reload()
    bo.click("Change them")
    expect says(bo, notice)
    bo.click("Seal my figures")
    bo.click("Change them")
    expect home.who_is_ready() == ["Bo"] and not says(bo, notice)
  })
}

// ## Any buttons, in any order

table Button         | label: Str                      | may_confirm: Bool {
  seal               | "Seal my figures"               | true
  seal_and_reveal    | "Seal and reveal"               | true
  confirm            | "Confirm housemates and method" | true
  confirm_and_reveal | "Confirm and reveal"            | true
  not_yet            | "Not yet"                       | false
  change             | "Change them"                   | false
  cancel             | "Cancel"                        | false
  take_back          | "Take them back"                | false
  start_over         | "Start over"                    | false
}

// `press` picks one of the buttons that Bo's page offers, counting round them.
type Step = press(u8) | detour | remove_cy | fill_place | replace_cy | change_method | others_seal
type Steps = List<Step> where it.size <= 10

fn offered(tab: BrowserTab) -> List<Button> {
  labels = tab.texts(css(if is_warning(tab) { "dialog button" } else { "main button" }))
  Button.all.filter(button => labels.has(button.label))
}

fn is_warning(tab: BrowserTab) -> Bool { tab.is_visible("Not yet") }

// Bo's page, and what he's owed. `untold` has the changes that came while it was asking him.
data Watch {
  home: Household,
  bo: BrowserTab,
  cy: TestClient?,
  was_asked_at_removal: Bool = false,
  untold: Set<Text> = Set(),
  changed_since_stop: Set<Text> = Set(),
}

fn Watch.is_asking(self) -> Bool { offered(@bo).any(button => button.may_confirm) }

fn Watch.note(edit self, change: Str, was_asked: Bool) {
  if was_asked { @untold.add(change) }
  @changed_since_stop.add(change)
}

fn Watch.remove_cy(edit self) {
  if @cy.take() is none { return }
  @was_asked_at_removal = @is_asking()
  remove_cy(@home)
}

fn Watch.fill_place(edit self, number: Int) {
  if @cy is not none { return }
  namesake = joined_as("Cy", mailbox: "cy{number}")
  _ = namesake.send(Server.housemates.join(code_of(@home.ann, @home.id)))
  @cy = namesake
  @note(people_changed, @was_asked_at_removal)
}

fn Watch.press(edit self, button: Button) {
  was_ready = @home.who_is_ready().has("Bo")
  @bo.click(button.label)
  if not button.may_confirm { return }
  for change in [people_changed, method_changed] {
    if says(@bo, change) {
      // He's stopped just once for it, and that press confirms nothing.
      expect @changed_since_stop.swap_remove(change)
      expect was_ready or not @home.who_is_ready().has("Bo")
      _ = @untold.swap_remove(change)
    }
  }
}

fn Watch.take(edit self, step: Step, number: Int) {
  match step {
    :press(choice) => {
      buttons = offered(@bo)
      @press(buttons[Int(choice) % buttons.size])
    }
    :detour => if not is_warning(@bo) {
      @bo.click("Fair Rent")
      @bo.click("Elm Street")
    }
    :remove_cy => @remove_cy()
    :fill_place => @fill_place(number)
    :replace_cy => {
      @remove_cy()
      @fill_place(number)
    }
    :change_method => {
      @note(method_changed, @is_asking())
      @home.change_to(if @home.method() == :no_envy { :equal_gain } else { :no_envy })
    }
    :others_seal => if @cy is some(cy) and not @home.who_is_ready().has("Bo") {
      others_seal(@home, cy)
    }
  }

  wait(2s)
  expect @untold.is_empty() or not @home.who_is_ready().has("Bo")
}

test "whichever buttons Bo uses, he's stopped once before he confirms what changed as he was asked" (
  has_sealed: Bool,
  steps: Steps,
) {
  set_time_limit(5m)
  play(() => {
    home = if has_sealed { sealed_early() } else { Household.full() }
    var watch = Watch { home, bo: home.open(home.bo), cy: home.cy }

    // At the end he presses whatever confirms, which may take a stop, a warning and a sealing.
    for number, step in steps + [Step.fill_place] + List.filled(5, Step.press(0)) {
      if home.seen_by(home.bo).outcome is not none { break }
      if number > steps.size and home.who_is_ready().has("Bo") { break }
      watch.take(step, number)
    }

    expect home.who_is_ready().has("Bo")
  })
}
