// A figure changes only when its owner means it to, whatever they slide it with.
import test_tabs { BrowserTab, css, open_blank_tab }
import server/scenarios { wait }
import ./household { Household, to_the_cent, uneven_figures }
import ./main { play }

with scenarios, test_tabs

// Bo has typed 1,300 and 1,200 on a phone, and left Box blank.
fn bos_phone(home: Household) -> BrowserTab {
  _ = home.bo.open_tab("/", browser: "phone")  // This signs it in.
  tab = open_blank_tab(browser: "phone")
  tab.add_touch_screen()
  tab.resize(390, 700)
  tab.visit("/houses/{home.id}")
  tab.type("Your figure for Attic", "1300")
  tab.type("Your figure for Garden", "1200")
  tab
}

fn typed(tab: BrowserTab) -> List<Text> {
  ["Attic", "Garden", "Box"].map(room => tab.value("Your figure for {room}"))
}

fn page_top(tab: BrowserTab) -> F64 { tab.bounding_box(css("h1")).y }

fn center(tab: BrowserTab, target: Str) {
  tab.scroll_by(css("form"), 0.0, tab.bounding_box(target).y - 350.0)
}

// Puts a finger on the target's middle line, at `along` of its width. Returns that point.
fn touch(tab: BrowserTab, target: Str, along: F64) -> (F64, F64) {
  box = tab.bounding_box(target)
  (x, y) = (box.width * along, box.height / 2.0)
  tab.finger_down(target, x, y)
  (x, y)
}

test "swiping up from a slider scrolls the page, and what Bo typed sets his rent" {
  play(() => {
    home = Household.full()
    home.ann.send(home.sealing(uneven_figures[0]))
    home.cy.send(home.sealing(uneven_figures[2]))
    bo = bos_phone(home)

    // Garden's knob is two fifths of the way along.
    for (room, along) in [("Garden", 0.1), ("Garden", 0.4), ("Box", 0.7)] {
      (x, y) = touch(bo, "Slider for {room}", along)
      top = page_top(bo)
      bo.finger_move("Slider for {room}", x, y - 150.0)
      bo.finger_up()
      expect page_top(bo) < top - 100.0 and typed(bo) == ["1300", "1200", ""]
      bo.scroll_by(css("form"), 0.0, page_top(bo) - top)
    }

    bo.click("Seal my figures")
    bo.click("Seal and reveal")
    expect home.rooms_and_rents(home.bo) == to_the_cent
  })
}

// How far a finger goes down, and to one side. It then turns, and goes on sideways.
const swipes: List<(F64, F64)> = [(-100.0, 0.0), (-100.0, 90.0), (100.0, 30.0)]

test "a touch that scrolls changes no figure at any moment, wherever it starts" {
  set_time_limit(5m)
  play(() => {
    target = each("Slider for Attic", "Slider for Box", "Your figure for Garden", "Start over")
    bo = bos_phone(Household.full())

    // The middle two are on the knobs of Box and Attic.
    for along in [0.02, 0.18, 0.43, 0.98] {
      for (down, aside) in swipes {
        center(bo, target)
        top = page_top(bo)
        always(
          () => typed(bo) == ["1300", "1200", ""],
          () => {
            (x, y) = touch(bo, target, along)
            inward = if bo.bounding_box(target).x + x < 195.0 { 1.0 } else { -1.0 }
            bo.finger_move(target, x + inward * aside, y + down)
            bo.finger_move(target, x + inward * (aside + 60.0), y)
            bo.finger_up()
          },
        )

        expect page_top(bo) != top and sliders(bo) == ["130000", "120000", "50000"]
      }
    }
  })
}

fn sliders(tab: BrowserTab) -> List<Text> {
  ["Attic", "Garden", "Box"].map(room => tab.value("Slider for {room}"))
}

test "a sideways drag or a tap sets a figure on a phone, even after a swipe" {
  play(() => {
    bo = bos_phone(Household.full())
    (x, y) = touch(bo, "Slider for Garden", 0.4)
    bo.finger_move("Slider for Garden", x, y - 100.0)
    bo.finger_up()

    // The figure follows the finger before it's lifted.
    _ = touch(bo, "Slider for Garden", 0.4)
    bo.finger_move("Slider for Garden", 0.0, y + 10.0)
    expect typed(bo) == ["1300", "0", ""]
    bo.finger_up()
    expect typed(bo) == ["1300", "0", ""]

    // The step would otherwise scroll to it, and tap at once.
    center(bo, "Slider for Box")
    wait(1s)
    bo.tap("Slider for Box")
    expect typed(bo) == ["1300", "0", "1500"]
  })
}

test "a touch that only catches a moving page isn't a tap" {
  play(() => {
    bo = bos_phone(Household.full())
    bo.scroll_by(css("form"), 0.0, 100.0)
    bo.tap("Slider for Garden")
    expect typed(bo) == ["1300", "1200", ""]
  })
}

test "a mouse and the arrow keys set a figure, even after a swipe" {
  play(() => {
    bo = bos_phone(Household.full())
    (x, y) = touch(bo, "Slider for Garden", 0.4)
    bo.finger_move("Slider for Garden", x, y - 100.0)
    bo.finger_up()
    bo.press_in("Slider for Garden", "right")
    expect typed(bo) == ["1300", "1205", ""]

    bo.point_at("Slider for Garden", x, y)
    bo.pointer_down()
    bo.point_at("Slider for Garden", 0.0, y)
    expect typed(bo) == ["1300", "0", ""]
    bo.pointer_up()
    bo.click("Slider for Box")
    expect typed(bo) == ["1300", "0", "1500"]
  })
}

test "a figure goes back if the browser takes over a touch that had begun to slide" {
  play(() => {
    bo = bos_phone(Household.full())
    (_, y) = touch(bo, "Slider for Box", 0.2)
    bo.finger_move("Slider for Box", 0.0, y)
    expect typed(bo) == ["1300", "1200", "0"]
    bo.cancel_touch()
    expect typed(bo) == ["1300", "1200", ""]
    bo.press_in("Slider for Box", "right")
    expect typed(bo) == ["1300", "1200", "505"]
  })
}

test "on a phone the sliders span the form, and what it says of a wrong figure fits" {
  play(() => {
    bo = bos_phone(Household.full())
    bo.type("Your figure for Attic", "1.200")
    expect bo.bounding_box("Slider for Attic").width == bo.bounding_box(css("form")).width
    expect not bo.overflows_horizontally(css("html, .card, .balance"))
  })
}
