// A figure changes only when its owner means it to, whatever they slide it with.
import test_tabs { BrowserTab, css, open_blank_tab }
import server/scenarios { wait }
import ./household { Household, to_the_cent, uneven_figures }
import ./main { play }

with scenarios, test_tabs

// Bo has typed 1,300 and 1,200 on a phone, and left Box blank.
fn bos_phone(home: Household) -> BrowserTab {
  _ = home.bo.open_tab("/", browser: "phone")  // This signs it in.
  tab = open_blank_tab(browser: "phone")
  tab.add_touch_screen()
  tab.resize(390, 700)
  tab.visit("/houses/{home.id}")
  tab.type("Your figure for Attic", "1300")
  tab.type("Your figure for Garden", "1200")
  tab
}

fn typed(tab: BrowserTab) -> List<Text> {
  ["Attic", "Garden", "Box"].map(room => tab.value("Your figure for {room}"))
}

fn page_top(tab: BrowserTab) -> F64 { tab.bounding_box(css("h1")).y }

// Puts a finger on the target's middle line, at `along` of its width. Returns that point.
fn touch(tab: BrowserTab, target: Str, along: F64) -> (F64, F64) {
  box = tab.bounding_box(target)
  (x, y) = (box.width * along, box.height / 2.0)
  tab.finger_down(target, x, y)
  (x, y)
}

test "swiping up from a slider scrolls the page, and what Bo typed sets his rent" {
  play(() => {
    home = Household.full()
    home.ann.send(home.sealing(uneven_figures[0]))
    home.cy.send(home.sealing(uneven_figures[2]))
    bo = bos_phone(home)

    // Garden's knob is two fifths of the way along.
    for (room, along) in [("Garden", 0.1), ("Garden", 0.4), ("Box", 0.7)] {
      (x, y) = touch(bo, "Slider for {room}", along)
      top = page_top(bo)
      bo.finger_move("Slider for {room}", x, y - 150.0)
      bo.finger_up()
      expect page_top(bo) < top - 100.0 and typed(bo) == ["1300", "1200", ""]
      bo.scroll_by(css("form"), 0.0, page_top(bo) - top)
    }

    bo.click("Seal my figures")
    bo.click("Seal and reveal")
    expect home.rooms_and_rents(home.bo) == to_the_cent
  })
}
