// What the page shows after the reveal. Each amount here was worked out by hand.
import test_tabs { css }
import server/scenarios { becomes_true }
import ./household { Household, envious_figures }
import ./main { play }
import ../share/terms

with scenarios, test_tabs

test "the last to answer is asked first, and then everyone's screen shows the result" {
  play(() => {
    home = Household.awaiting_cy()
    (ann, cy) = (home.open(home.ann), home.open(home.cy))
    cy.type("Your figure for Attic", "1400")
    cy.type("Your figure for Box", "600")
    cy.click("Seal my figures")
    cy.click("Not yet")
    expect home.who_has_answered() == ["Ann", "Bo"]
    cy.click("Seal my figures")
    cy.click("Seal and reveal")

    expect cy.texts(css(".own-share dd")) == ["Attic", "$1,250"]
    expect becomes_true(2s, () => ann.texts(css(".own-share dd")) == ["Garden", "$1,050"])
    expect ann.is_visible("You said it was worth $1,200, so you come out $150 ahead.")
    expect ann.texts(css(".floor")) == ["Attic Cy $1,250", "Garden Ann $1,050", "Box Bo $700"]
    expect ann.is_visible("Together, $3,000")
    ann.click("Copy the result")
    expect ann.copied()
      == "Elm Street\nAttic: Cy pays $1,250\nGarden: Ann pays $1,050\nBox: Bo pays $700\nTotal: $3,000\nMethod: Equal gain"
  })
}

test "the working shows every figure, and how each rent follows" {
  play(() => {
    home = Household.revealed()
    tab = home.open(home.bo)
    expect tab.has_text(css("#figures"), "The marked figures come to $3,450,")
    expect tab.texts(css("#figures tr")) == [
      "Housemate Attic Garden Box",
      "Ann $1,100 $1,200 $700",
      "Bo $1,150 $1,000 $850",
      "Cy $1,400 $1,000 $600",
    ]
    expect tab.texts(css(".chosen")) == ["$1,200", "$850", "$1,400"]
    tab.click("What if I swapped with someone?")
    expect tab.texts(css("details li")) == [
      "Taking Garden from Ann would lower the combined value by $350.",
      "Taking Attic from Cy would lower the combined value by $500.",
    ]

    expect tab.has_text(css("#rents"), "$450 more than the rent")
      and not tab.screen().contains("a cent more")
    expect tab.texts(css("#rents tbody tr")) == [
      "Ann Garden $1,200 $150 $1,050",
      "Bo Box $850 $150 $700",
      "Cy Attic $1,400 $150 $1,250",
      "Together All rooms $3,450 $450 $3,000",
    ]
  })
}

test "a rent below zero and an odd cent are both explained" {
  play(() => {
    home = Household.full()
    home.ann.send(home.sealing([3000, 0, 0]))
    home.bo.send(home.sealing([0, 3000, 0]))
    home.cy.send(home.sealing([1450, 1450, 100]))
    tab = home.open(home.cy)
    expect tab.texts(css(".floor .amount")) == ["$1,966.67", "$1,966.67", "-$933.34"]
    expect tab.texts(css(".own-share > *")) == ["Your room", "Box", "You're paid", "$933.34"]
    expect tab.has_text(css(".alert"), "the others' rents include $933.34 that goes to Cy.")
    expect tab.has_text(css("#rents"), "those who joined last get a cent more")
    tab.click("Copy the result")
    expect tab.copied()?.contains("Box: Cy is paid $933.34") == true
  })
}

test "if everyone agrees, the page says that there's nothing to take off" {
  play(() => {
    home = Household.full()
    for person in [home.ann, home.bo, home.cy] { person.send(home.sealing([500, 1600, 900])) }
    tab = home.open(home.bo)
    expect tab.texts(css(".own-share dd")) == ["Garden", "$1,600"]
    expect tab.is_visible("That's just what you said it was worth.")
    expect tab.has_text(css("#rents"), "so everyone pays their own figure.")
    tab.click("What if I swapped with someone?")
    expect tab.is_visible("Taking Box from Cy would make no difference to the combined value.")

    // The dearer the room, the taller it's drawn.
    heights = tab.bounding_boxes(css(".floor")).map(box => box.height)
    expect heights[0] < heights[2] < heights[1]
  })
}

// ## Would I rather have another room?

test "under Equal gain, only someone who would gain more from another room is told of it" {
  play(() => {
    home = Household.under(:equal_gain, envious_figures)
    bo = home.open(home.bo)
    expect bo.texts(css("#gains tr")) == [
      "Room Your figure Its rent Your gain",
      "Attic $1,300 $1,050 $250",
      "Garden Yours $1,200 $1,050 $150",
      "Box $500 $900 -$400",
    ]
    expect bo.is_visible("Attic beats your room by $100.")
    for person in [home.ann, home.cy] {
      expect home.open(person).is_visible("No other room beats yours.")
    }
  })
}

// ## No envy

test "the working shows each sweetener and the room that it's for, but the copied result doesn't" {
  play(() => {
    home = Household.under(:no_envy, envious_figures)
    bo = home.open(home.bo)
    expect bo.has_text(
      css("#rents"),
      "They take $150, and everyone gets an equal part of the other $300 off.",
    )
    expect bo.texts(css("#rents tr")) == [
      "Housemate Room Own figure Less sweetener Less equal part Rent",
      "Ann Attic $1,200 $0 $100 $1,100",
      "Bo Garden $1,200 $100 $100 $1,000",
      "Cy Box $1,050 $50 $100 $900",
      "Together All rooms $3,450 $150 $300 $3,000",
    ]
    expect bo.texts(css("#rents li")) == [
      "Bo's sweetener is $100. With a cent less, they'd prefer Attic.",
      "Cy's sweetener is $50. With a cent less, they'd prefer Garden.",
    ]
    expect bo.texts(css("#gains td strong")) == ["$200", "$200", "-$400"]
    bo.click("Copy the result")
    expect bo.copied()
      == "Elm Street\nAttic: Ann pays $1,100\nGarden: Bo pays $1,000\nBox: Cy pays $900\nTotal: $3,000\nMethod: No envy"
    bo.set_printing(true)
    expect bo.is_visible("No envy")
    for person in [home.ann, home.bo, home.cy] {
      expect home.open(person).is_visible("No other room beats yours.")
    }
  })
}

test "odd cents go by what the sweeteners leave, and not by the whole surplus" {
  play(() => {
    home = Household.under(:no_envy, [[1000, 1000, 1000], [1000, 1000, 1000], [0, 1400, 1600]])
    tab = home.open(home.ann)
    expect tab.texts(css(".floor"))
      == ["Attic Ann $933.34", "Garden Bo $933.33", "Box Cy $1,133.33"]
    expect tab.texts(css("#rents li"))
      == ["Cy's sweetener is $400. With a cent less, they'd prefer Garden."]
    expect tab.has_text(css("#rents"), "those who joined last get a cent more")
  })
}

test "the page says if nobody needed a sweetener" {
  play(() => {
    method = each(terms.Method.no_envy, :equal_gain)
    home = Household.under(method, [[1500, 900, 600], [1200, 1200, 600], [1000, 1100, 900]])
    tab = home.open(home.ann)
    expect tab.texts(css(".floor .amount")) == ["$1,300", "$1,000", "$700"]
    expect tab.has_text(css("#rents"), "Nobody needed a sweetener.") == (method == :no_envy)
  })
}

test "the page says if the sweeteners take the whole surplus" {
  play(() => {
    home = Household.under(:no_envy, [[1000, 1000, 1000], [1000, 1000, 1000], [0, 1500, 1500]])
    expect home.open(home.cy)
      .has_text(css("#rents"), "They take all of it, so there's no equal part.")
  })
}

test "a rent below zero is put down to a sweetener only if its owner has one" {
  play(() => {
    home = Household.under(:no_envy, [[3000, 0, 0], [2900, 100, 0], [0, 1300, 1700]])
    tab = home.open(home.bo)
    expect tab.texts(css("#rents tbody tr"))[..3] == [
      "Ann Attic $3,000 $0 $200 $2,800",
      "Bo Garden $100 $0 $200 -$100",
      "Cy Box $1,700 $1,200 $200 $300",
    ]
    expect tab.texts(css("#rents li"))
      == ["Cy's sweetener is $1,200. With a cent less, they'd prefer Garden."]
    expect tab.texts(css(".alert")) == [
      "Bo valued Garden at less than the amount that everyone gets off. So the others' rents include $100 that goes to Bo.",
    ]
  })
}

test "a sweetener can take a rent below zero, though the equal part alone wouldn't" {
  play(() => {
    home = Household.under(:no_envy, [[500, 2500, 0], [0, 2000, 1000], [100, 900, 2000]])
    tab = home.open(home.cy)
    expect tab.texts(css("#rents tbody tr"))[0] == "Ann Attic $500 $500 $300 -$300"
    expect tab.has_text(
      css(".alert"),
      "at less than their sweetener and their equal part together.",
    )
  })
}
