// What the page shows after the reveal. Each amount here was worked out by hand.
import test_tabs { css }
import server/scenarios { becomes_true }
import ./household { Household, envious_figures }
import ./main { play }

with scenarios, test_tabs

test "the last to answer is asked first, and then everyone's screen shows the result" {
  play(() => {
    home = Household.awaiting_cy()
    (ann, cy) = (home.open(home.ann), home.open(home.cy))
    cy.type("Your figure for Attic", "1400")
    cy.type("Your figure for Box", "600")
    cy.click("Seal my figures")
    cy.click("Not yet")
    expect home.who_has_answered() == ["Ann", "Bo"]
    cy.click("Seal my figures")
    cy.click("Seal and reveal")

    expect cy.texts(css(".own-share dd")) == ["Attic", "$1,250"]
    expect becomes_true(2s, () => ann.texts(css(".own-share dd")) == ["Garden", "$1,050"])
    expect ann.is_visible("You said it was worth $1,200, so you come out $150 ahead.")
    expect ann.texts(css(".floor")) == ["Attic Cy $1,250", "Garden Ann $1,050", "Box Bo $700"]
    expect ann.is_visible("Together, $3,000")
    ann.click("Copy the result")
    expect ann.copied()
      == "Elm Street\nAttic: Cy pays $1,250\nGarden: Ann pays $1,050\nBox: Bo pays $700\nTotal: $3,000"
  })
}

test "the working shows every figure, and how each rent follows" {
  play(() => {
    home = Household.revealed()
    tab = home.open(home.bo)
    expect tab.has_text(css("#figures"), "The marked figures come to $3,450,")
    expect tab.texts(css("#figures tr")) == [
      "Housemate Attic Garden Box",
      "Ann $1,100 $1,200 $700",
      "Bo $1,150 $1,000 $850",
      "Cy $1,400 $1,000 $600",
    ]
    expect tab.texts(css(".chosen")) == ["$1,200", "$850", "$1,400"]
    tab.click("What if I swapped with someone?")
    expect tab.texts(css("details li")) == [
      "Taking Garden from Ann would lower the combined value by $350.",
      "Taking Attic from Cy would lower the combined value by $500.",
    ]

    expect tab.has_text(css("#rents"), "$450 more than the rent")
      and not tab.screen().contains("a cent more")
    expect tab.texts(css("#rents tbody tr")) == [
      "Ann Garden $1,200 $150 $1,050",
      "Bo Box $850 $150 $700",
      "Cy Attic $1,400 $150 $1,250",
      "Together All rooms $3,450 $450 $3,000",
    ]
  })
}

test "a rent below zero and an odd cent are both explained" {
  play(() => {
    home = Household.full()
    home.ann.send(home.sealing([3000, 0, 0]))
    home.bo.send(home.sealing([0, 3000, 0]))
    home.cy.send(home.sealing([1450, 1450, 100]))
    tab = home.open(home.cy)
    expect tab.texts(css(".floor .amount")) == ["$1,966.67", "$1,966.67", "-$933.34"]
    expect tab.texts(css(".own-share > *")) == ["Your room", "Box", "You're paid", "$933.34"]
    expect tab.has_text(css(".alert"), "the others' rents include $933.34 that goes to Cy.")
    expect tab.has_text(css("#rents"), "those who joined last get a cent more")
    tab.click("Copy the result")
    expect tab.copied()?.contains("Box: Cy is paid $933.34") == true
  })
}

test "if everyone agrees, the page says that there's nothing to take off" {
  play(() => {
    home = Household.full()
    for person in [home.ann, home.bo, home.cy] { person.send(home.sealing([500, 1600, 900])) }
    tab = home.open(home.bo)
    expect tab.texts(css(".own-share dd")) == ["Garden", "$1,600"]
    expect tab.is_visible("That's just what you said it was worth.")
    expect tab.has_text(css("#rents"), "so everyone pays their own figure.")
    tab.click("What if I swapped with someone?")
    expect tab.is_visible("Taking Box from Cy would make no difference to the combined value.")

    // The dearer the room, the taller it's drawn.
    heights = tab.bounding_boxes(css(".floor")).map(box => box.height)
    expect heights[0] < heights[2] < heights[1]
  })
}

// ## Would I rather have another room?

test "under Equal gain, only someone who would gain more from another room is told of it" {
  play(() => {
    home = Household.under(:equal_gain, envious_figures)
    bo = home.open(home.bo)
    expect bo.texts(css("#gains tr")) == [
      "Room Your figure Its rent Your gain",
      "Attic $1,300 $1,050 $250",
      "Garden Yours $1,200 $1,050 $150",
      "Box $500 $900 -$400",
    ]
    expect bo.is_visible("Attic beats your room by $100.")
    for person in [home.ann, home.cy] {
      expect home.open(person).is_visible("No other room beats yours.")
    }
  })
}
