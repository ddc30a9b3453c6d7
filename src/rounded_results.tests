// What the page shows of a result whose rents are rounded. Each amount here was worked out by hand.
import test_tabs { BrowserTab, css }
import server/scenarios
import ../share/terms { Cents, Currency, Details, Method, Money, Rent, Terms }
import ./account { joined }
import ./household { Household, code_of, elm_street, seal_in, uneven_figures }
import ./housemates
import ./houses
import ./main { play }

with scenarios, test_tabs

const names: List<Text> = ["Ann", "Bo", "Cy"]

// Bo's page, once everyone has sealed these figures in a house that has the box on.
fn open_result(
  figures: [List<Cents>],
  method: Method = :equal_gain,
  currency: Currency = :usd,
) -> BrowserTab {
  people = names[..figures.size].map(name => joined(name))
  agreed = Terms {
    total: Rent(Money.units(figures[0].sum())),
    currency,
    rooms: elm_street().terms.rooms[..figures.size],
  }

  id = people[0].send(Server.houses.create(Details {
    name: "Elm Street",
    terms: agreed,
    method,
    is_rounded: true,
  }))

  for person in people {
    _ = person.send(Server.housemates.join(code_of(people[0], id)))
  }

  for position, person in people { seal_in(person, id, figures[position]) }
  people[1].open_tab("/houses/{id}")
}

fn in_cents(dollars: [List<Int>]) -> List<List<Cents>> {
  dollars.map(says => says.map(amount => Cents(amount * 100)))
}

test "the result uses the rounded rents everywhere, and shows how they came about" {
  play(() => {
    bo = open_result(in_cents(uneven_figures))
    expect bo.texts(css(".own-share dd")) == ["Garden", "$1,033"]
    expect bo.is_visible("You said it was worth $1,200, so you come out $167 ahead.")
    expect bo.texts(css(".floor")) == ["Attic Ann $1,034", "Garden Bo $1,033", "Box Cy $933"]
    expect bo.texts(css("#rents tr")) == [
      "Housemate Room Own figure Less Rounding Rent",
      "Ann Attic $1,200 $166.66 +$0.66 $1,034",
      "Bo Garden $1,200 $166.67 -$0.33 $1,033",
      "Cy Box $1,100 $166.67 -$0.33 $933",
      "Together All rooms $3,500 $500 $0 $3,000",
    ]
    expect bo.texts(css("#rounding")) == [
      "Each rent is then rounded down to a whole amount, which leaves the total $1 short. Ann pays that, having lost the most cents. In a tie, whoever joined first pays.",
    ]
    expect bo.texts(css("#gains td strong")) == ["$266", "$167", "-$433"]
    expect bo.is_visible("Attic beats your room by $99.")
    bo.visit("/")
    expect bo.is_visible("You have Garden, and pay $1,033")
  })
}

test "with the box off, the result says nothing of rounding" {
  play(() => {
    home = Household.under(:equal_gain, uneven_figures)
    bo = home.open(home.bo)
    expect bo.texts(css(".floor .amount")) == ["$1,033.34", "$1,033.33", "$933.33"]
    expect not bo.screen().lower_ascii().replace("new round", "").contains("round")
  })
}

test "in a tie, whoever joined first pays, in the house's currency" {
  play(() => {
    bo = open_result(in_cents([[975, 1025], [1200, 800]]), currency: :eur)
    expect bo.texts(css(".floor")) == ["Attic Bo €1,087", "Garden Ann €913"]
    expect bo.has_text(css("#rounding"), "leaves the total €1 short. Ann pays that, having lost")
  })
}

test "whoever lost the most cents pays, even if they joined last" {
  play(() => {
    bo = open_result([
      [120_010, 90_000, 89_990],
      [130_000, 120_020, 49_980],
      [80_000, 115_030, 104_970],
    ])
    expect bo.texts(css("#rents tbody tr"))[..3] == [
      "Ann Attic $1,200.10 $150 -$0.10 $1,050",
      "Bo Garden $1,200.20 $150 -$0.20 $1,050",
      "Cy Box $1,049.70 $150 +$0.30 $900",
    ]
    expect bo.has_text(css("#rounding"), "Cy pays that, having lost")
  })
}

test "if rounding moved nothing, it has no column and no sentence" {
  play(() => {
    bo = open_result(in_cents([[1200, 900, 900], [1300, 1200, 500], [800, 1150, 1050]]))
    expect bo.texts(css(".floor .amount")) == ["$1,050", "$1,050", "$900"]
    expect not bo.has_text(css("#rents"), "Rounding") and bo.count(css("#rounding")) == 0
    expect bo.is_visible("Equal gain with rounded rents")
  })
}

test "under No envy, rounding comes after the sweeteners and the equal parts" {
  play(() => {
    bo = open_result(in_cents(uneven_figures), method: :no_envy)
    expect bo.texts(css("#rents tr")) == [
      "Housemate Room Own figure Less sweetener Less equal part Rounding Rent",
      "Ann Attic $1,200 $0 $133.33 +$0.33 $1,067",
      "Bo Garden $1,200 $100 $133.33 +$0.33 $967",
      "Cy Box $1,100 $0 $133.34 -$0.66 $966",
      "Together All rooms $3,500 $100 $400 $0 $3,000",
    ]
    expect bo.has_text(css("#rounding"), "$2 short. Ann and Bo pay $1 of that each, having lost")
    expect bo.is_visible("No other room beats yours.")
  })
}

test "someone who is paid to take a room is paid a whole amount" {
  play(() => {
    bo = open_result(in_cents([[3000, 0, 0], [2900, 100, 0], [0, 1400, 1600]]))
    expect bo.texts(css(".floor .amount")) == ["$2,434", "-$467", "$1,033"]
    expect bo.texts(css(".own-share > *")) == ["Your room", "Garden", "You're paid", "$467"]
    expect bo.has_text(css(".alert"), "the others' rents include $467 that goes to Bo.")
    expect bo.has_text(css("#rounding"), "Ann pays that, having lost")
  })
}

// ## Where the ticket's rounding would break a promise

test "the result says why an odd dollar is paid out of turn" {
  play(() => {
    bo = open_result(
      in_cents([[800, 1150, 1050], [1200, 950, 850], [1200, 1050, 750]]),
      method: :no_envy,
    )
    expect bo.texts(css(".floor")) == ["Attic Bo $1,134", "Garden Cy $983", "Box Ann $883"]
    expect bo.has_text(
      css("#rounding"),
      "Bo pays that. Going just by whose rent lost the most cents, and then by who joined first, would make someone pay more than they said, or prefer another room.",
    )
  })
}

test "the result and its copy say if the rents couldn't be rounded" {
  play(() => {
    bo = open_result([[100_050, 99_950], [100_050, 99_950]])
    expect bo.texts(css("#rents tr"))[..3] == [
      "Housemate Room Own figure Less Rent",
      "Ann Attic $1,000.50 $0 $1,000.50",
      "Bo Garden $999.50 $0 $999.50",
    ]
    expect bo.texts(css("#rounding")) == [
      "The rents keep their cents, since rounding them to make the total would make someone pay more than they said.",
    ]
    bo.click("Copy the result")
    expect bo.copied()?.ends_with("with rounded rents\nThese rents couldn't be rounded.") == true
  })
}
