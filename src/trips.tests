// Draws whole trips, and goes by what the shoppers are shown. These tests don't use the model.
import ./amounts { Drawn, Kind, Number, Unit }
import ./household { Household }

type Person = ann | bob
type Dish = pie | soup

// ## Leftovers

// The model's steps seldom use a leftover up exactly, which is where rounding shows.
test "however many trips it takes, a package is used up before another is bought" (
  package: Drawn,
  portion: Unit,
  per_package: Number,
  meals: List<Number>,
) {
  if package.unit.kind == portion.kind { return }
  size = package.as_fraction()
  var home = Household {}, eaten = 0, bought = 0
  home.tell(["PACK {size.words()} x", "CONVERT {per_package} {portion.name} = {size.words()} x"])
  for trip, meal in meals {
    home.tell(["WANT {meal} {portion.name} x", "START s{trip}"])
    eaten += meal
    count = eaten.ceil_div(per_package) - bought
    if count > 0 {
      expect home.list() == ["BUY {size.times(count).words()} x, {count} x {size.words()}"]
      home.tell(["GOT {trip} {size.times(count).words()} x"])
      bought += count
    }

    expect home.list().is_empty()
    home.tell(["DONE"])
  }
}

// ## Extras

// The amounts of rice on the lines that begin with `word`, in g, ml or things.
fn rice_on(list: [Text], word: Str) -> Map<Text, Int> {
  var amounts = Map<Text, Int>()
  for line in list {
    if line.cut(',').0.words().list() is [first, number, unit, "rice"] and first == word {
      amounts[unit] = number.to_int() else panic("loose amounts are whole")
    }
  }

  amounts
}

type Change = recipe(Dish, Number, Kind) | have(Number, Kind) | convert(Number, Number) | unconvert

fn Change.request(self) -> Text {
  match self {
    :recipe(dish, number, kind) => "RECIPE {dish.name}: {number} {kind.unit.name} rice"
    :have(number, kind) => "HAVE {number} {kind.unit.name} rice"
    :convert(ml, g) => "CONVERT {ml} ml = {g} g rice"
    :unconvert => "CONVERT none rice"
  }
}

// Any of these shows that someone is shopping.
type Sign = start | got

fn Sign.request(self, id: Int) -> Text {
  match self {
    :start => "START {id}"
    :got => "GOT {id} 1 g tea"
  }
}

// This goes by the list that the first shopper had, and not by how the server or the model works it
// out.
test "whatever makes a line appear or grow during a trip, the shoppers are told" (
  ratio: (Number, Number),
  before: [Change; 3],
  first: Sign,
  during: List<(Change, (Person, Sign)?, Person?)>,
) {
  var home = Household {}
  home.tell([Change.convert(ratio.0, ratio.1).request()])
  for change in before { home.tell([change.request()]) }
  seen = rice_on(home.list(), "BUY")
  was_joined = home.send("SHOW rice").contains("CONVERT")
  home.tell(["ann> {first.request(0)}"])

  for at, (change, later, back) in during {
    home.tell([change.request()])
    if later is some((person, sign)) {
      is_full = sign == :got and home.send("SHOW tea").starts_with("OK 200\n")
      expect home.send("{person.name}> {sign.request(at + 1)}")
        == if is_full { "ERR full" } else { "OK" }
    }

    if back is some(person) { home.tell(["{person.name}> BACK b{at}"]) }
    is_joined = home.send("SHOW rice").contains("CONVERT")
    extras = rice_on(home.list(), "EXTRA")
    for unit, amount in rice_on(home.list(), "BUY") {
      // Joining or parting two lines moves what was listed in one to the other.
      moved = if is_joined { "g" } else { "ml" }
      other = if is_joined { "ml" } else { "g" }
      if is_joined != was_joined and unit == moved and seen.has(other) { continue }
      expect (extras.get(unit) else 0) >= amount - (seen.get(unit) else 0)
    }
  }
}
