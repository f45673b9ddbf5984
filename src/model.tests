// Compares the list with a plain model, written from README.md. The model keeps one flat history,
// converts by dividing, and finds how much to buy by adding a package at a time.
import ./household { Household }

type Food = rice | tea
type Person = ann | bob
type Dish = pie | soup
type Id = a | b | c
type Number = Int where 1 <= it <= 12

// The cases are named after the units.
type Kind = g | ml | each
data Amount { number: Number, kind: Kind }

table Ratio | from: Amount                    | to: Amount {
  density   | Amount { number: 2, kind: :ml } | Amount { number: 5, kind: :g }
  size      | Amount { number: 4, kind: :g }  | Amount { number: 1, kind: :each }
}

type Step =
  | recipe(Dish, Food, Amount, Food, Amount)
  | drop(Dish)
  | want(Person, Food, Amount)
  | unwant(Person, Food)
  | have(Food, Amount)
  | pack(Food, Amount?)
  | convert(Food, Ratio?)
  | got(Person, Id, Food, Amount)
  | undo(Person, Id)
  | done

const one = 1_000_000_000  // The model counts in billionths, so that it can divide.

type Reason = dish(Dish) | wish(Person) | cart(Person, Id) | pantry
data Entry { reason: Reason, food: Food, kind: Kind, size: Int }

type Model {
  entries: List<Entry> = [],
  at_start: List<Entry>? = none,
  packages: Map<Food, Amount?> = Map(),
  ratios: Map<Food, Ratio?> = Map(),
  used_ids: Set<(Person, Id)> = Set(),
}

fn Model.add(edit self, reason: Reason, food: Food, amount: Amount) {
  @entries.push(Entry { reason, food, kind: amount.kind, size: amount.number * one })
}

fn Model.package(self, food: Food, kind: Kind) -> Number? {
  if @packages.get(food) is some(some(package)) and package.kind == kind {
    package.number
  } else {
    none
  }
}

// An entry's size on the line for `kind`, or none if it isn't counted there.
fn Model.size_on(self, entry: Entry, food: Food, kind: Kind) -> Int? {
  if entry.food != food { return none }
  if @ratios.get(food) is some(some(ratio)) {
    (from, to) = if @package(food, ratio.from.kind) is none {
      (ratio.from, ratio.to)
    } else {
      (ratio.to, ratio.from)
    }

    if entry.kind == from.kind {
      return if kind == to.kind { entry.size * to.number / from.number } else { none }
    }
  }

  if entry.kind == kind { entry.size } else { none }
}

// What there is, less what's needed.
fn Model.surplus(self, entries: [Entry], food: Food, kind: Kind) -> Int {
  entries.sum(entry => {
    size = @size_on(entry, food, kind) else 0
    if entry.reason is :dish(_) | :wish(_) { -size } else { size }
  })
}

fn Model.step(self, food: Food, kind: Kind) -> Int { @package(food, kind) else 1 }

fn Model.to_buy(self, entries: [Entry], food: Food, kind: Kind) -> Int {
  surplus = @surplus(entries, food, kind)
  var amount = 0
  while surplus + amount * one < 0 { amount += @step(food, kind) }
  amount
}

fn Model.finish_trip(edit self) {
  for food in Food.all {
    is_needed = @entries.any(e => e.food == food and e.reason is :dish(_) | :wish(_))
    if is_needed and Kind.all.all(kind => @to_buy(@entries, food, kind) == 0) {
      left = Kind.all.map(kind => Entry {
        reason: :pantry,
        food,
        kind,
        size: @surplus(@entries, food, kind),
      })

      @entries = @entries.filter(e => e.food != food) + left
    }
  }

  for edit entry in @entries {
    if entry.reason is :cart(_, _) { entry.reason = :pantry }
  }

  @at_start = none
}

fn Amount.words(self) -> Text { "{@number} {@kind.name}" }

// Takes the step, and returns the request that does the same.
fn Model.apply(edit self, step: Step) -> Text {
  match step {
    :recipe(dish, first, first_amount, second, second_amount) => {
      @entries.retain(e => e.reason != :dish(dish))
      @add(:dish(dish), first, first_amount)
      @add(:dish(dish), second, second_amount)
      "RECIPE {dish.name}: {first_amount.words()} {first.name}, {second_amount.words()} {second.name}"
    }
    :drop(dish) => {
      @entries.retain(e => e.reason != :dish(dish))
      "DROP {dish.name}"
    }
    :want(person, food, amount) => {
      @entries.retain(e => e.reason != :wish(person) or e.food != food)
      @add(:wish(person), food, amount)
      "{person.name}> WANT {amount.words()} {food.name}"
    }
    :unwant(person, food) => {
      @entries.retain(e => e.reason != :wish(person) or e.food != food)
      "{person.name}> UNWANT {food.name}"
    }
    :have(food, amount) => {
      @entries.retain(e => e.reason != :pantry or e.food != food)
      @add(:pantry, food, amount)
      "HAVE {amount.words()} {food.name}"
    }
    :pack(food, package) => {
      @packages[food] = package
      "PACK {package?.words() else "none"} {food.name}"
    }
    :convert(food, ratio) => {
      @ratios[food] = ratio
      "CONVERT {ratio.map(r => "{r.from.words()} = {r.to.words()}") else "none"} {food.name}"
    }
    :got(person, id, food, amount) => {
      if @used_ids.add((person, id)) {
        if @at_start is none { @at_start = @entries }
        @add(:cart(person, id), food, amount)
      }

      "{person.name}> GOT {id.name} {amount.words()} {food.name}"
    }
    :undo(person, id) => {
      @entries.retain(e => e.reason != :cart(person, id))
      "{person.name}> UNDO {id.name}"
    }
    :done => {
      @finish_trip()
      "DONE"
    }
  }
}

fn Model.list(self) -> List<Text> {
  var lines = List<Text>(), notices = List<Text>()
  for food in Food.all {
    for kind in Kind.all {
      (what, step) = ("{kind.name} {food.name}", @step(food, kind))
      to_buy = @to_buy(@entries, food, kind)
      how: Text = if @package(food, kind) is none {
        "loose"
      } else {
        "{to_buy / step} x {step} {kind.name}"
      }

      if to_buy > 0 { lines.push("BUY {to_buy} {what}, {how}") }

      cart = @entries.filter(e => e.reason is :cart(_, _) and @size_on(e, food, kind) is not none)
      if @at_start is some(earlier) {
        extra = if cart.is_empty() { to_buy - @to_buy(earlier, food, kind) } else { to_buy }
        if extra > 0 { notices.push("EXTRA {extra} {what}") }
      }

      returnable = min(@surplus(@entries, food, kind), @surplus(cart, food, kind))
      var spare = 0
      while (spare + step) * one <= returnable { spare += step }
      who = Person.all.filter(person => cart.any(e => e.reason is :cart(p, _) and p == person))
      if spare > 0 and who.size == 1 { notices.push("SPARE {spare} {what}, {who[0].name}") }
      if spare > 0 and who.size == 2 { notices.push("DOUBLE {spare} {what}, ann, bob") }
    }
  }

  lines + notices
}

test "the list agrees with a plain model" (steps: List<Step>) {
  var home = Household {}, model = Model {}
  for step in steps {
    _ = home.send(model.apply(step))
    expect home.list() == model.list()
  }
}
