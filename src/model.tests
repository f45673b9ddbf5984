// Compares the replies, the list, the pantry and the meals with a plain model, written from
// README.md. The model keeps one flat history in exact fractions, converts by dividing, and shares
// no code with the server.
import ./amounts { Amount, Drawn, Kind, Number }
import ./fraction { Fraction }
import ./household { Household }

type Food = rice | tea
type Person = ann | bob
type Dish = pie | soup  // RECIPEs, saved recipes and meals all go by these names.
type Id = a | b | c | d | e | f
type Aisle = Int where it is 0 | 9 | 10 | 9_999

fn Person.other(self) -> Person {
  if self == :ann { :bob } else { :ann }
}

// How many whole times `step` fits in `size`, rounded down.
fn steps_in(size: Fraction, step: Amount) -> Int {
  size.over(step.size()).floor() else panic("generated amounts are small")
}

// ## The model

type Reason = dish(Dish) | wish(Person) | meal(Dish) | cart(Person, Id) | pantry
data Entry { reason: Reason, food: Food, kind: Kind, size: Fraction }

type Model {
  entries: List<Entry> = [],
  at_start: List<Entry>? = none,
  ratios_at_start: Map<Food, (Amount, Amount)?> = Map(),
  packages: Map<Food, Amount?> = Map(),
  ratios: Map<Food, (Amount, Amount)?> = Map(),
  aisles: Map<Food, Aisle?> = Map(),
  reports: Map<(Person, Id), (Food, Amount)> = Map(),
  reported_this_trip: Set<(Person, Id)> = Set(),
  carried_out: Map<(Person, Id), Text> = Map(),  // Each request that had an id, as it was sent.
  new_ids: Int = 0,  // How many ids have been made up, which are never sent again.
  out: Set<Person> = Set(),
  book: Map<Dish, (Int, List<(Food, Amount)>)> = Map(),  // Each one's servings and ingredients.
  meals: Map<Dish, (Int, Dish)> = Map(),  // Each one's servings and recipe.
  renamed: (Food, Food)? = none,  // An old name that check-offs still follow, and the new one.
}

fn Model.add(edit self, reason: Reason, food: Food, amount: Amount) {
  @entries.push(Entry { reason, food, kind: amount.unit.kind, size: amount.size() })
}

// Returns the reply that DROP and UNWANT get.
fn Model.remove(edit self, reason: Reason, food: Food? = none) -> Text {
  size = @entries.size
  @entries.retain(e => e.reason != reason or (food is not none and food != e.food))
  if @entries.size < size { "OK" } else { "ERR missing" }
}

fn Model.package(self, food: Food, kind: Kind) -> Amount? {
  if @packages.get(food) is some(some(package)) and package.unit.kind == kind {
    package
  } else {
    none
  }
}

// An entry's size on the line for `kind`, or none if it isn't counted there.
fn Model.size_on(self, entry: Entry, food: Food, kind: Kind) -> Fraction? {
  if entry.food != food { return none }
  if @ratios.get(food) is some(some((left, right))) {
    (from, to) = if @package(food, left.unit.kind) is none { (left, right) } else { (right, left) }
    if entry.kind == from.unit.kind {
      return if kind == to.unit.kind { entry.size.over(from.size()).times(to.size()) } else { none }
    }
  }

  if entry.kind == kind { entry.size } else { none }
}

// What there is, less what's needed.
fn Model.surplus(self, entries: [Entry], food: Food, kind: Kind) -> Fraction {
  var total = Fraction(0)
  for entry in entries {
    size = @size_on(entry, food, kind) else continue
    is_need = entry.reason is :dish(_) | :wish(_) | :meal(_)
    total = total.plus(if is_need { size.negated() } else { size })
  }

  total
}

fn Model.step(self, food: Food, kind: Kind) -> Amount {
  @package(food, kind) else Amount { top: 1, bottom: 1, unit: kind.unit }
}

fn Model.to_buy(self, entries: [Entry], food: Food, kind: Kind) -> Int {
  max(-steps_in(@surplus(entries, food, kind), @step(food, kind)), 0)
}

// The steps that were to buy when the trip began, by today's ratio or by that of the time.
fn Model.expected(self, earlier: [Entry], food: Food, kind: Kind) -> Int {
  steps = @to_buy(earlier, food, kind)
  some(some((left, right))) = @ratios_at_start.get(food) else return steps

  // With no package, a ratio's line is that of its right side.
  var then = Model {}
  then.ratios[food] = if left.unit.kind == kind { (right, left) } else { (left, right) }
  min(steps, max(-steps_in(then.surplus(earlier, food, kind), @step(food, kind)), 0))
}

// Returns the request, with its reply. If its id is new, or it has none, `carry_out` gives that.
fn Model.once(
  edit self,
  person: Person,
  id: Id?,
  words: Str,
  carry_out: fn(edit Model) -> Text,
) -> (Text, Text) {
  request = "{person.name}> {words}"
  key = (person, id else return (request, carry_out(edit self)))
  if @carried_out.get(key) is some(first) {
    return (request, if first == request { "OK repeat" } else { "ERR id_in_use" })
  }

  reply = carry_out(edit self)
  if reply == "OK" { @carried_out[key] = request }
  (request, reply)
}

fn Model.begin_trip(edit self) {
  if @at_start is not none { return }
  @at_start = @entries
  @ratios_at_start = @ratios
}

fn Model.start(edit self, person: Person) -> Text {
  @begin_trip()
  @out.add(person)
  "OK"
}

fn Model.back(edit self, person: Person) -> Text {
  @out.swap_remove(person)
  "OK"
}

fn Model.check_off(edit self, person: Person, id: Id, food: Food, amount: Amount) -> Text {
  @reports[(person, id)] = (food, amount)
  @reported_this_trip.add((person, id))
  @begin_trip()
  meant = if @renamed is some((from, to)) and from == food and not @out.has(person) {
    to
  } else {
    food
  }

  @add(:cart(person, id), meant, amount)
  "OK"
}

fn Model.undo(edit self, person: Person, id: Id) -> Text {
  if not @reports.has((person, id)) { return "ERR missing" }
  if not @reported_this_trip.has((person, id)) { return "ERR trip_over" }
  _ = @remove(:cart(person, id))
  "OK"
}

// What these entries leave in the pantry, which is never less than nothing.
fn Model.left_of(self, entries: [Entry], food: Food) -> List<Entry> {
  Kind.all
    .map(kind => Entry { reason: :pantry, food, kind, size: @surplus(entries, food, kind) })
    .filter(e => e.size.is_over(0))
}

fn Model.finish_trip(edit self) {
  for food in Food.all {
    is_needed = @entries.any(e => e.food == food and e.reason is :dish(_) | :wish(_))
    if is_needed and Kind.all.all(kind => @to_buy(@entries, food, kind) == 0) {
      left = @left_of(@entries.filter(e => e.reason is not :meal(_)), food)
      @entries = @entries.filter(e => e.food != food or e.reason is :meal(_)) + left
    }
  }

  for edit entry in @entries {
    if entry.reason is :cart(_, _) { entry.reason = :pantry }
  }

  @at_start = none
  @out = Set()
  @reported_this_trip = Set()
}

fn Model.done(edit self, person: Person) -> Text {
  other = person.other()
  if @out.has(other) { "ERR still_out {other.name}" } else { @force_done(person) }
}

fn Model.force_done(edit self, person: Person) -> Text {
  if @at_start is none { return "OK" }
  var next = copy self
  if @out.all(who => who == person) { next.renamed = none }
  next.finish_trip()
  @become(next)
}

fn Model.become(edit self, next: Model) -> Text {
  if Food.all.any(food => Kind.all.any(kind => next.at_home(food, kind).is_over(200_000_000))) {
    return "ERR too_large"
  }

  self = next
  "OK"
}

fn Model.plan(edit self, meal: Dish, servings: Int, dish: Dish) -> Text {
  (serves, ingredients) = copy (@book.get(dish) else return "ERR missing")
  _ = @remove(:meal(meal))
  for (food, amount) in ingredients {
    top = max(6000 * amount.top * servings / (amount.bottom * serves), 1)
    @add(:meal(meal), food, Amount { top, bottom: 6000, unit: amount.unit })
  }

  @meals[meal] = (servings, dish)
  "OK"
}

fn Model.meal_and_pantry(self, meal: Dish) -> List<Entry> {
  @entries.filter(e => e.reason == :meal(meal) or e.reason == :pantry)
}

fn Model.lacks(self, meal: Dish, food: Food, kind: Kind) -> Bool {
  @surplus(@meal_and_pantry(meal), food, kind).negated().is_over(0)
}

fn Model.cook(edit self, person: Person, meal: Dish) -> Text {
  if not @meals.has(meal) { return "ERR missing" }
  carts = @entries.filter(e => e.reason is :cart(_, _))
  waiting = Food.all.filter(food => Kind.all.any(kind => {
    @lacks(meal, food, kind) and @surplus(carts, food, kind).is_over(0)
  }))

  if not waiting.is_empty() {
    return "ERR in_cart {waiting.map(food => food.name).join(", ")}"
  }

  if @out.has(person.other())
      and Food.all.any(food => Kind.all.any(kind => @lacks(meal, food, kind))) {
    return "ERR still_out {person.other().name}"
  }

  var next = copy self
  for food in Food.all {
    if @entries.any(e => e.food == food and e.reason == :meal(meal)) {
      _ = next.remove(:pantry, food)
      next.entries += @left_of(@meal_and_pantry(meal), food)
    }
  }

  _ = next.unplan(meal)
  @become(next)
}

fn Model.unplan(edit self, meal: Dish) -> Text {
  @meals.swap_remove(meal)
  @remove(:meal(meal))
}

fn Model.meal_lines(self) -> List<Text> {
  Dish.all.filter_map(meal => {
    (servings, dish) = try @meals.get(meal)
    lacking = Food.all.filter(food => Kind.all.any(kind => @lacks(meal, food, kind)))
    names = lacking.map(food => food.name).join(", ")
    status: Text = if lacking.is_empty() { "ready" } else { "lacks {names}" }
    "PLAN {meal.name}: {servings} {dish.name}, {status}"
  })
}

fn Model.is_shown(self, food: Food) -> Bool {
  @entries.any(e => e.food == food and e.reason != :pantry)
    or @pantry().any(line => line.ends_with(food.name))
    or @packages.get(food) is some(some(_))
    or @ratios.get(food) is some(some(_))
    or @aisle(food) is not none
}

fn Model.is_in_use(self, food: Food) -> Bool {
  @is_shown(food) or @book.values().any(((_, parts)) => parts.any(part => part.0 == food))
}

fn Model.rename(edit self, from: Food, to: Food) -> Text {
  if not @is_in_use(from) { return "ERR missing" }
  if @is_in_use(to) { return "ERR name_in_use" }
  out = Person.all.filter(person => @out.has(person))
  if not out.is_empty() {
    return "ERR still_out {out.map(person => person.name).join(", ")}"
  }

  @entries = relabeled(@entries, from, to)
  @at_start = @at_start.map(entries => relabeled(entries, from, to))
  move_setting(edit @packages, from, to)
  move_setting(edit @ratios, from, to)
  move_setting(edit @ratios_at_start, from, to)
  move_setting(edit @aisles, from, to)
  for dish in Dish.all {
    edit recipe = @book.get(dish) else continue
    for edit part in recipe.1 {
      if part.0 == from { part.0 = to }
    }
  }

  // If `from` already led to `to`, it was another item's old name, and that item is gone.
  @renamed = if @renamed == (from, to) { none } else { (from, to) }
  "OK"
}

fn relabeled(entries: [Entry], from: Food, to: Food) -> List<Entry> {
  entries
    .filter(e => e.food != to)
    .map(e => if e.food == from { Entry { ..e, food: to } } else { e })
}

fn move_setting<T>(edit settings: Map<Food, T>, from: Food, to: Food) {
  _ = settings.swap_remove(to)
  settings[to] = settings.swap_remove(from) else return
}

fn Model.aisle(self, food: Food) -> Aisle? { try @aisles.get(food) }

// The largest of the cart's check-offs without which there would still be nothing to buy.
fn Model.spare_report(self, cart: [Entry], food: Food, kind: Kind) -> Amount? {
  var largest = Fraction(0), found: Amount? = none
  for entry in cart {
    :cart(person, id) = entry.reason else panic("a cart only has check-offs")
    size = @surplus([entry], food, kind)
    others = @entries.filter(e => e.reason != entry.reason)
    if @to_buy(others, food, kind) == 0 and size.plus(largest.negated()).is_over(0) {
      largest = size
      found = @reports.get((person, id))?.1
    }
  }

  found
}

fn Model.list(self) -> List<Text> {
  var lines = List<Text>(), notices = List<Text>()
  for food in Food.all.sorted_by(food => (@aisle(food) is none, @aisle(food) else 0, food.name)) {
    for kind in Kind.all {
      step = @step(food, kind)
      to_buy = @to_buy(@entries, food, kind)
      how: Text = if @package(food, kind) is none { "loose" } else { "{to_buy} x {step.words()}" }
      place: Text = if @aisle(food) is some(number) { ", aisle {number}" } else { "" }
      if to_buy > 0 {
        lines.push("BUY {step.times(to_buy).words()} {food.name}, {how}{place}")
      }

      cart = @entries.filter(e => e.reason is :cart(_, _) and @size_on(e, food, kind) is not none)
      if @at_start is some(earlier) {
        extra = if cart.is_empty() { to_buy - @expected(earlier, food, kind) } else { to_buy }
        if extra > 0 {
          notices.push("EXTRA {step.times(extra).words()} {food.name}")
        }
      }

      spare = min(
        steps_in(@surplus(@entries, food, kind), step),
        steps_in(@surplus(cart, food, kind), step),
      )
      amount = if spare > 0 {
        step.times(spare)
      } else {
        @spare_report(cart, food, kind) else continue
      }

      what = "{amount.words()} {food.name}"
      who = Person.all.filter(person => cart.any(e => e.reason is :cart(p, _) and p == person))
      notices.push(
        if who is [one] { "SPARE {what}, {one.name}" } else { "DOUBLE {what}, ann, bob" }
      )
    }
  }

  lines + notices
}

fn Model.at_home(self, food: Food, kind: Kind) -> Fraction {
  var total = Fraction(0)
  for e in @entries {
    if e.reason == :pantry and e.food == food and e.kind == kind { total = total.plus(e.size) }
  }

  total
}

fn Model.pantry(self) -> List<Text> {
  var lines = List<Text>()
  for food in Food.all {
    for kind in Kind.all {
      size = @at_home(food, kind)
      hundredth = Amount { top: 1, bottom: 100, unit: kind.unit }
      if steps_in(size, Amount { ..hundredth, bottom: 6000 }) > 0 {
        lines.push("HAVE {hundredth.times(steps_in(size, hundredth)).words()} {food.name}")
      }
    }
  }

  lines
}

// ## Generated requests

type Step =
  | recipe(Dish, Food, Drawn, Food, Drawn)
  | drop(Dish)
  | want(Person, Food, Drawn)
  | unwant(Person, Food)
  | have(Food, Drawn)
  | pack(Food, Drawn?)
  | convert(Food, (Drawn, Drawn)?)
  | aisle(Food, Aisle?)
  | got(Person, Id, Food, Drawn)
  | got_as_shown(Person, Id, Food)
  | undo(Person, Id)
  | start(Person, Id)
  | back(Person, Id)
  | back_with_new_id(Person)
  | done(Person, Id?)
  | force_done(Person, Id?)
  | save(Dish, Number, Food, Drawn, Food, Drawn)
  | forget(Dish)
  | plan(meal: Dish, servings: Number, dish: Dish)
  | unplan(Dish)
  | cooked(Person, Id, Dish)
  | rename(Food, Food)

// Takes the step, and returns the request that does the same, with the reply that it should get.
fn Model.apply(edit self, step: Step, amount_of: fn(Drawn) -> Amount) -> (Text, Text) {
  if @renamed is some((from, _)) and @is_shown(from) { @renamed = none }
  match step {
    :recipe(dish, first, first_drawn, second, second_drawn) => {
      (a, b) = (amount_of(first_drawn), amount_of(second_drawn))
      _ = @remove(:dish(dish))
      @add(:dish(dish), first, a)
      @add(:dish(dish), second, b)
      ("RECIPE {dish.name}: {a.words()} {first.name}, {b.words()} {second.name}", "OK")
    }
    :drop(dish) => ("DROP {dish.name}", @remove(:dish(dish)))
    :want(person, food, drawn) => {
      _ = @remove(:wish(person), food)
      @add(:wish(person), food, amount_of(drawn))
      ("{person.name}> WANT {amount_of(drawn).words()} {food.name}", "OK")
    }
    :unwant(person, food) => ("{person.name}> UNWANT {food.name}", @remove(:wish(person), food))
    :have(food, drawn) => {
      _ = @remove(:pantry, food)
      @add(:pantry, food, amount_of(drawn))
      ("HAVE {amount_of(drawn).words()} {food.name}", "OK")
    }
    :pack(food, drawn) => {
      package = drawn.map(size => amount_of(size))
      @packages[food] = package
      ("PACK {package?.words() else "none"} {food.name}", "OK")
    }
    :convert(food, none) => {
      @ratios[food] = none
      ("CONVERT none {food.name}", "OK")
    }
    :convert(food, some((left, right))) => {
      (from, to) = (amount_of(left), amount_of(right))
      request = "CONVERT {from.words()} = {to.words()} {food.name}"
      if from.unit.kind == to.unit.kind { return (request, "ERR same_measure") }
      @ratios[food] = (from, to)
      (request, "OK")
    }
    :aisle(food, aisle) => {
      @aisles[food] = aisle
      ("AISLE {aisle.map(number => "{number}") else "none"} {food.name}", "OK")
    }
    :got(person, id, food, drawn) => @report(person, id, food, amount_of(drawn))
    :got_as_shown(person, id, food) => {
      kind =
        Kind.all.first_where(kind => @to_buy(@entries, food, kind) > 0) else return ("PING", "OK")
      @report(person, id, food, @step(food, kind).times(@to_buy(@entries, food, kind)))
    }
    :undo(person, id) => ("{person.name}> UNDO {id.name}", @undo(person, id))
    :start(person, id) => @once(person, id, "START {id.name}", model => model.start(person))
    :back(person, id) => @once(person, id, "BACK {id.name}", model => model.back(person))
    :back_with_new_id(person) => {
      @new_ids += 1
      ("{person.name}> BACK {@new_ids}", @back(person))
    }
    :done(person, id) => @once(person, id, "DONE {id?.name else ""}", model => model.done(person))
    :force_done(person, id) =>
      @once(person, id, "FORCE DONE {id?.name else ""}", model => model.force_done(person))
    :save(dish, servings, first, first_drawn, second, second_drawn) => {
      (a, b) = (amount_of(first_drawn), amount_of(second_drawn))
      @book[dish] = (servings, [(first, a), (second, b)])
      ("SAVE {servings} {dish.name}: {a.words()} {first.name}, {b.words()} {second.name}", "OK")
    }
    :forget(dish) =>
      ("FORGET {dish.name}", if @book.swap_remove(dish) is none { "ERR missing" } else { "OK" })
    :plan(meal, servings, dish) =>
      ("PLAN {meal.name}: {servings} {dish.name}", @plan(meal, servings, dish))
    :unplan(meal) => ("UNPLAN {meal.name}", @unplan(meal))
    :cooked(person, id, meal) =>
      @once(person, id, "COOKED {id.name} {meal.name}", model => model.cook(person, meal))
    :rename(from, to) => ("RENAME {from.name}: {to.name}", @rename(from, to))
  }
}

fn Model.report(edit self, person: Person, id: Id, food: Food, amount: Amount) -> (Text, Text) {
  words = "GOT {id.name} {amount.words()} {food.name}"
  if amount.size().is_over(1_000_000) { return ("{person.name}> {words}", "ERR too_large") }
  @once(person, id, words, model => model.check_off(person, id, food, amount))
}

fn compare(steps: [Step], amount_of: fn(Drawn) -> Amount) {
  var home = Household {}, model = Model {}
  for step in steps {
    (request, reply) = model.apply(step, amount_of)
    expect home.send(request) == reply
    expect home.list() == model.list()
    expect home.send("PANTRY").lines()[1..].join("\n") == model.pantry().join("\n")
    expect home.send("MEALS").lines()[1..].join("\n") == model.meal_lines().join("\n")
  }
}

test "the server agrees with a plain model, in whole g, ml and things" (steps: List<Step>) {
  compare(steps, drawn => drawn.as_whole())
}

test "the server agrees with a plain model, in fractions of any unit" (steps: List<Step>) {
  compare(steps, drawn => drawn.as_fraction())
}

// Steps that are drawn one by one seldom get as far as cooking, so each of these weeks does.
data Week {
  serves: Number,
  ingredients: [(Food, Drawn); 2],
  meal: Dish,
  servings: Number,
  before_done: [Step; 2],
  before_cooking: [Step; 2],
  cooked: (Person, Id, Dish),
}

fn Week.steps(self, number: Int) -> List<Step> {
  [(first, a), (second, b)] = @ingredients
  id = Id.all[number % Id.all.size]
  var steps: List<Step> = [:save(:pie, @serves, first, a, second, b), :plan(@meal, @servings, :pie)]
  steps.extend(@before_done)
  steps.extend([:got_as_shown(:ann, id, first), :got_as_shown(:bob, id, second), :done(:ann, none)])
  steps.extend(@before_cooking)
  steps + [:cooked(@cooked.0, @cooked.1, @cooked.2)]
}

test "the server agrees with a plain model, over weeks of meals" (
  weeks: [Week; 3],
  is_whole: Bool,
) {
  steps = weeks[0].steps(0) + weeks[1].steps(1) + weeks[2].steps(2)
  compare(steps, drawn => if is_whole { drawn.as_whole() } else { drawn.as_fraction() })
}

// Steps that are drawn one by one soon put both names in use, so these keep one free at first.
// Both shoppers come back before the rename.
test "the server agrees with a plain model, before and after a rename" (
  before: List<Step>,
  after: [Step; 12],
) {
  of_rice = before.filter(step => not "{step}".contains("tea"))
  renaming: List<Step> = [:back_with_new_id(:ann), :back_with_new_id(:bob), :rename(:rice, :tea)]
  compare(of_rice + renaming + after, drawn => drawn.as_fraction())
}
