// Answers the requests that only read.
import ./cooking
import ./item { Item }
import ./listing
import ./names { Name }
import ./numbers
import ./protocol { Query }
import ./quantity { Measure }
import ./rejection { Rejection }
import ./state { State }

// Returns the reply.
pub fn answer(state: State, query: Query) -> Text {
  match query {
    :ping => "OK\n"
    :recipes => listing.block("OK", recipes(state))
    :pantry => listing.block("OK", pantry(state))
    :show(name) => listing.block("OK", details(name, state.item(name)))
    :book => listing.block("OK", book(state))
    :saved_recipe(name) => listing.block("OK", [saved_recipe(state, name)])
    :meals => listing.block("OK", meals(state))
  }
}

fn recipes(state: State) -> List<Text> {
  var found = Set<Name>()
  for row in state.items.all() {
    for share in row.value().shares {
      if share.source is :recipe(recipe) { found.add(recipe) }
    }
  }

  found.keys().sorted().map(recipe => "RECIPE {recipe}")
}

fn book(state: State) -> List<Text> {
  var lines = List<Text>()
  for row in state.book.all() { lines.push("SAVE {row.value().servings} {row.key()}") }
  lines
}

fn saved_recipe(state: State, name: Name) -> Text {
  recipe = state.book.get(name) else fail Rejection.missing
  ingredients = recipe.ingredients.map(each => "{each.quantity.text()} {each.item}")
  "SAVE {recipe.servings} {name}: {ingredients.join(", ")}"
}

fn meals(state: State) -> List<Text> {
  lacking = items_lacking_by_meal(state)
  state.meals.all().to_list().map(((name, meal)) => {
    status: Text = if lacking.get(name) is some(items) {
      "lacks {items.join(", ")}"
    } else {
      "ready"
    }

    "PLAN {name}: {meal.servings} {meal.recipe}, {status}"
  })
}

// Each meal's are in the order of their names. One that lacks nothing is left out.
fn items_lacking_by_meal(state: State) -> Map<Name, List<Name>> {
  var lacking = Map<Name, List<Name>>()
  for row in state.items.all() {
    item = row.value()
    for share in item.shares {
      if share.source is :meal(meal) and cooking.is_short(item, meal) {
        lacking.get_or_insert(meal, []).push_unique(row.key())
      }
    }
  }

  lacking
}

fn pantry(state: State) -> List<Text> {
  var lines = List<Text>()
  for row in state.items.all() { lines += pantry_lines(row.key(), row.value()) }
  lines
}

// The pantry is shown in g, ml and things, rounded down to hundredths. Less than one part isn't
// shown, since rounding a leftover up can leave a few ticks of something that's all gone.
fn pantry_lines(name: Name, item: Item) -> List<Text> {
  hundredth = numbers.one / 100
  Measure.all.filter_map(measure => {
    unit = measure.base_unit
    parts = item.pantry.get(measure) / unit.ticks_per_part
    if parts == 0 { return none }
    "HAVE {numbers.text_of(parts - parts % hundredth)} {unit.name} {name}"
  })
}

fn details(name: Name, item: Item) -> List<Text> {
  var lines = item.shares.map(share => match share.source {
    :recipe(recipe) => "RECIPE {recipe}: {share.quantity.text()} {name}"
    :want(person) => "WANT {share.quantity.text()} {name}, {person}"
    :meal(meal) => "MEAL {meal}: {share.quantity.text()} {name}"
  })

  lines += pantry_lines(name, item)
  lines += item.purchases.map(got => "GOT {got.id} {got.quantity.text()} {name}, {got.shopper}")
  if item.package is some(package) { lines.push("PACK {package.text()} {name}") }
  if item.conversion is some(both) {
    lines.push("CONVERT {both.from.text()} = {both.to.text()} {name}")
  }

  if item.aisle is some(aisle) { lines.push("AISLE {aisle} {name}") }
  lines
}
