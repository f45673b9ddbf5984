// Parses a line into a request. README.md lists the commands.
import ./book { Meal, SavedRecipe, Servings }
import ./ingredient { Ingredient }
import ./item { Aisle, Conversion }
import ./names { Name, RequestId }
import ./quantity { Positive, Quantity }
import ./rejection { Rejection }

const max_ingredients = 100

pub type Request = query(Query) | command(Command)

pub type Query = ping | recipes | pantry | show(item: Name) | book | saved_recipe(Name) | meals

pub type Command =
  | set_recipe(recipe: Name, ingredients: List<Ingredient>)
  | drop_recipe(recipe: Name)
  | want(Ingredient)
  | cancel_want(item: Name)
  | set_pantry(item: Name, quantity: Quantity)
  | set_package(item: Name, package: Positive?)
  | set_conversion(item: Name, conversion: Conversion?)
  | set_aisle(item: Name, aisle: Aisle?)
  | check_off(id: RequestId, bought: Ingredient)
  | undo(id: RequestId)
  | set_out(id: RequestId)
  | come_back(id: RequestId)
  | finish_trip(id: RequestId?, is_forced: Bool)
  | save_recipe(name: Name, recipe: SavedRecipe)
  | forget_recipe(name: Name)
  | plan(name: Name, meal: Meal)
  | unplan(name: Name)
  | cook(id: RequestId, meal: Name)
  | rename(from: Name, to: Name)

pub fn parse(line: [u8]) -> Request {
  text = line.utf8() else fail Rejection.bad_syntax
  (word, rest) = first_word(text)
  match word.upper_ascii() {
    "RECIPE" => :command(parse_recipe(rest))
    "DROP" => :command(:drop_recipe(names.parse(rest)))
    "WANT" => :command(:want(parse_ingredient(rest)))
    "UNWANT" => :command(:cancel_want(names.parse(rest)))
    "HAVE" => :command(parse_pantry(rest))
    "PACK" => :command(parse_package(rest))
    "CONVERT" => :command(parse_conversion(rest))
    "AISLE" => :command(parse_aisle(rest))
    "GOT" => :command(parse_check_off(rest))
    "UNDO" => :command(:undo(parse_id(rest)))
    "START" => :command(:set_out(parse_id(rest)))
    "BACK" => :command(:come_back(parse_id(rest)))
    "DONE" => :command(:finish_trip(parse_optional_id(rest), false))
    "FORCE" => :command(parse_forced(rest))
    "SAVE" => :command(parse_saved_recipe(rest))
    "FORGET" => :command(:forget_recipe(names.parse(rest)))
    "PLAN" => :command(parse_plan(rest))
    "UNPLAN" => :command(:unplan(names.parse(rest)))
    "COOKED" => :command(parse_cooked(rest))
    "RENAME" => :command(parse_rename(rest))
    "BOOK" => :query(if rest.is_empty() { :book } else { :saved_recipe(names.parse(rest)) })
    "MEALS" => without_arguments(rest, :query(:meals))
    "RECIPES" => without_arguments(rest, :query(:recipes))
    "PANTRY" => without_arguments(rest, :query(:pantry))
    "SHOW" => :query(:show(names.parse(rest)))
    "PING" => without_arguments(rest, :query(:ping))
    else => fail Rejection.unknown_command
  }
}

// Returns the token in a connection's first line.
pub fn parse_hello(line: [u8]) -> Text? {
  (word, token) = first_word(try line.utf8())
  if word.equals_no_case_ascii("HELLO") { token } else { none }
}

fn first_word(text: Str) -> (Str, Str) {
  (word, rest) = text.trim().cut(' ')
  (word, rest else "")
}

fn without_arguments(rest: Str, take request: Request) -> Request {
  if not rest.is_empty() { fail Rejection.bad_syntax }
  request
}

// chili: 500 g beef, 2 each onion
fn parse_recipe(text: Str) -> Command {
  (name, parts) = split_recipe(text)
  :set_recipe(names.parse(name), parts.map(part => parse_ingredient(part)))
}

// 4 chili: 500 g beef, 2 each onion
fn parse_saved_recipe(text: Str) -> Command {
  (heading, parts) = split_recipe(text)
  (servings, name) = parse_servings_of(heading)
  ingredients = parts.map(part => parse_ingredient(part))
  :save_recipe(name, SavedRecipe { servings, ingredients })
}

// Returns what's before the colon, and each ingredient's text.
fn split_recipe(text: Str) -> (Str, List<Str>) {
  (heading, after) = text.cut(':')
  parts = (after else fail Rejection.bad_syntax).split(',').list()
  if parts.size > max_ingredients { fail Rejection.full }
  (heading, parts)
}

// monday: 6 chili
fn parse_plan(text: Str) -> Command {
  (name, after) = text.cut(':')
  (servings, recipe) = parse_servings_of(after else fail Rejection.bad_syntax)
  :plan(names.parse(name), Meal { servings, recipe })
}

// 4 chili. The servings are a single word, since a name may begin with a fraction.
fn parse_servings_of(text: Str) -> (Servings, Name) {
  (word, name) = first_word(text)
  if word.is_empty() or not word.bytes.all(c => c.is_digit()) { fail Rejection.bad_number }
  number = word.parse_digits(10) else fail Rejection.too_large
  if number == 0 { fail Rejection.bad_number }
  (Servings.of(number) else fail Rejection.too_large, names.parse(name))
}

// 300 g flour, which may also be 0 g
fn parse_pantry(text: Str) -> Command {
  (amount, name) = quantity.parse_start(text)
  :set_pantry(names.parse(name), amount)
}

// 1 kg flour
fn parse_package(text: Str) -> Command {
  if parse_none(text) is some(name) { return :set_package(name, none) }
  Ingredient { item: name, quantity: amount } = parse_ingredient(text)
  :set_package(name, amount)
}

// 1 cup = 120 g flour
fn parse_conversion(text: Str) -> Command {
  if parse_none(text) is some(name) { return :set_conversion(name, none) }
  (before, after) = text.cut('=')
  (from, rest) = quantity.parse_start(before)
  if not rest.is_empty() { fail Rejection.bad_syntax }
  Ingredient { item: name, quantity: to } = parse_ingredient(after else fail Rejection.bad_syntax)
  if from.unit.measure == to.unit.measure { fail Rejection.same_measure }
  :set_conversion(name, Conversion { from: positive(from), to })
}

// 3 flour
fn parse_aisle(text: Str) -> Command {
  if parse_none(text) is some(name) { return :set_aisle(name, none) }
  (word, name) = first_word(text)
  number = word.parse_digits(10) else fail Rejection.bad_number
  :set_aisle(names.parse(name), Aisle.of(number) else fail Rejection.too_large)
}

// a17 2 kg flour
fn parse_check_off(text: Str) -> Command {
  (id, rest) = first_word(text)
  :check_off(parse_id(id), parse_ingredient(rest))
}

// c1 monday
fn parse_cooked(text: Str) -> Command {
  (id, meal) = first_word(text)
  :cook(parse_id(id), names.parse(meal))
}

// tomatos: canned tomatoes
fn parse_rename(text: Str) -> Command {
  (from, after) = text.cut(':')
  to = after else fail Rejection.bad_syntax
  :rename(names.parse(from), names.parse(to))
}

// DONE d1, which is the only thing that can be forced
fn parse_forced(text: Str) -> Command {
  (word, rest) = first_word(text)
  if not word.equals_no_case_ascii("DONE") { fail Rejection.unknown_command }
  :finish_trip(parse_optional_id(rest), true)
}

fn parse_id(text: Str) -> RequestId { RequestId.of(text.trim()) else fail Rejection.bad_id }

fn parse_optional_id(text: Str) -> RequestId? {
  if text.is_empty() { none } else { parse_id(text) }
}

// "none flour" clears one of flour's settings.
fn parse_none(text: Str) -> Name? {
  (word, name) = first_word(text)
  if word.equals_no_case_ascii("none") { names.parse(name) } else { none }
}

// 500 g beef
fn parse_ingredient(text: Str) -> Ingredient {
  (amount, name) = quantity.parse_start(text)
  Ingredient { item: names.parse(name), quantity: positive(amount) }
}

fn positive(amount: Quantity) -> Positive { Positive.of(amount) else fail Rejection.bad_number }
