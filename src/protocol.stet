// Parses a line into a request. README.md lists the commands.
import ./names { Name }
import ./quantity
import ./rejection { Rejection }
import ./state { Ingredient }

const max_ingredients = 100

pub type Request = query(Query) | command(Command)

pub type Query = | list

pub type Command =
  | set_recipe(recipe: Name, ingredients: List<Ingredient>)
  | drop_recipe(recipe: Name)

pub fn parse(line: [u8]) -> Request {
  text = line.utf8() else fail Rejection.bad_syntax
  (word, rest) = first_word(text)
  match word.upper_ascii() {
    "RECIPE" => :command(parse_recipe(rest))
    "DROP" => :command(:drop_recipe(names.parse(rest)))
    "LIST" => without_arguments(rest, :query(:list))
    else => fail Rejection.unknown_command
  }
}

fn first_word(text: Str) -> (Str, Str) {
  (word, rest) = text.trim().cut(' ')
  (word, rest else "")
}

fn without_arguments(rest: Str, take request: Request) -> Request {
  if not rest.is_empty() { fail Rejection.bad_syntax }
  request
}

// chili: 500 g beef, 2 each onion
fn parse_recipe(text: Str) -> Command {
  (name, after) = text.cut(':')
  parts = (after else fail Rejection.bad_syntax).split(',').list()
  if parts.size > max_ingredients { fail Rejection.full }
  :set_recipe(names.parse(name), parts.map(part => parse_ingredient(part)))
}

// 500 g beef
fn parse_ingredient(text: Str) -> Ingredient {
  (amount, name) = quantity.parse_start(text)
  Ingredient { item: names.parse(name), quantity: amount }
}
