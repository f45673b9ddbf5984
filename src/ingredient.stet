// An amount of a named item, as a recipe, a WANT or a check-off gives it.
import ./names { Name }
import ./quantity { Positive }

pub data Ingredient { item: Name, quantity: Positive }

pub spec fn amounts_of(ingredients: [Ingredient], name: Name) -> [Positive] {
  ingredients.filter(each => each.item == name).map(each => each.quantity)
}
