// Saved recipes, and how they're scaled for a meal. They only reach the list by being planned.
import ./ingredient { Ingredient }
import ./names { Name }
import ./quantity { max_ticks, Positive, Quantity }
import ./rejection { Rejection }

pub type Servings = Int where 1 <= it <= 100

pub data SavedRecipe { servings: Servings, ingredients: List<Ingredient> }

// What a meal was planned as. Its ingredients are its shares, so it never reads the book again.
pub data Meal { servings: Servings, recipe: Name }

// Whether `scaled` is an amount for `from` people made into one for `to`. It's in the same unit,
// and is the most parts that aren't too many, or one part if even that is.
spec fn is_scaled(scaled: Quantity, amount: Quantity, from: Int, to: Int) -> Bool {
  scaled.unit == amount.unit
    and scaled.parts >= 1
    and (scaled.parts == 1 or scaled.parts * from <= amount.parts * to)
    and (scaled.parts + 1) * from > amount.parts * to
}

spec fn can_scale(amount: Quantity, from: Servings, to: Int) -> Bool {
  amount.parts * to / from * amount.unit.ticks_per_part <= max_ticks
}

fn scale(amount: Positive, from: Servings, to: Servings) -> Positive {
  claim if succeeds { is_scaled(result, amount, from, to) }
  claim succeeds == can_scale(amount, from, to)

  parts = max(i128(amount.parts) * to / from, 1)
  if parts * amount.unit.ticks_per_part > max_ticks { fail Rejection.too_large }
  Quantity { parts: Int(parts), unit: amount.unit }
}

pub spec fn SavedRecipe.can_serve(self, servings: Servings) -> Bool {
  every each in @ingredients { can_scale(each.quantity, @servings, servings) }
}

pub fn SavedRecipe.scaled_for(self, servings: Servings) -> List<Ingredient> {
  claim if succeeds {
    result.size == @ingredients.size and every i in 0..result.size {
      result[i].item == @ingredients[i].item
        and is_scaled(result[i].quantity, @ingredients[i].quantity, @servings, servings)
    }
  }

  claim succeeds == @can_serve(servings)

  @ingredients.map(each => Ingredient {
    ..each,
    quantity: scale(each.quantity, @servings, servings),
  })
}

pub fn SavedRecipe.calls_for(self, item: Name) -> Bool {
  @ingredients.any(each => each.item == item)
}

pub fn SavedRecipe.with_renamed(self, from: Name, to: Name) -> SavedRecipe {
  // Each ingredient keeps its place and its amount.
  claim result.servings == @servings and result.ingredients.size == @ingredients.size
  claim every i in 0..@ingredients.size {
    result.ingredients[i].quantity == @ingredients[i].quantity
      and result.ingredients[i].item
        == if @ingredients[i].item == from { to } else { @ingredients[i].item }
  }

  claim if not @calls_for(from) { result == self }

  SavedRecipe {
    servings: @servings,
    ingredients: @ingredients.map(each => if each.item == from {
      Ingredient { ..each, item: to }
    } else {
      each
    }),
  }
}
