// The book of saved recipes, and the meals that are planned from it and then cooked.
part of state

// ## The book

pub spec fn State.has_room_in_book(self, name: Name) -> Bool {
  @book.row(name) is not none or @book.count_in(:all) < 1_000
}

pub spec fn State.differs_only_in_book(self, before: State) -> Bool {
  identical(self, State { ..before, book: @book })
}

pub fn State.save_recipe(edit self, name: Name, recipe: SavedRecipe) {
  if @book.size() >= max_saved_recipes and not @book.has(name) { fail Rejection.full }
  @book.put(name, recipe)
}

pub fn State.forget_recipe(edit self, name: Name) {
  if not @book.has(name) { fail Rejection.missing }
  @book.remove(name)
}

// ## Meals

pub spec fn State.has_room_for_meal(self, name: Name) -> Bool {
  @meals.row(name) is not none or @meals.count_in(:all) < 200
}

// Adds a meal, or replaces the one that has this name.
pub fn State.plan(edit self, name: Name, meal: Meal) {
  recipe = @book.get(meal.recipe) else fail Rejection.missing
  ingredients = recipe.scaled_for(meal.servings)
  if @meals.size() >= max_meals and not @meals.has(name) { fail Rejection.full }
  @meals.put(name, meal)
  _ = @set_ingredients(:meal(name), ingredients)
}

pub fn State.unplan(edit self, name: Name) {
  if not @meals.has(name) { fail Rejection.missing }
  @meals.remove(name)
  _ = @remove_ingredients(:meal(name))
}

// Returns false if this request has been carried out before.
pub fn State.cook(edit self, person: Name, id: RequestId, meal: Name) -> Bool {
  claim if succeeds { @keeps_old_names(old self) }

  if @is_repeat(person, id, :cook(meal)) { return false }
  if not @meals.has(meal) { fail Rejection.missing }
  @use_ingredients(person, meal)
  @add_receipt(person, id, :cook(meal))
  @meals.remove(meal)
  true
}

// Whether the pantry alone has all that the meal needs.
pub spec fn State.is_ready(self, meal: Name) -> Bool {
  every name: Name {
    if @row(name).has_share(:meal(meal)) {
      every line: Measure { cooking.left_after(@row(name), meal, line) >= 0 }
    }
  }
}

// Whether none of the meal's ingredients waits for DONE or for someone else who is out, and the
// pantry can hold what's left.
pub spec fn State.can_cook(self, person: Name, meal: Name) -> Bool {
  (@is_ready(meal) or @nobody_else_is_out(person)) and every name: Name {
    if @row(name).has_share(:meal(meal)) {
      not cooking.waits_for_cart(@row(name), meal) and cooking.fits_in_pantry(@row(name), meal)
    }
  }
}

// **Just its own.** The meal's shares have been taken from their items, and no other has changed.
pub spec fn State.has_cooked(self, before: State, meal: Name) -> Bool {
  every name: Name {
    if before.row(name).has_share(:meal(meal)) {
      cooking.is_cooked(before.row(name), @row(name), meal)
    } else {
      @row(name) == before.row(name)
    }
  }
}

fn State.use_ingredients(edit self, person: Name, meal: Name) {
  claim if succeeds { @has_cooked(old self, meal) }
  claim succeeds == (old self).can_cook(person, meal)
  claim @keeps_old_names(old self)

  names = @items_needed_by(:meal(meal))
  in_cart = names.filter(name => cooking.is_in_cart(@item(name), meal))
  if not in_cart.is_empty() { fail Rejection.in_cart(in_cart) }

  // What the pantry lacks may be in a cart that hasn't been reported yet.
  others = @others_out(person)
  if not others.is_empty() and names.any(name => cooking.is_short(@item(name), meal)) {
    fail Rejection.still_out(others)
  }

  for done, name in names {
    invariant every other: Name {
      if names[..done].has(other) {
        cooking.is_cooked((old self).row(other), @row(other), meal)
          and cooking.fits_in_pantry((old self).row(other), meal)
      } else {
        @items.row(other) == (old self).items.row(other)
      }
    }

    invariant @keeps_old_names(old self)

    @edit_item(name, item => cooking.cook(edit item, meal))
  }
}
