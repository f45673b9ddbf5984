// Sets and removes the shares that a recipe, a meal or a person has in the items.
part of state

// Ingredients are only stored as shares, so there's no second copy that could disagree with them.
fn State.items_needed_by(self, source: Source) -> List<Name> {
  claim every name: Name { result.has(name) == @row(name).has_share(source) }
  claim every j in 0..result.size { not result[..j].has(result[j]) }

  @items.all().to_list().filter(((_, item)) => item.has_share(source)).map(((name, _)) => name)
}

// Whether there's room for its shares, and for every ingredient to be a new item.
pub spec fn State.has_room_for_all(self, source: Source, ingredients: [Ingredient]) -> Bool {
  @item_count() + ingredients.size <= 2_000 and every name: Name {
    @row(name).has_room(source, amounts_of(ingredients, name).size)
  }
}

// Replaces whatever this source needed, and returns false if that was nothing.
fn State.set_ingredients(edit self, source: Source, ingredients: [Ingredient]) -> Bool {
  // **Exactly its share.** The source's shares are now its ingredients, and no others have changed.
  claim if succeeds {
    every name: Name {
      @row(name).has_new_shares((old self).row(name), source, amounts_of(ingredients, name))
    }
  }

  claim if succeeds {
    result == any name: Name { (old self).row(name).has_share(source) }
  }

  claim if ingredients.is_empty() or (old self).has_room_for_all(source, ingredients) { succeeds }
  claim @keeps_old_names(old self)

  needed_before = @items_needed_by(source)
  had_shares = not needed_before.is_empty()
  prove if had_shares { @row(needed_before[0]).has_share(source) }
  names = items_to_edit(needed_before, ingredients)
  prove every name: Name {
    names.has(name) or @row(name).has_new_shares(@row(name), source, amounts_of(ingredients, name))
  }

  for done, name in names {
    invariant every other: Name {
      if names[..done].has(other) {
        @row(other).has_new_shares((old self).row(other), source, amounts_of(ingredients, other))
      } else {
        @items.row(other) == (old self).items.row(other)
      }
    }

    invariant @keeps_old_names(old self)
    invariant @item_count() <= (old self).item_count() + count_among(ingredients, names[..done])

    proof counts_one_more(ingredients, names[..done], name)
    prove names[..done + 1] == names[..done] + [name]
    quantities = ingredients.filter(each => each.item == name).map(each => each.quantity)
    @set_shares(name, source, quantities)
  }

  had_shares
}

// Those that were needed before come first, so that the ones given up make room for new ones.
fn items_to_edit(needed_before: [Name], ingredients: [Ingredient]) -> List<Name> {
  claim every name: Name {
    result.has(name) or (amounts_of(ingredients, name).size == 0 and not needed_before.has(name))
  }

  claim every j in 0..result.size { not result[..j].has(result[j]) }

  var names = Set.of(needed_before)
  for ingredient in ingredients { names.add(ingredient.item) }
  names.keys()
}

spec fn count_among(ingredients: [Ingredient], names: [Name]) -> Int {
  ingredients.count(each => names.has(each.item))
}

proof fn counts_one_more(ingredients: [Ingredient], names: [Name], name: Name) {
  require not names.has(name)

  claim count_among(ingredients, names + [name])
    == count_among(ingredients, names) + amounts_of(ingredients, name).size
}

// Returns false if there were none.
fn State.remove_ingredients(edit self, source: Source) -> Bool {
  // **Exactly its share.** Every item loses this source's shares, and is otherwise as it was.
  claim every name: Name { @row(name) == (old self).row(name).without(source) }
  claim succeeds and result == any name: Name { (old self).row(name).has_share(source) }
  claim @keeps_old_names(old self)

  @set_ingredients(source, [])
}

fn State.set_shares(edit self, name: Name, source: Source, quantities: [Positive]) {
  spec before = (old self).row(name)
  claim if succeeds { @row(name).has_new_shares(before, source, quantities) }
  claim @differs_only_in(old self, name) and @keeps_old_names(old self)
  claim @item_count() <= (old self).item_count() + min(quantities.size, 1)
  claim succeeds
    == (before.has_room(source, quantities.size)
      and (quantities.size == 0 or (old self).has_room_for(name)))

  @edit_item(name, item => item.set_shares(source, quantities))
}

// ## RECIPEs

pub fn State.set_recipe(edit self, recipe: Name, ingredients: [Ingredient]) {
  _ = @set_ingredients(:recipe(recipe), ingredients)
}

pub fn State.drop_recipe(edit self, recipe: Name) {
  if not @remove_ingredients(:recipe(recipe)) { fail Rejection.missing }
}

// ## WANTs

// Replaces this person's WANT for the item, so it's safe to send twice.
pub fn State.want(edit self, person: Name, wanted: Ingredient) {
  // **Nobody else's.** It sets this person's share of this item, whenever there's room for it.
  spec before = (old self).row(wanted.item)
  claim if succeeds {
    @row(wanted.item).has_new_shares(before, :want(person), [wanted.quantity])
  }

  claim @differs_only_in(old self, wanted.item) and @keeps_old_names(old self)
  claim succeeds == (before.has_room(:want(person), 1) and (old self).has_room_for(wanted.item))

  @set_shares(wanted.item, :want(person), [wanted.quantity])
}

pub fn State.cancel_want(edit self, person: Name, name: Name) {
  // **Nobody else's.** It removes this person's share of this item, whenever they have one.
  claim @row(name) == (old self).row(name).without(:want(person))
  claim @differs_only_in(old self, name) and @keeps_old_names(old self)
  claim succeeds == (old self).row(name).has_share(:want(person))

  if not @item(name).has_share(:want(person)) { fail Rejection.missing }
  @set_shares(name, :want(person), [])
}
