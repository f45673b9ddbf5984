// Moves an item to a new name, in the items and in the book.
part of state

pub spec fn State.has_name(self, name: Name) -> Bool {
  @row(name).is_shown() or any recipe: Name { @recipe_calls_for(recipe, name) }
}

pub spec fn State.recipe_calls_for(self, recipe: Name, item: Name) -> Bool {
  @book.row(recipe) is some(saved) and any each in saved.ingredients { each.item == item }
}

// Whether all that `from` had is now under `to`, and no other item has changed.
pub spec fn State.has_moved_item(self, before: State, from: Name, to: Name) -> Bool {
  @row(to) == before.row(from) and @items.row(from) is none and every name: Name {
    name == from or name == to or @items.row(name) == before.items.row(name)
  }
}

pub fn State.rename(edit self, from: Name, to: Name) {
  claim succeeds
    == ((old self).has_name(from) and not (old self).has_name(to) and (old self).out.is_empty())
  claim if succeeds { @has_moved_item(old self, from, to) }
  claim if succeeds { @has_moved_old_names(old self, from, to) }
  claim if succeeds {
    every name: Name {
      @book.row(name) == (old self).book.row(name)?.with_renamed(from, to)
    }
  }

  claim if succeeds and (old self).counts_once() { @counts_once() }
  claim if succeeds and (old self).items_own_their_names() { @items_own_their_names() }

  if not @is_in_use(from) { fail Rejection.missing }
  if @is_in_use(to) { fail Rejection.name_in_use }
  if not @out.is_empty() { fail Rejection.still_out(@out.keys().sorted()) }
  @move_item(from, to)
  @rename_in_book(from, to)
  @update_old_names_for_rename(from, to)
}

fn State.is_in_use(self, name: Name) -> Bool {
  claim result == @has_name(name)

  @item(name).is_shown() or not @recipes_calling_for(name).is_empty()
}

// The old row goes first, so there's always room. Whatever an earlier item left unseen under the
// new name is replaced, since it isn't this one's.
fn State.move_item(edit self, from: Name, to: Name) {
  moved = @items.get(from) else return @items.remove(to)
  @items.remove(from)
  @items.put(to, moved)
}

fn State.recipes_calling_for(self, item: Name) -> List<Name> {
  claim every name: Name { result.has(name) == @recipe_calls_for(name, item) }

  claim every j in 0..result.size { not result[..j].has(result[j]) }

  @book.all().keys().filter(name => @book.read(name, recipe => recipe.calls_for(item)) == true)
}

fn State.rename_in_book(edit self, from: Name, to: Name) {
  claim every name: Name {
    @book.row(name) == (old self).book.row(name)?.with_renamed(from, to)
  }

  names = @recipes_calling_for(from)
  for done, name in names {
    invariant every other: Name {
      @book.row(other)
        == if names[..done].has(other) {
          (old self).book.row(other)?.with_renamed(from, to)
        } else {
          (old self).book.row(other)
        }
    }

    _ = @book.update(name, recipe => { recipe = recipe.with_renamed(from, to) })
  }
}
