// Carries out the requests that change something. Nothing here waits, so its tests need no server.
import ./ingredient { amounts_of }
import ./item { Item, Purchase, Source }
import ./names { Name, RequestId }
import ./protocol { Command }
import ./quantity { Measure }
import ./state { Action, State }
import ./unpacking

// The code of `run`, which is kept apart so that it can be read without the claims.
fn apply(edit state: State, person: Name, command: Command) -> Text {
  match command {
    :set_recipe(recipe, ingredients) => state.set_recipe(recipe, ingredients)
    :drop_recipe(recipe) => state.drop_recipe(recipe)
    :want(wanted) => state.want(person, wanted)
    :cancel_want(name) => state.cancel_want(person, name)
    :set_pantry(name, quantity) => state.edit_item(name, item => item.set_pantry(quantity))
    :set_package(name, package) => state.edit_item(name, item => { item.package = package })
    :set_conversion(name, conversion) =>
      state.edit_item(name, item => { item.conversion = conversion })
    :set_aisle(name, aisle) => state.edit_item(name, item => { item.aisle = aisle })
    :check_off(id, bought) => if not state.check_off(person, id, bought) { return "OK repeat\n" }
    :undo(id) => state.undo(person, id)
    :set_out(id) => if not state.set_out(person, id) { return "OK repeat\n" }
    :come_back(id) => if not state.come_back(person, id) { return "OK repeat\n" }
    :finish_trip(id, is_forced) => if not state.finish_trip(person, id, is_forced) {
      return "OK repeat\n"
    }
    :save_recipe(name, recipe) => state.save_recipe(name, recipe)
    :forget_recipe(name) => state.forget_recipe(name)
    :plan(name, meal) => state.plan(name, meal)
    :unplan(name) => state.unplan(name)
    :cook(id, meal) => if not state.cook(person, id, meal) { return "OK repeat\n" }
    :rename(from, to) => state.rename(from, to)
  }

  "OK\n"
}

// Returns the reply. Every change to the saved data is made here, so these claims also hold a
// command that's added later to leaving alone whatever isn't its own. The rules' numbers are those
// of NOTES.md.
pub fn run(edit state: State, person: Name, command: Command) -> Text {
  spec is_new = is_unseen(old state, person, command)
  spec ends_trip = command is :finish_trip(_, _) and is_new and old state.is_shopping
  spec cooks = command is :cook(_, _) and is_new
  spec renames = command is :rename(_, _)
  spec begins_trip =
    command is :set_out(_) | :check_off(_, _) and is_new and not old state.is_shopping

  // ## Ids

  // **Once (rule 5).** A request that was carried out before is told so, and changes nothing. Any
  // other use of its id is refused. A new one that's accepted is remembered, and no other id is
  // used up.
  claim if id_and_action(command) is some((id, action)) {
    if (old state).action_of(person, id) is some(first) {
      succeeds == (first == action)
        and identical(state, old state)
        and if succeeds { result == "OK repeat\n" }
    } else if succeeds {
      state.action_of(person, id) == action
    }
  }

  claim if succeeds and is_new { result == "OK\n" }

  claim if succeeds {
    every other: Name {
      every id: RequestId {
        state.action_of(other, id) == (old state).action_of(other, id)
          or (other == person and id_and_action(command)?.0 == id)
      }
    }
  }

  // ## Shares

  // **Nobody else's (rule 3).** A share is only changed by its own recipe, meal or person, by a
  // DONE that ends a trip, or by a RENAME, which moves it with its item.
  claim if succeeds and not ends_trip and not renames {
    every name: Name {
      every source: Source {
        is_about(command, person, name, source)
          or state.row(name).shares_of(source) == (old state).row(name).shares_of(source)
      }
    }
  }

  // **Set aside (rule 11).** Not even DONE changes a meal's shares. They stay until that meal is
  // cooked, unplanned or planned again, though RENAME moves them too.
  claim if succeeds and not renames {
    every name: Name {
      every meal: Name {
        is_about(command, person, name, :meal(meal))
          or state.row(name).shares_of(:meal(meal)) == (old state).row(name).shares_of(:meal(meal))
      }
    }
  }

  // **Exactly its share (rule 3).** RECIPE, DROP, WANT and UNWANT each do what they say, and aren't
  // refused without a reason.
  claim if succeeds and command is :set_recipe(recipe, ingredients) {
    every name: Name {
      state.row(name)
        .has_new_shares((old state).row(name), :recipe(recipe), amounts_of(ingredients, name))
    }
  }

  claim if command is :set_recipe(recipe, ingredients)
      and (old state).has_room_for_all(:recipe(recipe), ingredients) {
    succeeds
  }

  claim if command is :drop_recipe(recipe) {
    if succeeds {
      every name: Name {
        state.row(name) == (old state).row(name).without(:recipe(recipe))
      }
    } else {
      every name: Name { not (old state).row(name).has_share(:recipe(recipe)) }
    }
  }

  claim if command is :want(wanted) {
    if succeeds {
      state.row(wanted.item)
        .has_new_shares((old state).row(wanted.item), :want(person), [wanted.quantity])
    } else {
      not ((old state).row(wanted.item).has_room(:want(person), 1)
        and (old state).has_room_for(wanted.item))
    }
  }

  claim if command is :cancel_want(name) {
    state.row(name) == (old state).row(name).without(:want(person))
      and succeeds == (old state).row(name).has_share(:want(person))
  }

  // ## The pantry and settings

  // **As given (rule 1).** An item's pantry and settings are what the household last said, apart
  // from what DONE, COOKED and RENAME do. Setting one is accepted if there's room for the item.
  claim if succeeds and not ends_trip and not cooks and not renames {
    every name: Name {
      has_given_settings(command, name, (old state).row(name), state.row(name))
    }
  }

  claim if command is :set_pantry(name, _)
        | :set_package(name, _)
        | :set_conversion(name, _)
        | :set_aisle(name, _)
      and (old state).has_room_for(name) {
    succeeds
  }

  // ## Check-offs

  // **Only what I saw (rule 2).** A new check-off is accepted if there's room, and is then a
  // purchase of just its own amount. Nothing else adds one, though RENAME moves them.
  claim if command is :check_off(_, bought)
      and is_new
      and (old state).has_room_to_buy((old state).item_meant(person, bought.item)) {
    succeeds
  }

  claim if succeeds and command is :check_off(id, bought) and result == "OK\n" {
    state.row((old state).item_meant(person, bought.item)).purchases
      .has(Purchase { shopper: person, id, quantity: bought.quantity })
  }

  claim if succeeds and not renames {
    every name: Name {
      every got in state.row(name).purchases {
        (old state).row(name).purchases.has(got)
          or (got.shopper == person
            and command is :check_off(id, bought)
            and id == got.id
            and bought.quantity == got.quantity
            and (old state).item_meant(person, bought.item) == name)
      }
    }
  }

  // **What I named (rule 15).** While I'm out, my check-off goes to the item that I named, and to
  // no other.
  claim if succeeds
      and is_new
      and command is :check_off(id, bought)
      and (old state).out.has(person) {
    spec got = Purchase { shopper: person, id, quantity: bought.quantity }
    every name: Name {
      state.row(name).purchases
        == (old state).row(name).purchases + if name == bought.item { [got] } else { [] }
    }
  }

  // **Never lost (rule 5).** A purchase stays with its item until its own shopper undoes it, DONE
  // unpacks it or RENAME moves it.
  claim if succeeds and not ends_trip and not renames {
    every name: Name {
      every got in (old state).row(name).purchases {
        state.row(name).purchases.has(got)
          or (command is :undo(id) and got.id == id and got.shopper == person)
      }
    }
  }

  claim if command is :undo(id) {
    succeeds == (old state).can_undo(person, id)
      and if succeeds and (old state).counts_once() {
        every name: Name {
          state.row(name) == (old state).row(name).without_purchase(person, id)
        }
      }
  }

  // Only these commands touch the carts, and they leave each purchase in them just once.
  claim if succeeds {
    if command is :check_off(_, _) | :undo(_) | :finish_trip(_, _) | :rename(_, _) {
      if (old state).counts_once() { state.counts_once() }
    } else {
      state.has_same_carts(old state)
    }
  }

  // ## Setting out and coming back

  // **Extras (rule 10).** The first START or check-off begins a trip, and notes what each item
  // lacks. Nothing else does, and only DONE ends one or forgets how it began. RENAME moves what was
  // noted with its item.
  claim if succeeds {
    state.is_shopping == (begins_trip or (old state.is_shopping and not ends_trip))
  }

  claim if succeeds and begins_trip {
    every name: Name { state.row(name).began_like((old state).row(name).at_start()) }
  }

  claim if succeeds and not begins_trip and not ends_trip and not renames {
    every name: Name { state.row(name).began_like((old state).row(name)) }
  }

  // **Who's out (rule 8).** You're out from your START until your BACK, or until the trip ends.
  claim if succeeds {
    every other: Name {
      state.out.has(other)
        == if ends_trip {
          false
        } else if other == person and is_new and command is :set_out(_) | :come_back(_) {
          command is :set_out(_)
        } else {
          (old state).out.has(other)
        }
    }
  }

  claim if command is :set_out(_) | :come_back(_) and is_new {
    succeeds == (old state).has_room_for_id()
  }

  // ## DONE

  // **Not without me (rule 8).** While I'm out, nobody else can end the trip or say that I'm back,
  // unless they force it. Otherwise DONE is only refused for lack of room.
  claim if succeeds and command is not :finish_trip(_, true) {
    every me: Name {
      if me != person and (old state).out.has(me) {
        state.out.has(me) and state.is_on_same_trip(old state)
      }
    }
  }

  claim if command is :finish_trip(id, is_forced) and is_new {
    succeeds
      == ((id is none or (old state).has_room_for_id())
        and (old state).can_finish_trip(person, is_forced))
  }

  // **Unpacked (rules 1 and 11).** Ending a trip unpacks every item, which unpacking.stet shows to
  // leave the list and the meals' food alone.
  claim if succeeds and ends_trip {
    every name: Name {
      unpacking.is_unpacked((old state).row(name), state.row(name))
    }
  }

  // **Nothing to end (rule 9).** With no trip under way, DONE takes nothing away.
  claim if succeeds and command is :finish_trip(_, _) and not old state.is_shopping {
    state.differs_only_in_ids(old state)
  }

  // ## The book

  // **Already planned (rule 13).** Changing the book changes nothing else.
  claim if command is :save_recipe(_, _) | :forget_recipe(_) {
    state.differs_only_in_book(old state)
  }

  // A saved recipe is what its last SAVE gave, with its items' present names, until it's forgotten.
  claim if succeeds {
    every name: Name {
      state.book.row(name) == match command {
        :save_recipe(saved, recipe) if saved == name => recipe
        :forget_recipe(forgotten) if forgotten == name => none
        :rename(from, to) => (old state).book.row(name)?.with_renamed(from, to)
        else => (old state).book.row(name)
      }
    }
  }

  claim if command is :save_recipe(name, _) { succeeds == (old state).has_room_in_book(name) }
  claim if command is :forget_recipe(name) { succeeds == ((old state).book.row(name) is not none) }

  // ## Meals

  // **As planned (rule 11).** A meal is what its last PLAN gave, until it's unplanned or cooked.
  claim if succeeds {
    every name: Name {
      state.meals.row(name) == match command {
        :plan(planned, meal) if planned == name => meal
        :unplan(removed) if removed == name => none
        :cook(_, cooked) if cooked == name and is_new => none
        else => (old state).meals.row(name)
      }
    }
  }

  // Its shares are its recipe's ingredients, scaled from the book as it is when it's planned.
  claim if command is :plan(name, meal) {
    if (old state).book.row(meal.recipe) is some(recipe) and recipe.can_serve(meal.servings) {
      spec ingredients = recipe.scaled_for(meal.servings)
      if succeeds {
        every item: Name {
          state.row(item)
            .has_new_shares((old state).row(item), :meal(name), amounts_of(ingredients, item))
        }
      } else {
        not ((old state).has_room_for_meal(name)
          and (old state).has_room_for_all(:meal(name), ingredients))
      }
    } else {
      fails
    }
  }

  claim if command is :unplan(meal) {
    succeeds == ((old state).meals.row(meal) is not none)
      and if succeeds {
        every name: Name {
          state.row(name) == (old state).row(name).without(:meal(meal))
        }
      }
  }

  // **Just its own (rule 12).** Cooking takes just the meal's own ingredients, and is only refused
  // for these reasons.
  claim if command is :cook(_, meal) and is_new {
    succeeds
      == ((old state).meals.row(meal) is not none
        and (old state).can_cook(person, meal)
        and (old state).has_room_for_id())
  }

  claim if succeeds and command is :cook(_, meal) and is_new { state.has_cooked(old state, meal) }

  // **Not from my cart (rule 1).** While I'm out, nobody else cooks with food that the pantry
  // doesn't have, since I may have bought it and not yet said so.
  claim if succeeds and command is :cook(_, meal) and is_new {
    every me: Name {
      if me != person and (old state).out.has(me) { (old state).is_ready(meal) }
    }
  }

  // ## RENAME

  // **Only its name (rule 14).** All that an item had is under its new name, and no other item has
  // changed.
  claim if succeeds and command is :rename(from, to) { state.has_moved_item(old state, from, to) }

  // **Never joined (rule 14).** It's accepted just if the old name is in use, the new one isn't and
  // nobody is out. So nothing that was needed or bought is written over, and no recipe's two items
  // become one.
  claim if command is :rename(from, to) {
    succeeds
      == ((old state).has_name(from)
        and not (old state).has_name(to)
        and (old state).out.is_empty())
  }

  claim if succeeds and command is :rename(_, to) {
    (old state).row(to).shares.is_empty()
      and (old state).row(to).purchases.is_empty()
      and every recipe: Name { not (old state).recipe_calls_for(recipe, to) }
  }

  // **Names hold still (rule 15).** By the claims above, only a RENAME moves anything to another
  // name.
  claim if succeeds and renames {
    every me: Name { not (old state).out.has(me) }
  }

  // **Old names (rule 14).** The names that led to an item follow it, and lead to no other. Each
  // does so until another item takes it, or a trip ends with nobody else out.
  claim if succeeds and command is :rename(from, to) {
    state.has_moved_old_names(old state, from, to)
  }

  spec has_all_reports = ends_trip and (old state).nobody_else_is_out(person)
  claim if succeeds and has_all_reports {
    every name: Name { state.now_called(name) == name }
  }

  claim if succeeds
      and not renames
      and not has_all_reports
      and (old state).items_own_their_names() {
    state.keeps_old_names(old state)
  }

  apply(edit state, person, command)
}

// It's none for a command that has no id of its own.
spec fn id_and_action(command: Command) -> (RequestId, Action)? {
  match command {
    :check_off(id, bought) => (id, :check_off(bought))
    :set_out(id) => (id, :set_out)
    :come_back(id) => (id, :come_back)
    :finish_trip(some(id), is_forced) => (id, :finish_trip(is_forced))
    :cook(id, meal) => (id, :cook(meal))
    else => none
  }
}

// Whether the command has no id, or one that its sender hasn't used.
spec fn is_unseen(state: State, person: Name, command: Command) -> Bool {
  (id, _) = id_and_action(command) else return true
  state.action_of(person, id) is none
}

spec fn is_about(command: Command, person: Name, name: Name, source: Source) -> Bool {
  match command {
    :set_recipe(recipe, _) | :drop_recipe(recipe) => source == :recipe(recipe)
    :want(wanted) => source == :want(person) and name == wanted.item
    :cancel_want(item) => source == :want(person) and name == item
    :plan(meal, _) | :unplan(meal) | :cook(_, meal) => source == :meal(meal)
    else => false
  }
}

spec fn has_given_settings(command: Command, name: Name, before: Item, after: Item) -> Bool {
  package = if command is :set_package(item, given) and item == name {
    given
  } else {
    before.package
  }

  conversion = if command is :set_conversion(item, given) and item == name {
    given
  } else {
    before.conversion
  }

  aisle = if command is :set_aisle(item, given) and item == name { given } else { before.aisle }
  is_pantry_right = if command is :set_pantry(item, given) and item == name {
    every measure: Measure { after.pantry.get(measure) == given.ticks_in(measure) }
  } else {
    after.pantry == before.pantry
  }

  after.package == package
    and after.conversion == conversion
    and after.aisle == aisle
    and is_pantry_right
}
