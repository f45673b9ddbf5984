// Carries out the requests that change something. Nothing here waits, so its tests need no server.
import ./item { Item, Purchase, Source }
import ./names { Name }
import ./protocol { Command }
import ./quantity { Measure }
import ./state { amounts_of, Ingredient, State }
import ./unpacking

// Returns the reply. Every change to the saved data is made here, so these claims also hold a
// command that's added later to leaving alone whatever isn't its own.
pub fn run(edit state: State, person: Name, command: Command) -> Text {
  // **Nobody else's.** A share is only changed by its own recipe or its own person, or by DONE.
  claim if succeeds and command is not :finish_trip {
    every name: Name {
      every source: Source {
        is_about(command, person, name, source)
          or state.row(name).shares_of(source) == (old state).row(name).shares_of(source)
      }
    }
  }

  // **Carried out.** Each command does what it says, and isn't refused without a reason.
  claim if succeeds and command is :set_recipe(recipe, ingredients) {
    every name: Name {
      state.row(name)
        .has_new_shares((old state).row(name), :recipe(recipe), amounts_of(ingredients, name))
    }
  }

  claim if command is :set_recipe(recipe, ingredients)
      and (old state).has_room_for_recipe(recipe, ingredients) {
    succeeds
  }

  claim if command is :drop_recipe(recipe) {
    if succeeds {
      every name: Name {
        state.row(name) == (old state).row(name).without(:recipe(recipe))
      }
    } else {
      every name: Name { not (old state).row(name).has_share(:recipe(recipe)) }
    }
  }

  claim if command is :request(wanted) {
    if succeeds {
      state.row(wanted.item)
        .has_new_shares((old state).row(wanted.item), :request(person), [wanted.quantity])
    } else {
      not ((old state).row(wanted.item).has_room(:request(person), 1)
        and (old state).has_room_for(wanted.item))
    }
  }

  claim if command is :cancel_request(name) {
    state.row(name) == (old state).row(name).without(:request(person))
      and succeeds == (old state).row(name).has_share(:request(person))
  }

  claim if command is :check_off(id, bought) {
    if (old state).checked_off(person, id) is some(first) {
      succeeds == (first == bought)
    } else if (old state).has_room_to_buy(bought.item) {
      succeeds
    }
  }

  claim if command is :undo(id) {
    succeeds == (old state).can_undo(person, id)
      and if succeeds and (old state).checked_off(person, id) is some(bought) {
        state.row(bought.item) == (old state).row(bought.item).without_purchase(person, id)
      }
  }

  claim if command is :finish_trip {
    succeeds == every name: Name { unpacking.fits_in_pantry((old state).row(name)) }
  }

  claim if command is :set_pantry(name, _)
        | :set_package(name, _)
        | :set_conversion(name, _)
        | :set_aisle(name, _)
      and (old state).has_room_for(name) {
    succeeds
  }

  // **Never lost.** A purchase stays until its own shopper undoes it, or DONE unpacks it.
  claim if succeeds and command is not :finish_trip {
    every name: Name {
      every got in (old state).row(name).purchases {
        state.row(name).purchases.has(got)
          or (command is :undo(id) and got.id == id and got.shopper == person)
      }
    }
  }

  claim if succeeds and command is :finish_trip {
    every name: Name {
      unpacking.is_unpacked((old state).row(name), state.row(name))
    }
  }

  // **Confirmed.** A check-off that's told "OK" is now a purchase. Nothing else ever adds one.
  claim if succeeds and command is :check_off(id, bought) {
    if result == "OK\n" {
      state.row(bought.item).purchases
        .has(Purchase { shopper: person, id, quantity: bought.quantity })
    } else {
      result == "OK repeat\n"
        and (old state).has_receipt(person, id)
        and identical(state, old state)
    }
  }

  claim if succeeds {
    every name: Name {
      every got in state.row(name).purchases {
        (old state).row(name).purchases.has(got)
          or (got.shopper == person
            and command == :check_off(got.id, Ingredient { item: name, quantity: got.quantity }))
      }
    }
  }

  // **As given.** An item's pantry and settings are what the household last said, DONE aside.
  claim if succeeds and command is not :finish_trip {
    every name: Name {
      has_given_settings(command, name, (old state).row(name), state.row(name))
    }
  }

  // **Extras.** Only a check-off begins a trip, and only DONE ends one or forgets how it began.
  claim if succeeds and command is :finish_trip { not state.is_shopping }
  claim if succeeds
      and command is not :finish_trip
      and (old state.is_shopping or command is not :check_off(_, _)) {
    state.is_shopping == old state.is_shopping
      and every name: Name { state.row(name).began_like((old state).row(name)) }
  }

  match command {
    :set_recipe(recipe, ingredients) => state.set_recipe(recipe, ingredients)
    :drop_recipe(recipe) => state.drop_recipe(recipe)
    :request(wanted) => state.request(person, wanted)
    :cancel_request(name) => state.cancel_request(person, name)
    :set_pantry(name, quantity) => state.edit_item(name, item => item.set_pantry(quantity))
    :set_package(name, package) => state.edit_item(name, item => { item.package = package })
    :set_conversion(name, conversion) =>
      state.edit_item(name, item => { item.conversion = conversion })
    :set_aisle(name, aisle) => state.edit_item(name, item => { item.aisle = aisle })
    :check_off(id, bought) => if not state.check_off(person, id, bought) { return "OK repeat\n" }
    :undo(id) => state.undo(person, id)
    :finish_trip => state.finish_trip()
  }

  "OK\n"
}

spec fn is_about(command: Command, person: Name, name: Name, source: Source) -> Bool {
  match command {
    :set_recipe(recipe, _) | :drop_recipe(recipe) => source == :recipe(recipe)
    :request(wanted) => source == :request(person) and name == wanted.item
    :cancel_request(item) => source == :request(person) and name == item
    else => false
  }
}

spec fn has_given_settings(command: Command, name: Name, before: Item, after: Item) -> Bool {
  package = if command is :set_package(item, given) and item == name {
    given
  } else {
    before.package
  }

  conversion = if command is :set_conversion(item, given) and item == name {
    given
  } else {
    before.conversion
  }

  aisle = if command is :set_aisle(item, given) and item == name { given } else { before.aisle }
  is_pantry_right = if command is :set_pantry(item, given) and item == name {
    every measure: Measure { after.pantry.get(measure) == given.ticks_in(measure) }
  } else {
    after.pantry == before.pantry
  }

  after.package == package
    and after.conversion == conversion
    and after.aisle == aisle
    and is_pantry_right
}
