// Carries out the requests that change something. Nothing here waits, so its tests need no server.
import ./names { Name }
import ./protocol { Command }
import ./state { State }

// Returns the reply.
pub fn run(edit state: State, person: Name, command: Command) -> Text {
  match command {
    :set_recipe(recipe, ingredients) => state.set_recipe(recipe, ingredients)
    :drop_recipe(recipe) => state.drop_recipe(recipe)
    :request(wanted) => state.request(person, wanted)
    :cancel_request(name) => state.cancel_request(person, name)
    :set_pantry(name, quantity) => state.edit_item(name, item => item.set_pantry(quantity))
    :set_package(name, package) => state.edit_item(name, item => { item.package = package })
    :set_conversion(name, conversion) =>
      state.edit_item(name, item => { item.conversion = conversion })
    :set_aisle(name, aisle) => state.edit_item(name, item => { item.aisle = aisle })
    :check_off(id, bought) => if not state.check_off(person, id, bought) { return "OK repeat\n" }
    :undo(id) => state.undo(person, id)
    :finish_trip => state.finish_trip()
  }

  "OK\n"
}
