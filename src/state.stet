// The stored data, and the changes that can be made to it. A change edits a draft, which is
// discarded if it's rejected, so it doesn't have to undo its earlier edits.
import server/saved_state
import server/store
import ./item { Item, Purchase, Source }
import ./names { CheckOffId, Name }
import ./quantity { Positive }
import ./rejection { Rejection }
import ./unpacking

const max_items = 2_000
const max_receipts = 1_000_000

pub data Ingredient { item: Name, quantity: Positive }

// Remembers a check-off for good, so that it isn't counted again if its phone resends it.
data Receipt { bought: Ingredient, trip: Int }

pub type State {
  pub readonly items: store.Table<Name, Item> = store.Table(max_rows: max_items),
  receipts: store.Table<(Name, CheckOffId), Receipt> = store.Table(max_rows: max_receipts),
  trip: Int = 0,  // How many trips have been finished.
  pub readonly is_shopping: Bool = false,
  pub readonly revision: Int = 0,  // Counts changes, so that connections know when to look again.
}

pub State is store.Tables

pub State is saved_state.Stored {
  fn add_to_change(before: State, edit after: State, edit _tx: saved_state.Tx) {
    after.revision = before.revision + 1
  }

  fn rules(before: State, after: State, edit tx: saved_state.Tx) {
    receipts_are_kept = after.receipts.all_old_rows(before.receipts, _ => false)
    tx.guard_rule("a receipt is never changed or removed", receipts_are_kept)
  }
}

pub const database = saved_state.Database<State>.new()

pub fn State.new() -> State { State {} }

// ## Items

// An item that nobody has mentioned is blank.
pub fn State.item(self, name: Name) -> Item { @items.get(name) else Item {} }

// What claims use in place of `item`.
spec fn State.row(self, name: Name) -> Item { @items.row(name) else Item {} }

pub fn State.edit_item(edit self, name: Name, make_edit: fn(edit Item) fails Rejection) {
  var item = @item(name)
  make_edit(edit item)
  if item == Item {} { return @items.remove(name) }
  if @items.size() >= max_items and not @items.has(name) { fail Rejection.full }
  @items.put(name, item)
}

// ## Recipes

// A recipe is only stored as its shares, so there's no second copy that could disagree with them.
fn State.items_needed_by(self, source: Source) -> List<Name> {
  claim every name: Name { result.has(name) == @row(name).has_share(source) }

  @items.all().to_list().filter(((_, item)) => item.has_share(source)).map(((name, _)) => name)
}

// Adds a recipe, or replaces the one that has this name.
pub fn State.set_recipe(edit self, recipe: Name, ingredients: [Ingredient]) {
  source = Source.recipe(recipe)
  var names = Set.of(@items_needed_by(source))
  for ingredient in ingredients { names.add(ingredient.item) }

  for name in names {
    quantities = ingredients.filter(each => each.item == name).map(each => each.quantity)
    @edit_item(name, item => item.set_shares(source, quantities))
  }
}

pub fn State.drop_recipe(edit self, recipe: Name) {
  // **Exactly its share.** Every item loses this recipe's shares, and is otherwise as it was.
  claim if succeeds {
    every name: Name { @row(name) == (old self).row(name).without(:recipe(recipe)) }
  }

  claim succeeds == any name: Name { (old self).row(name).has_share(:recipe(recipe)) }

  source = Source.recipe(recipe)
  names = @items_needed_by(source)
  if names.is_empty() { fail Rejection.missing }
  for done, name in names {
    invariant every other: Name {
      @row(other)
        == if names[..done].has(other) {
          (old self).row(other).without(source)
        } else {
          (old self).row(other)
        }
    }

    @remove_shares(name, source)
  }
}

fn State.remove_shares(edit self, name: Name, source: Source) {
  claim succeeds and @row(name) == (old self).row(name).without(source)
  claim every other: Name { other == name or @row(other) == (old self).row(other) }

  @edit_item(name, item => item.set_shares(source, []))
}

// ## Requests

// Replaces this person's request for the item, so it's safe to send twice.
pub fn State.request(edit self, person: Name, wanted: Ingredient) {
  @edit_item(wanted.item, item => item.set_shares(:request(person), [wanted.quantity]))
}

pub fn State.cancel_request(edit self, person: Name, name: Name) {
  if not @item(name).has_share(:request(person)) { fail Rejection.missing }
  @remove_shares(name, :request(person))
}

// ## Check-offs

// Returns false if this check-off has been counted before. The item doesn't have to be on the list,
// since it may have left it while the shopper had no signal.
pub fn State.check_off(edit self, shopper: Name, id: CheckOffId, bought: Ingredient) -> Bool {
  spec key = (shopper, id)

  // **Once.** A check-off that has a receipt changes nothing, and any other is given one.
  claim if succeeds {
    result == (old @receipts.row(key) is none) and @receipts.row(key) is not none
  }

  claim if old @receipts.row(key) is not none { identical(self, old self) }

  // A new one adds just its own amount to its item's purchases.
  claim if succeeds and result {
    @row(bought.item).purchases
      == (old self).row(bought.item).purchases
        + [Purchase { shopper, id, quantity: bought.quantity }]
  }

  if @receipts.get((shopper, id)) is some(receipt) {
    if receipt.bought != bought { fail Rejection.id_in_use }
    return false
  }

  if @receipts.size() >= max_receipts { fail Rejection.full }
  if not @is_shopping { @begin_trip() }
  purchase = Purchase { shopper, id, quantity: bought.quantity }
  @edit_item(bought.item, item => item.add_purchase(purchase))
  @receipts.insert((shopper, id), Receipt { bought, trip: @trip })
  true
}

// Takes back one of this shopper's check-offs. Its receipt stays, so a resend can't bring it back.
pub fn State.undo(edit self, shopper: Name, id: CheckOffId) {
  receipt = @receipts.get((shopper, id)) else fail Rejection.missing
  if receipt.trip != @trip { fail Rejection.trip_over }
  @edit_item(receipt.bought.item, item => item.remove_purchase(shopper, id))
}

// ## Trips

// A trip begins with its first check-off.
fn State.begin_trip(edit self) {
  claim every name: Name { @row(name).purchases == (old self).row(name).purchases }

  @is_shopping = true
  for name in @items.all().keys() {
    invariant every other: Name { @row(other).purchases == (old self).row(other).purchases }

    @edit_item(name, item => { item.lacking_at_start = item.lacking() })
  }
}

pub fn State.finish_trip(edit self) {
  // **DONE.** Every item is unpacked once, and it's only refused if one wouldn't fit in the pantry.
  claim if succeeds {
    every name: Name { unpacking.is_unpacked((old self).row(name), @row(name)) }
  }

  claim succeeds == every name: Name { unpacking.fits_in_pantry((old self).row(name)) }

  @is_shopping = false
  @trip += 1
  names = @items.all().keys()
  for done, name in names {
    invariant every other: Name {
      if names[..done].has(other) {
        unpacking.is_unpacked((old self).row(other), @row(other))
          and unpacking.fits_in_pantry((old self).row(other))
      } else {
        @items.row(other) == (old self).items.row(other)
      }
    }

    @edit_item(name, item => unpacking.unpack(edit item))
  }
}
