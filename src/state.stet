// The stored data, and the changes that can be made to it. A change edits a draft, which is
// discarded if it's rejected, so it doesn't have to undo its earlier edits.
import server/saved_state
import server/store
import ./book { Meal, SavedRecipe }
import ./cooking
import ./ingredient { amounts_of, Ingredient }
import ./item { Item, Purchase, Source }
import ./names { Name, RequestId }
import ./quantity { Measure, Positive }
import ./rejection { Rejection }
import ./unpacking

const max_items = 2_000
const max_receipts = 1_000_000
const max_saved_recipes = 1_000
const max_meals = 200

// What a request with an id asks for.
pub type Action =
  | check_off(Ingredient)
  | set_out
  | come_back
  | finish_trip(is_forced: Bool)
  | cook(meal: Name)

// Remembers a request for good, so that it isn't carried out again if its phone resends it.
data Receipt { action: Action, trip: Int }

Receipt is store.Row {
  version = 2

  fn upgrade(take old: ReceiptV1) -> Receipt {
    Receipt { action: :check_off(old.bought), trip: old.trip }
  }
}

// A receipt as it was saved when only check-offs had ids.
data ReceiptV1 { bought: Ingredient, trip: Int }

ReceiptV1 is store.Row

pub type State {
  pub readonly items: store.Table<Name, Item> = store.Table(max_rows: max_items),
  receipts: store.Table<(Name, RequestId), Receipt> = store.Table(max_rows: max_receipts),
  trip: Int = 0,  // How many trips have been finished.
  pub readonly is_shopping: Bool = false,
  pub readonly revision: Int = 0,  // Counts changes, so that connections know when to look again.
  pub readonly out: Set<Name> = Set(),  // Who has set out on this trip, and isn't back.
  pub readonly book: store.Table<Name, SavedRecipe> = store.Table(max_rows: max_saved_recipes),
  pub readonly meals: store.Table<Name, Meal> = store.Table(max_rows: max_meals),

  // Names that a phone may still be showing, each with what its item is called now.
  old_names: store.Table<Name, Name> = store.Table(),
}

pub State is store.Tables

pub State is saved_state.Stored {
  fn add_to_change(before: State, edit after: State, edit _tx: saved_state.Tx) {
    spec changed = after
    after.revision = before.revision + 1
    proof same_carts_count_once(before, changed)
    proof same_carts_count_once(changed, after)
  }

  fn rules(before: State, after: State, edit tx: saved_state.Tx) {
    receipts_are_kept = after.receipts.all_old_rows(before.receipts, _ => false)
    kept = tx.keeps_rule("a receipt is never changed or removed", receipts_are_kept)
    proved require kept

    // These never run, since they'd have to read every purchase.
    if not tx.skips_proof {
      proved require if before.counts_once() { after.counts_once() }
      proved require if before.items_own_their_names() { after.items_own_their_names() }

      // Phones look at the list again when the revision moves.
      proved require after.revision > before.revision
    }
  }
}

pub const database = saved_state.Database<State>.new()

pub fn State.new() -> State { State {} }

// **Once.** Every purchase is of its receipt's amount, from this trip, and is there only once among
// all the items. It may be under another name than its receipt's, after a RENAME.
pub spec fn State.counts_once(self) -> Bool {
  opaque
  every name: Name {
    every got in @row(name).purchases {
      @has_receipt_for(got)
        and every other: Name { other == name or not @row(other).purchases.has(got) }
    } and has_no_repeats(@row(name).purchases)
  }
}

spec fn State.has_receipt_for(self, got: Purchase) -> Bool {
  @receipts.row((got.shopper, got.id)) is some(receipt)
    and receipt.trip == @trip
    and receipt.action is :check_off(bought)
    and bought.quantity == got.quantity
}

spec fn has_no_repeats(purchases: [Purchase]) -> Bool {
  every j in 0..purchases.size {
    every i in 0..j { purchases[i] != purchases[j] }
  }
}

pub proof fn a_new_household_counts_once() { claim State.new().counts_once() }

// Whether the trip, its purchases and every earlier receipt are as they were in `before`.
pub spec fn State.has_same_carts(self, before: State) -> Bool {
  @trip == before.trip
    and every name: Name { @row(name).purchases == before.row(name).purchases }
    and every key: (Name, RequestId) {
      before.receipts.row(key) is none or @receipts.row(key) == before.receipts.row(key)
    }
}

proof fn same_carts_count_once(before: State, after: State) {
  claim if before.counts_once() and after.has_same_carts(before) { after.counts_once() }
}

// ## Items

// An item that nobody has mentioned is blank.
pub fn State.item(self, name: Name) -> Item {
  claim result == @row(name)

  @items.get(name) else Item {}
}

// What claims use in place of `item`.
pub spec fn State.row(self, name: Name) -> Item { @items.row(name) else Item {} }

// Whether no item but this one differs from `before`.
spec fn State.differs_only_in(self, before: State, name: Name) -> Bool {
  every other: Name {
    other == name or @items.row(other) == before.items.row(other)
  }
}

spec fn State.item_count(self) -> Int { @items.count_in(:all) }

// How many items there would be, if this were one of them.
spec fn State.item_count_with(self, name: Name) -> Int {
  @item_count() + if @items.row(name) is none { 1 } else { 0 }
}

pub spec fn State.has_room_for(self, name: Name) -> Bool {
  @items.row(name) is not none or @item_count() < 2_000
}

pub fn State.edit_item(edit self, name: Name, make_edit: fn(edit Item) fails Rejection) {
  var item = @item(name)
  make_edit(edit item)
  if item == Item {} { return @items.remove(name) }
  if not @items.has(name) {
    if @items.size() >= max_items { fail Rejection.full }
    @old_names.remove(name)  // From now on, a check-off of this name is for this item.
  }

  @items.put(name, item)
}

// ## Ingredients

// Ingredients are only stored as shares, so there's no second copy that could disagree with them.
fn State.items_needed_by(self, source: Source) -> List<Name> {
  claim every name: Name { result.has(name) == @row(name).has_share(source) }
  claim every j in 0..result.size { not result[..j].has(result[j]) }

  @items.all().to_list().filter(((_, item)) => item.has_share(source)).map(((name, _)) => name)
}

// Whether there's room for its shares, and for every ingredient to be a new item.
pub spec fn State.has_room_for_all(self, source: Source, ingredients: [Ingredient]) -> Bool {
  @item_count() + ingredients.size <= 2_000 and every name: Name {
    @row(name).has_room(source, amounts_of(ingredients, name).size)
  }
}

// Replaces whatever this source needed.
pub fn State.set_ingredients(edit self, source: Source, ingredients: [Ingredient]) {
  // **Exactly its share.** The source's shares are now its ingredients, and no others have changed.
  claim if succeeds {
    every name: Name {
      @row(name).has_new_shares((old self).row(name), source, amounts_of(ingredients, name))
    }
  }

  claim if (old self).has_room_for_all(source, ingredients) { succeeds }
  claim @keeps_old_names(old self)

  names = @items_touched_by(source, ingredients)
  prove every name: Name {
    names.has(name) or @row(name).has_new_shares(@row(name), source, amounts_of(ingredients, name))
  }

  for done, name in names {
    invariant every other: Name {
      if names[..done].has(other) {
        @row(other).has_new_shares((old self).row(other), source, amounts_of(ingredients, other))
      } else {
        @items.row(other) == (old self).items.row(other)
      }
    }

    invariant @keeps_old_names(old self)
    invariant @item_count() <= (old self).item_count() + count_among(ingredients, names[..done])

    proof counts_one_more(ingredients, names[..done], name)
    prove names[..done + 1] == names[..done] + [name]
    quantities = ingredients.filter(each => each.item == name).map(each => each.quantity)
    @set_shares(name, source, quantities)
  }
}

// Those that it needed before come first, so that the ones it gives up make room for new ones.
fn State.items_touched_by(self, source: Source, ingredients: [Ingredient]) -> List<Name> {
  claim every name: Name {
    result.has(name)
      or (amounts_of(ingredients, name).size == 0 and not @row(name).has_share(source))
  }

  claim every j in 0..result.size { not result[..j].has(result[j]) }

  var names = Set.of(@items_needed_by(source))
  for ingredient in ingredients { names.add(ingredient.item) }
  names.keys()
}

spec fn count_among(ingredients: [Ingredient], names: [Name]) -> Int {
  ingredients.count(each => names.has(each.item))
}

proof fn counts_one_more(ingredients: [Ingredient], names: [Name], name: Name) {
  require not names.has(name)

  claim count_among(ingredients, names + [name])
    == count_among(ingredients, names) + amounts_of(ingredients, name).size
}

pub fn State.drop_recipe(edit self, recipe: Name) {
  if not @remove_ingredients(:recipe(recipe)) { fail Rejection.missing }
}

// Returns false if there were none.
fn State.remove_ingredients(edit self, source: Source) -> Bool {
  // **Exactly its share.** Every item loses this source's shares, and is otherwise as it was.
  claim every name: Name { @row(name) == (old self).row(name).without(source) }
  claim succeeds and result == any name: Name { (old self).row(name).has_share(source) }
  claim @keeps_old_names(old self)

  names = @items_needed_by(source)
  for done, name in names {
    invariant every other: Name {
      if names[..done].has(other) {
        @row(other) == (old self).row(other).without(source)
      } else {
        @items.row(other) == (old self).items.row(other)
      }
    }

    @remove_shares(name, source)
  }

  not names.is_empty()
}

fn State.set_shares(edit self, name: Name, source: Source, quantities: [Positive]) {
  spec before = (old self).row(name)
  claim if succeeds { @row(name).has_new_shares(before, source, quantities) }
  claim @differs_only_in(old self, name) and @keeps_old_names(old self)
  claim @item_count() <= (old self).item_count() + min(quantities.size, 1)
  claim succeeds
    == (before.has_room(source, quantities.size)
      and (quantities.size == 0 or (old self).has_room_for(name)))

  @edit_item(name, item => item.set_shares(source, quantities))
}

fn State.remove_shares(edit self, name: Name, source: Source) {
  claim succeeds and @row(name) == (old self).row(name).without(source)
  claim @differs_only_in(old self, name) and @keeps_old_names(old self)

  @edit_item(name, item => item.set_shares(source, []))
}

// ## The book

pub spec fn State.has_room_in_book(self, name: Name) -> Bool {
  @book.row(name) is not none or @book.count_in(:all) < 1_000
}

pub spec fn State.differs_only_in_book(self, before: State) -> Bool {
  identical(self, State { ..before, book: @book })
}

pub fn State.save_recipe(edit self, name: Name, recipe: SavedRecipe) {
  if @book.size() >= max_saved_recipes and not @book.has(name) { fail Rejection.full }
  @book.put(name, recipe)
}

pub fn State.forget_recipe(edit self, name: Name) {
  if not @book.has(name) { fail Rejection.missing }
  @book.remove(name)
}

// ## Meals

pub spec fn State.has_room_for_meal(self, name: Name) -> Bool {
  @meals.row(name) is not none or @meals.count_in(:all) < 200
}

// Adds a meal, or replaces the one that has this name.
pub fn State.plan(edit self, name: Name, meal: Meal) {
  recipe = @book.get(meal.recipe) else fail Rejection.missing
  ingredients = recipe.scaled_for(meal.servings)
  if @meals.size() >= max_meals and not @meals.has(name) { fail Rejection.full }
  @meals.put(name, meal)
  @set_ingredients(:meal(name), ingredients)
}

pub fn State.unplan(edit self, name: Name) {
  if not @meals.has(name) { fail Rejection.missing }
  @meals.remove(name)
  _ = @remove_ingredients(:meal(name))
}

// Returns false if this request has been carried out before.
pub fn State.cook(edit self, person: Name, id: RequestId, meal: Name) -> Bool {
  claim if succeeds { @keeps_old_names(old self) }

  if @is_repeat(person, id, :cook(meal)) { return false }
  if not @meals.has(meal) { fail Rejection.missing }
  @use_ingredients(person, meal)
  @add_receipt(person, id, :cook(meal))
  @meals.remove(meal)
  true
}

// Whether the pantry alone has all that the meal needs.
pub spec fn State.is_ready(self, meal: Name) -> Bool {
  every name: Name {
    if @row(name).has_share(:meal(meal)) {
      every line: Measure { cooking.left_after(@row(name), meal, line) >= 0 }
    }
  }
}

// Whether none of the meal's ingredients waits for DONE or for someone else who is out, and the
// pantry can hold what's left.
pub spec fn State.can_cook(self, person: Name, meal: Name) -> Bool {
  (@is_ready(meal) or every other: Name { other == person or not @out.has(other) })
    and every name: Name {
      if @row(name).has_share(:meal(meal)) {
        not cooking.waits_for_cart(@row(name), meal) and cooking.fits_in_pantry(@row(name), meal)
      }
    }
}

// **Just its own.** The meal's shares have been taken from their items, and no other has changed.
pub spec fn State.has_cooked(self, before: State, meal: Name) -> Bool {
  every name: Name {
    if before.row(name).has_share(:meal(meal)) {
      cooking.is_cooked(before.row(name), @row(name), meal)
    } else {
      @row(name) == before.row(name)
    }
  }
}

fn State.use_ingredients(edit self, person: Name, meal: Name) {
  claim if succeeds { @has_cooked(old self, meal) }
  claim succeeds == (old self).can_cook(person, meal)
  claim @keeps_old_names(old self)

  names = @items_needed_by(:meal(meal))
  in_cart = names.filter(name => cooking.is_in_cart(@item(name), meal))
  if not in_cart.is_empty() { fail Rejection.in_cart(in_cart) }

  // What the pantry lacks may be in a cart that hasn't been reported yet.
  others = @others_out(person)
  if not others.is_empty() and names.any(name => cooking.is_short(@item(name), meal)) {
    fail Rejection.still_out(others)
  }

  for done, name in names {
    invariant every other: Name {
      if names[..done].has(other) {
        cooking.is_cooked((old self).row(other), @row(other), meal)
          and cooking.fits_in_pantry((old self).row(other), meal)
      } else {
        @items.row(other) == (old self).items.row(other)
      }
    }

    invariant @keeps_old_names(old self)

    @edit_item(name, item => cooking.cook(edit item, meal))
  }
}

// ## Requests

// Replaces this person's request for the item, so it's safe to send twice.
pub fn State.request(edit self, person: Name, wanted: Ingredient) {
  // **Nobody else's.** It sets this person's share of this item, whenever there's room for it.
  spec before = (old self).row(wanted.item)
  claim if succeeds {
    @row(wanted.item).has_new_shares(before, :request(person), [wanted.quantity])
  }

  claim @differs_only_in(old self, wanted.item) and @keeps_old_names(old self)
  claim succeeds == (before.has_room(:request(person), 1) and (old self).has_room_for(wanted.item))

  @set_shares(wanted.item, :request(person), [wanted.quantity])
}

pub fn State.cancel_request(edit self, person: Name, name: Name) {
  // **Nobody else's.** It removes this person's share of this item, whenever they have one.
  claim @row(name) == (old self).row(name).without(:request(person))
  claim @differs_only_in(old self, name) and @keeps_old_names(old self)
  claim succeeds == (old self).row(name).has_share(:request(person))

  if not @item(name).has_share(:request(person)) { fail Rejection.missing }
  @remove_shares(name, :request(person))
}

// ## Renaming

pub spec fn State.has_name(self, name: Name) -> Bool {
  @row(name).is_shown() or any recipe: Name { @recipe_calls_for(recipe, name) }
}

pub spec fn State.recipe_calls_for(self, recipe: Name, item: Name) -> Bool {
  @book.row(recipe) is some(saved) and any each in saved.ingredients { each.item == item }
}

// Whether all that `from` had is now under `to`, and no other item has changed.
pub spec fn State.has_moved_item(self, before: State, from: Name, to: Name) -> Bool {
  @row(to) == before.row(from) and @items.row(from) is none and every name: Name {
    name == from or name == to or @items.row(name) == before.items.row(name)
  }
}

pub fn State.rename(edit self, from: Name, to: Name) {
  claim succeeds
    == ((old self).has_name(from) and not (old self).has_name(to) and (old self).out.is_empty())
  claim if succeeds { @has_moved_item(old self, from, to) }
  claim if succeeds { @has_moved_old_names(old self, from, to) }
  claim if succeeds {
    every name: Name {
      @book.row(name) == (old self).book.row(name)?.with_renamed(from, to)
    }
  }

  claim if succeeds and (old self).counts_once() { @counts_once() }
  claim if succeeds and (old self).items_own_their_names() { @items_own_their_names() }

  if not @is_in_use(from) { fail Rejection.missing }
  if @is_in_use(to) { fail Rejection.name_in_use }
  if not @out.is_empty() { fail Rejection.still_out(@out.keys().sorted()) }
  @move_item(from, to)
  @rename_in_book(from, to)
  @remember_old_name(from, to)
}

fn State.is_in_use(self, name: Name) -> Bool {
  claim result == @has_name(name)

  @item(name).is_shown() or not @recipes_calling_for(name).is_empty()
}

// The old row goes first, so there's always room. Whatever an earlier item left unseen under the
// new name is replaced, since it isn't this one's.
fn State.move_item(edit self, from: Name, to: Name) {
  moved = @items.get(from) else return @items.remove(to)
  @items.remove(from)
  @items.put(to, moved)
}

fn State.recipes_calling_for(self, item: Name) -> List<Name> {
  claim every name: Name { result.has(name) == @recipe_calls_for(name, item) }

  claim every j in 0..result.size { not result[..j].has(result[j]) }

  @book.all().keys().filter(name => @book.read(name, recipe => recipe.calls_for(item)) == true)
}

fn State.rename_in_book(edit self, from: Name, to: Name) {
  claim every name: Name {
    @book.row(name) == (old self).book.row(name)?.with_renamed(from, to)
  }

  names = @recipes_calling_for(from)
  for done, name in names {
    invariant every other: Name {
      @book.row(other)
        == if names[..done].has(other) {
          (old self).book.row(other)?.with_renamed(from, to)
        } else {
          (old self).book.row(other)
        }
    }

    _ = @book.update(name, recipe => { recipe = recipe.with_renamed(from, to) })
  }
}

// The item that this name leads to.
pub fn State.now_called(self, name: Name) -> Name { @old_names.get(name) else name }

// The item that this shopper's check-off is for. Nothing is renamed while they're out, so then the
// name means what it says. Anyone else may have last seen the list before a RENAME.
pub fn State.item_meant(self, shopper: Name, name: Name) -> Name {
  // The claims about check-offs use this function, so these say what it has to be.
  claim if @out.has(shopper) { result == name }
  claim if not @out.has(shopper) { result == @now_called(name) }

  if @out.has(shopper) { name } else { @now_called(name) }
}

// Whether each name leads where it did in `before`, unless a new item has taken it.
pub spec fn State.keeps_old_names(self, before: State) -> Bool {
  every name: Name {
    @old_names.row(name)
      == if before.items.row(name) is none and @items.row(name) is not none {
        none
      } else {
        before.old_names.row(name)
      }
  }
}

// **Never joined.** A check-off of a name that an item has is for that item.
pub spec fn State.items_own_their_names(self) -> Bool {
  every name: Name { @items.row(name) is none or @old_names.row(name) is none }
}

pub proof fn a_new_household_has_no_old_names() {
  claim every name: Name { State.new().old_names.row(name) is none }
}

fn State.old_names_of(self, item: Name) -> List<Name> {
  claim every name: Name { result.has(name) == (@old_names.row(name) == item) }

  @old_names.all().keys().filter(name => @now_called(name) == item)
}

fn State.remember_old_name(edit self, from: Name, to: Name) {
  claim if from != to { @has_moved_old_names(old self, from, to) }
  claim every name: Name {
    @old_names.row(name) is none
      or (name != to and (name == from or (old self).old_names.row(name) is not none))
  }

  // Any that lead to the new name are those of an item that's gone.
  stale = @old_names_of(to)

  // If it's still another item's old name, no phone has shown this item under it.
  if not @old_names.has(from) { @old_names.put(from, to) }
  spec with_newest = @old_names
  earlier = @old_names_of(from)
  for done, name in earlier {
    invariant every other: Name {
      @old_names.row(other) == if earlier[..done].has(other) { to } else { with_newest.row(other) }
    }

    @old_names.put(name, to)
  }

  spec with_all = @old_names
  for done, name in stale {
    invariant every other: Name {
      @old_names.row(other) == if stale[..done].has(other) { none } else { with_all.row(other) }
    }

    @old_names.remove(name)
  }

  @old_names.remove(to)
}

// Whether the names that led to `from` now lead to `to`, and no others do but `to` itself.
pub spec fn State.has_moved_old_names(self, before: State, from: Name, to: Name) -> Bool {
  every name: Name {
    @now_called(name)
      == if before.now_called(name) == from {
        to
      } else if before.now_called(name) == to or name == to {
        name
      } else {
        before.now_called(name)
      }
  }
}

// ## Ids

// What this person had carried out under this id, in any trip.
pub spec fn State.action_of(self, person: Name, id: RequestId) -> Action? {
  @receipts.row((person, id))?.action
}

pub spec fn State.has_room_for_id(self) -> Bool { @receipts.count_in(:all) < 1_000_000 }

// Fails if the id was used for something else.
fn State.is_repeat(self, person: Name, id: RequestId, action: Action) -> Bool {
  receipt = @receipts.get((person, id)) else return false
  if receipt.action != action { fail Rejection.id_in_use }
  true
}

fn State.add_receipt(edit self, person: Name, id: RequestId, action: Action) {
  if @receipts.size() >= max_receipts { fail Rejection.full }
  @receipts.insert((person, id), Receipt { action, trip: @trip })
}

// ## Check-offs

pub spec fn State.can_undo(self, shopper: Name, id: RequestId) -> Bool {
  @receipts.row((shopper, id)) is some(receipt)
    and receipt.action is :check_off(_)
    and receipt.trip == @trip
}

pub spec fn State.has_room_to_buy(self, name: Name) -> Bool {
  @has_room_for_id() and @row(name).purchases.size < 200 and @item_count_with(name) <= 2_000
}

// Returns false if this check-off has been counted before. The item doesn't have to be on the list,
// or have the same name, since either may have changed while the shopper had no signal.
pub fn State.check_off(edit self, shopper: Name, id: RequestId, bought: Ingredient) -> Bool {
  spec key = (shopper, id)
  spec meant = (old self).item_meant(shopper, bought.item)

  // **Once.** A check-off that has a receipt changes nothing, and any other is given one.
  claim if succeeds {
    result == (old @receipts.row(key) is none) and @receipts.row(key) is not none
  }

  claim if old @receipts.row(key) is not none { identical(self, old self) }

  // **Accepted.** A resend always is, and so is a new one if there's room, whatever the list shows.
  claim if old @receipts.row(key) is some(receipt) {
    succeeds == (receipt.action == :check_off(bought))
  } else if (old self).has_room_to_buy(meant) {
    succeeds
  }

  // A new one adds just its own amount to its item's purchases. If it begins a trip, each item also
  // notes what it lacked and its conversion, and nothing else changes.
  spec purchase_made = Purchase { shopper, id, quantity: bought.quantity }
  claim if succeeds and result {
    every name: Name {
      @row(name).is_like((old self).row(name))
        and @row(name).purchases
          == (old self).row(name).purchases + if name == meant { [purchase_made] } else { [] }
        and @row(name).began_like(
          if old @is_shopping { (old self).row(name) } else { (old self).row(name).at_start() }
        )
    }
  }

  claim if succeeds and result {
    @receipts.row(key) == Receipt { action: :check_off(bought), trip: @trip }
      and @receipts.differs_only_at(old @receipts, key)
      and @is_shopping
      and @trip == old @trip
  }

  claim if (old self).items_own_their_names() { @keeps_old_names(old self) }
  claim if succeeds and (old self).counts_once() { @counts_once() }

  if @is_repeat(shopper, id, :check_off(bought)) { return false }
  @add_receipt(shopper, id, :check_off(bought))
  name = @item_meant(shopper, bought.item)
  if not @is_shopping { @begin_trip() }
  purchase = Purchase { shopper, id, quantity: bought.quantity }
  @edit_item(name, item => item.add_purchase(purchase))
  true
}

// Takes back one of this shopper's check-offs. Its receipt stays, so a resend can't bring it back.
pub fn State.undo(edit self, shopper: Name, id: RequestId) {
  claim succeeds == (old self).can_undo(shopper, id)

  // **Only their own.** The purchase with this shopper and id goes, and nothing else changes.
  claim every name: Name {
    @row(name) == (old self).row(name)
      or @row(name) == (old self).row(name).without_purchase(shopper, id)
  }

  claim if succeeds and (old self).counts_once() {
    every name: Name { not @row(name).has_purchase(shopper, id) }
  }

  claim @keeps_old_names(old self)
  claim if (old self).counts_once() { @counts_once() }

  receipt = @receipts.get((shopper, id)) else fail Rejection.missing
  :check_off(bought) = receipt.action else fail Rejection.missing
  if receipt.trip != @trip { fail Rejection.trip_over }
  name = @find_purchase(shopper, id, bought.item) else return
  @edit_item(name, item => item.remove_purchase(shopper, id))
}

// The item that has this purchase, or none if it's been undone. A receipt keeps the name that was
// sent, so that a resend still matches it, but the item may have been renamed.
fn State.find_purchase(self, shopper: Name, id: RequestId, sent_as: Name) -> Name? {
  claim if result is some(name) {
    @row(name).has_purchase(shopper, id)
  } else {
    every name: Name { not @row(name).has_purchase(shopper, id) }
  }

  if @item(sent_as).has_purchase(shopper, id) { return sent_as }
  @items.all()
    .keys()
    .first_where(name => @items.read(name, item => item.has_purchase(shopper, id)) == true)
}

// ## Trips

// Whether no trip has ended since `before`.
pub spec fn State.is_on_same_trip(self, before: State) -> Bool {
  @trip == before.trip and (@is_shopping or not before.is_shopping)
}

pub spec fn State.differs_only_in_ids(self, before: State) -> Bool {
  identical(self, State { ..before, receipts: @receipts })
}

// Returns false if this request has been carried out before.
pub fn State.set_out(edit self, person: Name, id: RequestId) -> Bool {
  if @is_repeat(person, id, :set_out) { return false }
  @add_receipt(person, id, :set_out)
  if not @is_shopping { @begin_trip() }
  @out.add(person)
  true
}

// Returns false if this request has been carried out before. The trip goes on even if nobody is
// left out, so that its notices can still be read.
pub fn State.come_back(edit self, person: Name, id: RequestId) -> Bool {
  if @is_repeat(person, id, :come_back) { return false }
  @add_receipt(person, id, :come_back)
  @out.swap_remove(person)
  true
}

// They're in the order of their names.
fn State.others_out(self, person: Name) -> List<Name> {
  claim result.is_empty() == every other: Name { other == person or not @out.has(other) }

  @out.keys().filter(other => other != person).sorted()
}

// A trip begins with its first START or check-off.
fn State.begin_trip(edit self) {
  claim succeeds and @is_shopping
  claim every name: Name { @row(name) == (old self).row(name).at_start() }
  claim every name: Name { @item_count_with(name) <= (old self).item_count_with(name) }
  claim @keeps_old_names(old self)

  @is_shopping = true
  names = @items.all().keys()
  for done, name in names {
    invariant every other: Name {
      if names[..done].has(other) {
        @row(other) == (old self).row(other).at_start()
      } else {
        @items.row(other) == (old self).items.row(other)
      }
    }

    invariant every other: Name { @item_count_with(other) <= (old self).item_count_with(other) }

    @edit_item(name, item => {
      item.lacking_at_start = item.lacking()
      item.conversion_at_start = item.conversion
    })
  }
}

// Whether DONE has nobody to wait for, and the pantry can hold whatever it would unpack.
pub spec fn State.can_finish_trip(self, person: Name, is_forced: Bool) -> Bool {
  opaque
  (is_forced or every other: Name { other == person or not @out.has(other) })
    and (not @is_shopping or every name: Name { unpacking.fits_in_pantry(@row(name)) })
}

// Returns false if this request has been carried out before. With no trip under way, as when
// another phone has ended it already, that only uses up its id.
pub fn State.finish_trip(edit self, person: Name, id: RequestId?, is_forced: Bool) -> Bool {
  claim if succeeds and result and old @is_shopping {
    if every other: Name { other == person or not (old self).out.has(other) } {
      every name: Name { @old_names.row(name) is none }
    } else {
      @keeps_old_names(old self)
    }
  }

  claim if succeeds and not (result and old @is_shopping) { @differs_only_in_ids(old self) }
  claim if id is none { succeeds == (old self).can_finish_trip(person, is_forced) }
  claim if id is some(given) and (old self).action_of(person, given) is none {
    succeeds == ((old self).has_room_for_id() and (old self).can_finish_trip(person, is_forced))
  }

  claim if succeeds and (old self).counts_once() { @counts_once() }

  action = Action.finish_trip(is_forced)
  if id is some(given) and @is_repeat(person, given, action) { return false }
  others = @others_out(person)
  if not is_forced and not others.is_empty() { fail Rejection.still_out(others) }
  if id is some(given) { @add_receipt(person, given, action) }
  if not @is_shopping { return true }
  @end_trip()

  // Anyone else who was out may yet report what they saw.
  if others.is_empty() { @old_names.clear() }
  true
}

fn State.end_trip(edit self) {
  proved require @is_shopping

  // **DONE.** Every item is unpacked once, and it's only refused if one wouldn't fit in the pantry.
  claim if succeeds {
    every name: Name { unpacking.is_unpacked((old self).row(name), @row(name)) }
  }

  claim succeeds == every name: Name { unpacking.fits_in_pantry((old self).row(name)) }
  claim not @is_shopping and @out.is_empty()
  claim @keeps_old_names(old self)

  @is_shopping = false
  @out = Set()
  @trip += 1
  names = @items.all().keys()
  for done, name in names {
    invariant every other: Name {
      if names[..done].has(other) {
        unpacking.is_unpacked((old self).row(other), @row(other))
          and unpacking.fits_in_pantry((old self).row(other))
      } else {
        @items.row(other) == (old self).items.row(other)
      }
    }

    invariant @keeps_old_names(old self)

    @edit_item(name, item => unpacking.unpack(edit item))
  }
}
