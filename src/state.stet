// The stored data, and the changes that can be made to it. A change edits a draft, which is
// discarded if it's rejected, so it doesn't have to undo its earlier edits.
//
// This file has what's stored, and the way to edit one item. Each subject's changes are in state/.
import server/saved_state
import server/store
import ./book { Meal, SavedRecipe }
import ./cooking
import ./ingredient { amounts_of, Ingredient }
import ./item { Item, Purchase, Source }
import ./names { Name, RequestId }
import ./quantity { Measure, Positive }
import ./rejection { Rejection }
import ./unpacking

part state/ids, state/shares, state/meals, state/check_offs, state/trips
part state/renaming, state/old_names

// The spec functions write these limits out as numbers, from NOTES.md. If they used the constants,
// a slip here would change the claims along with the code, and the proofs wouldn't notice.
const max_items = 2_000
const max_receipts = 1_000_000
const max_saved_recipes = 1_000
const max_meals = 200

pub type State {
  pub readonly items: store.Table<Name, Item> = store.Table(max_rows: max_items),
  receipts: store.Table<(Name, RequestId), Receipt> = store.Table(max_rows: max_receipts),
  trip: Int = 0,  // How many trips have been finished.
  pub readonly is_shopping: Bool = false,
  pub readonly revision: Int = 0,  // Counts changes, so that connections know when to look again.
  pub readonly out: Set<Name> = Set(),  // Who has set out on this trip, and isn't back.
  pub readonly book: store.Table<Name, SavedRecipe> = store.Table(max_rows: max_saved_recipes),
  pub readonly meals: store.Table<Name, Meal> = store.Table(max_rows: max_meals),

  // Names that a phone may still be showing, each with what its item is called now.
  old_names: store.Table<Name, Name> = store.Table(),
}

pub State is store.Tables

pub State is saved_state.Stored {
  fn add_to_change(before: State, edit after: State, edit _tx: saved_state.Tx) {
    spec changed = after
    after.revision = before.revision + 1
    proof same_carts_count_once(before, changed)
    proof same_carts_count_once(changed, after)
  }

  fn rules(before: State, after: State, edit tx: saved_state.Tx) {
    receipts_are_kept = after.receipts.all_old_rows(before.receipts, _ => false)
    kept = tx.keeps_rule("a receipt is never changed or removed", receipts_are_kept)
    proved require kept

    // These never run, since they'd have to read every purchase.
    if not tx.skips_proof {
      proved require if before.counts_once() { after.counts_once() }
      proved require if before.items_own_their_names() { after.items_own_their_names() }

      // Phones look at the list again when the revision moves.
      proved require after.revision > before.revision
    }
  }
}

pub const database = saved_state.Database<State>.new()

pub fn State.new() -> State { State {} }

// ## Items

// An item that nobody has mentioned is blank.
pub fn State.item(self, name: Name) -> Item {
  claim result == @row(name)

  @items.get(name) else Item {}
}

// What claims use in place of `item`.
pub spec fn State.row(self, name: Name) -> Item { @items.row(name) else Item {} }

// Whether no item but this one differs from `before`.
spec fn State.differs_only_in(self, before: State, name: Name) -> Bool {
  every other: Name {
    other == name or @items.row(other) == before.items.row(other)
  }
}

spec fn State.item_count(self) -> Int { @items.count_in(:all) }

// How many items there would be, if this were one of them.
spec fn State.item_count_with(self, name: Name) -> Int {
  @item_count() + if @items.row(name) is none { 1 } else { 0 }
}

pub spec fn State.has_room_for(self, name: Name) -> Bool {
  @items.row(name) is not none or @item_count() < 2_000
}

pub fn State.edit_item(edit self, name: Name, make_edit: fn(edit Item) fails Rejection) {
  var item = @item(name)
  make_edit(edit item)
  if item == Item {} { return @items.remove(name) }
  if not @items.has(name) {
    if @items.size() >= max_items { fail Rejection.full }
    @update_old_names_for_new_item(name)
  }

  @items.put(name, item)
}
