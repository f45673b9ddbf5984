// Adds a shopper's purchases to the carts, and takes them back.
part of state

pub spec fn State.can_undo(self, shopper: Name, id: RequestId) -> Bool {
  @receipts.row((shopper, id)) is some(receipt)
    and receipt.action is :check_off(_)
    and receipt.trip == @trip
}

pub spec fn State.has_room_to_buy(self, name: Name) -> Bool {
  @has_room_for_id() and @row(name).purchases.size < 200 and @item_count_with(name) <= 2_000
}

// Returns false if this check-off has been counted before. The item doesn't have to be on the list,
// or have the same name, since either may have changed while the shopper had no signal.
pub fn State.check_off(edit self, shopper: Name, id: RequestId, bought: Ingredient) -> Bool {
  spec key = (shopper, id)
  spec meant = (old self).item_meant(shopper, bought.item)

  // **Once.** A check-off that has a receipt changes nothing, and any other is given one.
  claim if succeeds {
    result == (old @receipts.row(key) is none) and @receipts.row(key) is not none
  }

  claim if old @receipts.row(key) is not none { identical(self, old self) }

  // **Accepted.** A resend always is, and so is a new one if there's room, whatever the list shows.
  claim if old @receipts.row(key) is some(receipt) {
    succeeds == (receipt.action == :check_off(bought))
  } else if (old self).has_room_to_buy(meant) {
    succeeds
  }

  // A new one adds just its own amount to its item's purchases. If it begins a trip, each item also
  // notes what it lacked and its conversion, and nothing else changes.
  spec purchase_made = Purchase { shopper, id, quantity: bought.quantity }
  claim if succeeds and result {
    every name: Name {
      @row(name).is_like((old self).row(name))
        and @row(name).purchases
          == (old self).row(name).purchases + if name == meant { [purchase_made] } else { [] }
        and @row(name).began_like(
          if old @is_shopping { (old self).row(name) } else { (old self).row(name).at_start() }
        )
    }
  }

  claim if succeeds and result {
    @receipts.row(key) == Receipt { action: :check_off(bought), trip: @trip }
      and @receipts.differs_only_at(old @receipts, key)
      and @is_shopping
      and @trip == old @trip
  }

  claim if (old self).items_own_their_names() { @keeps_old_names(old self) }
  claim if succeeds and (old self).counts_once() { @counts_once() }

  if @is_repeat(shopper, id, :check_off(bought)) { return false }
  @add_receipt(shopper, id, :check_off(bought))
  name = @item_meant(shopper, bought.item)
  if not @is_shopping { @begin_trip() }
  purchase = Purchase { shopper, id, quantity: bought.quantity }
  @edit_item(name, item => item.add_purchase(purchase))
  true
}

// Takes back one of this shopper's check-offs. Its receipt stays, so a resend can't bring it back.
pub fn State.undo(edit self, shopper: Name, id: RequestId) {
  claim succeeds == (old self).can_undo(shopper, id)

  // **Only their own.** The purchase with this shopper and id goes, and nothing else changes.
  claim every name: Name {
    @row(name) == (old self).row(name)
      or @row(name) == (old self).row(name).without_purchase(shopper, id)
  }

  claim if succeeds and (old self).counts_once() {
    every name: Name { not @row(name).has_purchase(shopper, id) }
  }

  claim @keeps_old_names(old self)
  claim if (old self).counts_once() { @counts_once() }

  receipt = @receipts.get((shopper, id)) else fail Rejection.missing
  :check_off(bought) = receipt.action else fail Rejection.missing
  if receipt.trip != @trip { fail Rejection.trip_over }
  name = @find_purchase(shopper, id, bought.item) else return
  @edit_item(name, item => item.remove_purchase(shopper, id))
}

// The item that has this purchase, or none if it's been undone. A receipt keeps the name that was
// sent, so that a resend still matches it, but the item may have been renamed.
fn State.find_purchase(self, shopper: Name, id: RequestId, sent_as: Name) -> Name? {
  claim if result is some(name) {
    @row(name).has_purchase(shopper, id)
  } else {
    every name: Name { not @row(name).has_purchase(shopper, id) }
  }

  if @item(sent_as).has_purchase(shopper, id) { return sent_as }
  @items.all()
    .keys()
    .first_where(name => @items.read(name, item => item.has_purchase(shopper, id)) == true)
}

// ## Counting once

// **Once.** Every purchase is of its receipt's amount, from this trip, and is there only once among
// all the items. It may be under another name than its receipt's, after a RENAME.
pub spec fn State.counts_once(self) -> Bool {
  opaque
  every name: Name {
    every got in @row(name).purchases {
      @has_receipt_for(got)
        and every other: Name { other == name or not @row(other).purchases.has(got) }
    } and has_no_repeats(@row(name).purchases)
  }
}

spec fn State.has_receipt_for(self, got: Purchase) -> Bool {
  @receipts.row((got.shopper, got.id)) is some(receipt)
    and receipt.trip == @trip
    and receipt.action is :check_off(bought)
    and bought.quantity == got.quantity
}

spec fn has_no_repeats(purchases: [Purchase]) -> Bool {
  every j in 0..purchases.size {
    every i in 0..j { purchases[i] != purchases[j] }
  }
}

pub proof fn a_new_household_counts_once() { claim State.new().counts_once() }

// Whether the trip, its purchases and every earlier receipt are as they were in `before`.
pub spec fn State.has_same_carts(self, before: State) -> Bool {
  @trip == before.trip
    and every name: Name { @row(name).purchases == before.row(name).purchases }
    and every key: (Name, RequestId) {
      before.receipts.row(key) is none or @receipts.row(key) == before.receipts.row(key)
    }
}

proof fn same_carts_count_once(before: State, after: State) {
  claim if before.counts_once() and after.has_same_carts(before) { after.counts_once() }
}
