// Remembers each request that has an id, so that it counts once however often it's sent.
part of state

// What a request with an id asks for.
pub type Action =
  | check_off(Ingredient)
  | set_out
  | come_back
  | finish_trip(is_forced: Bool)
  | cook(meal: Name)

// Remembers a request for good, so that it isn't carried out again if its phone resends it.
data Receipt { action: Action, trip: Int }

Receipt is store.Row {
  version = 2

  fn upgrade(take old: ReceiptV1) -> Receipt {
    Receipt { action: :check_off(old.bought), trip: old.trip }
  }
}

// A receipt as it was saved when only check-offs had ids.
data ReceiptV1 { bought: Ingredient, trip: Int }

ReceiptV1 is store.Row

// What this person had carried out under this id, in any trip.
pub spec fn State.action_of(self, person: Name, id: RequestId) -> Action? {
  @receipts.row((person, id))?.action
}

pub spec fn State.has_room_for_id(self) -> Bool { @receipts.count_in(:all) < 1_000_000 }

pub spec fn State.differs_only_in_ids(self, before: State) -> Bool {
  identical(self, State { ..before, receipts: @receipts })
}

// Fails if the id was used for something else.
fn State.is_repeat(self, person: Name, id: RequestId, action: Action) -> Bool {
  receipt = @receipts.get((person, id)) else return false
  if receipt.action != action { fail Rejection.id_in_use }
  true
}

fn State.add_receipt(edit self, person: Name, id: RequestId, action: Action) {
  if @receipts.size() >= max_receipts { fail Rejection.full }
  @receipts.insert((person, id), Receipt { action, trip: @trip })
}
