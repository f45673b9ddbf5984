// Begins and ends a trip, and keeps track of who is out.
part of state

// Whether no trip has ended since `before`.
pub spec fn State.is_on_same_trip(self, before: State) -> Bool {
  @trip == before.trip and (@is_shopping or not before.is_shopping)
}

// Returns false if this request has been carried out before.
pub fn State.set_out(edit self, person: Name, id: RequestId) -> Bool {
  claim if succeeds {
    every other: Name {
      @out.has(other) == ((old self).out.has(other) or (result and other == person))
    }
  }

  if @is_repeat(person, id, :set_out) { return false }
  @add_receipt(person, id, :set_out)
  if not @is_shopping { @begin_trip() }
  @out.add(person)
  true
}

// Returns false if this request has been carried out before. The trip goes on even if nobody is
// left out, so that its notices can still be read.
pub fn State.come_back(edit self, person: Name, id: RequestId) -> Bool {
  claim if succeeds {
    every other: Name {
      @out.has(other) == ((old self).out.has(other) and not (result and other == person))
    }
  }

  if @is_repeat(person, id, :come_back) { return false }
  @add_receipt(person, id, :come_back)
  @out.swap_remove(person)
  true
}

pub spec fn State.nobody_else_is_out(self, person: Name) -> Bool {
  every other: Name { other == person or not @out.has(other) }
}

// They're in the order of their names.
fn State.others_out(self, person: Name) -> List<Name> {
  claim result.is_empty() == @nobody_else_is_out(person)

  @out.keys().filter(other => other != person).sorted()
}

// A trip begins with its first START or check-off.
fn State.begin_trip(edit self) {
  claim succeeds and @is_shopping
  claim every name: Name { @row(name) == (old self).row(name).at_start() }
  claim every name: Name { @item_count_with(name) <= (old self).item_count_with(name) }
  claim @keeps_old_names(old self)

  @is_shopping = true
  names = @items.all().keys()
  for done, name in names {
    invariant every other: Name {
      if names[..done].has(other) {
        @row(other) == (old self).row(other).at_start()
      } else {
        @items.row(other) == (old self).items.row(other)
      }
    }

    invariant every other: Name { @item_count_with(other) <= (old self).item_count_with(other) }

    @edit_item(name, item => {
      item.lacking_at_start = item.lacking()
      item.conversion_at_start = item.conversion
    })
  }
}

// Whether DONE has nobody to wait for, and the pantry can hold whatever it would unpack.
pub spec fn State.can_finish_trip(self, person: Name, is_forced: Bool) -> Bool {
  opaque
  (is_forced or @nobody_else_is_out(person))
    and (not @is_shopping or every name: Name { unpacking.fits_in_pantry(@row(name)) })
}

// Returns false if this request has been carried out before. With no trip under way, as when
// another phone has ended it already, that only uses up its id.
pub fn State.finish_trip(edit self, person: Name, id: RequestId?, is_forced: Bool) -> Bool {
  claim if succeeds and result and old @is_shopping {
    if (old self).nobody_else_is_out(person) {
      every name: Name { @old_names.row(name) is none }
    } else {
      @keeps_old_names(old self)
    }
  }

  claim if succeeds and result and old @is_shopping { @out.is_empty() }
  claim if succeeds and not (result and old @is_shopping) { @differs_only_in_ids(old self) }
  claim if id is none { succeeds == (old self).can_finish_trip(person, is_forced) }
  claim if id is some(given) and (old self).action_of(person, given) is none {
    succeeds == ((old self).has_room_for_id() and (old self).can_finish_trip(person, is_forced))
  }

  claim if succeeds and (old self).counts_once() { @counts_once() }

  action = Action.finish_trip(is_forced)
  if id is some(given) and @is_repeat(person, given, action) { return false }
  others = @others_out(person)
  if not is_forced and not others.is_empty() { fail Rejection.still_out(others) }
  if id is some(given) { @add_receipt(person, given, action) }
  if not @is_shopping { return true }
  @end_trip()
  @update_old_names_for_trip_end(others)
  true
}

fn State.end_trip(edit self) {
  proved require @is_shopping

  // **DONE.** Every item is unpacked once, and it's only refused if one wouldn't fit in the pantry.
  claim if succeeds {
    every name: Name { unpacking.is_unpacked((old self).row(name), @row(name)) }
  }

  claim succeeds == every name: Name { unpacking.fits_in_pantry((old self).row(name)) }
  claim not @is_shopping and @out.is_empty()
  claim @keeps_old_names(old self)

  @is_shopping = false
  @out = Set()
  @trip += 1
  names = @items.all().keys()
  for done, name in names {
    invariant every other: Name {
      if names[..done].has(other) {
        unpacking.is_unpacked((old self).row(other), @row(other))
          and unpacking.fits_in_pantry((old self).row(other))
      } else {
        @items.row(other) == (old self).items.row(other)
      }
    }

    invariant @keeps_old_names(old self)

    @edit_item(name, item => unpacking.unpack(edit item))
  }
}
