// Leads a late check-off from an item's old name to its present one.
//
// A RENAME makes an old name. That lasts until another item takes the name, a RENAME gives another
// item the name that it led to, or a trip ends with nobody else out. Only this file changes
// `old_names`.
part of state

// ## Where a name leads

// The item that this name leads to.
pub fn State.now_called(self, name: Name) -> Name { @old_names.get(name) else name }

// The item that this shopper's check-off is for. Nothing is renamed while they're out, so then the
// name means what it says. Anyone else may have last seen the list before a RENAME.
pub fn State.item_meant(self, shopper: Name, name: Name) -> Name {
  // The claims about check-offs use this function, so these say what it has to be.
  claim if @out.has(shopper) { result == name }
  claim if not @out.has(shopper) { result == @now_called(name) }

  if @out.has(shopper) { name } else { @now_called(name) }
}

// ## How that changes

fn State.update_old_names_for_rename(edit self, from: Name, to: Name) {
  claim if from != to { @has_moved_old_names(old self, from, to) }
  claim every name: Name {
    @old_names.row(name) is none
      or (name != to and (name == from or (old self).old_names.row(name) is not none))
  }

  // Any that lead to the new name are those of an item that's gone.
  stale = @old_names_of(to)

  // If it's still another item's old name, no phone has shown this item under it.
  if not @old_names.has(from) { @old_names.put(from, to) }
  spec with_newest = @old_names
  earlier = @old_names_of(from)
  for done, name in earlier {
    invariant every other: Name {
      @old_names.row(other) == if earlier[..done].has(other) { to } else { with_newest.row(other) }
    }

    @old_names.put(name, to)
  }

  spec with_all = @old_names
  for done, name in stale {
    invariant every other: Name {
      @old_names.row(other) == if stale[..done].has(other) { none } else { with_all.row(other) }
    }

    @old_names.remove(name)
  }

  @old_names.remove(to)
}

fn State.old_names_of(self, item: Name) -> List<Name> {
  claim every name: Name { result.has(name) == (@old_names.row(name) == item) }

  @old_names.all().keys().filter(name => @now_called(name) == item)
}

// From now on, a check-off of this name is for the item that has taken it.
fn State.update_old_names_for_new_item(edit self, name: Name) { @old_names.remove(name) }

// Anyone else who was still out may yet report what they saw, so then the old names are kept.
fn State.update_old_names_for_trip_end(edit self, others_out: [Name]) {
  if others_out.is_empty() { @old_names.clear() }
}

// ## What claims say of it

// Whether the names that led to `from` now lead to `to`, and no others do but `to` itself.
pub spec fn State.has_moved_old_names(self, before: State, from: Name, to: Name) -> Bool {
  every name: Name {
    @now_called(name)
      == if before.now_called(name) == from {
        to
      } else if before.now_called(name) == to or name == to {
        name
      } else {
        before.now_called(name)
      }
  }
}

// Whether each name leads where it did in `before`, unless a new item has taken it.
pub spec fn State.keeps_old_names(self, before: State) -> Bool {
  every name: Name {
    @old_names.row(name)
      == if before.items.row(name) is none and @items.row(name) is not none {
        none
      } else {
        before.old_names.row(name)
      }
  }
}

// **Never joined.** A check-off of a name that an item has is for that item.
pub spec fn State.items_own_their_names(self) -> Bool {
  every name: Name { @items.row(name) is none or @old_names.row(name) is none }
}

pub proof fn a_new_household_has_no_old_names() {
  claim every name: Name { State.new().old_names.row(name) is none }
}
