// Why a request was rejected. The phone gets "ERR" and the reason, and nothing changes.
import ./names { Name }

pub type Rejection =
  | unknown_command
  | bad_syntax
  | bad_name
  | bad_id
  | bad_number
  | bad_unit
  | too_large                      // An amount, an aisle or the servings are over the limit.
  | same_measure                   // Both sides of a conversion are weights, or volumes, or counts.
  | missing                        // There's no such thing.
  | id_in_use                      // This person has given that id to a different request.
  | name_in_use                    // An item already has that name.
  | trip_over                      // The check-off has been unpacked, so it can't be undone.
  | full                           // There would be too many of something.
  | still_out(people: List<Name>)  // They may have check-offs that haven't arrived.
  | in_cart(items: List<Name>)     // A meal needs these, and DONE hasn't put them in the pantry.

pub fn Rejection.reply(self) -> Text {
  match self {
    :still_out(named) | :in_cart(named) => "ERR {@name} {named.join(", ")}\n"
    else => "ERR {@name}\n"
  }
}
