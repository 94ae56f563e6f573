// An occurrence that's to be reported, with all that the advice about it depends on.
import ./hints { Hint }
import ./problems { Problem }
import ./series { Occurrence }

// The rooms to take, by their positions in the list and by name. There are none if none is free.
pub data Offer { rooms: List<Size>, names: List<Text>, is_own: Bool, awaits_release: Bool }

// Only a meeting has an `offer`, and only if there's a list of rooms.
pub data Mismatch { occurrence: Occurrence, problem: Problem, hint: Hint?, offer: Offer? = none }

// The booking that the meeting is told to extend. If it has none, it's told to book a room.
pub fn Mismatch.booking_to_extend(self) -> Occurrence? {
  // That booking's rooms are the meeting's own, so any other offer means that they aren't free.
  if @offer is some(offer) and not offer.is_own { return none }

  match @problem {
    :short(_, adjoining) => adjoining
    :no_room => if @hint is some(:lapsed(booking)) { booking } else { none }
    :crowded(_, _) | :unused | :spare(_) | :elsewhere(_) => none
  }
}
