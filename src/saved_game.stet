// A game, as the server saves it.

pub data Game { west_id: Text, east_id: Text, moved_at: Moment } where west_id != east_id

// The players' ids in a fixed order, whichever bank each is on.
pub fn Game.pair(self) -> (Text, Text) {
  if @west_id < @east_id { (@west_id, @east_id) } else { (@east_id, @west_id) }
}
