// All that's private to one member. It's a single row, since a row's key isn't hidden, and a row
// for each tick would give away which moves she has ticked.
//
// A coach who removes a move or a park can't touch this, so any id here may be out of date.
pub data Progress { ticks: Set<Text> = Set(), favorites: Set<Text> = Set(), park_id: Text? = none }
