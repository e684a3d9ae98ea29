// How many setups a move may have besides its main one.
pub const max_other_setups = 3

// This is in characters.
pub const max_note_length = 200
