// Each player's room for notes in a game. Every note is sent to the page each time, so a game can't
// have any number of them.
pub const most_notes_each = 250

pub const no_room_left = "You've used all {most_notes_each} of your notes in this game."
