// The characters that a name can't have, since they would disturb the sentence around it.

pub fn is_plain(name: Str) -> Bool {
  for character in name.chars {
    if is_disruptive(character) { return false }
  }

  true
}

pub fn made_plain(name: Str) -> Text {
  var kept = ""
  for character in name.chars {
    if not is_disruptive(character) { kept.push_char(character) }
  }

  kept
}

// Other invisible characters are allowed, since some scripts need joiners.
fn is_disruptive(character: Char) -> Bool {
  is_control = character is '\u{0}'..='\u{1f}' | '\u{7f}'..='\u{9f}'
  is_line_break = character is '\u{2028}' | '\u{2029}'
  is_direction_mark = character is '\u{61c}' | '\u{200e}' | '\u{200f}' | '\u{202a}'..='\u{202e}'
    | '\u{2066}'..='\u{2069}'
  is_control or is_line_break or is_direction_mark
}
