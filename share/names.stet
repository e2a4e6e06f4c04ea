// The characters that a name can't have, since they would disturb the sentence around it, and which
// names a reader would take for the same.
import unicode

pub fn is_plain(name: Str) -> Bool {
  for character in name.chars {
    if is_disruptive(character) { return false }
  }

  true
}

pub fn made_plain(name: Str) -> Text { without(name, is_disruptive) }

fn without(name: Str, is_left_out: fn(Char) -> Bool) -> Text {
  var kept = ""
  for character in name.chars {
    if not is_left_out(character) { kept.push_char(character) }
  }

  kept
}

// Other invisible characters are allowed, since some scripts need joiners.
fn is_disruptive(character: Char) -> Bool {
  is_control = character is '\u{0}'..='\u{1f}' | '\u{7f}'..='\u{9f}'
  is_line_break = character is '\u{2028}' | '\u{2029}'
  is_direction_mark = character is '\u{61c}' | '\u{200e}' | '\u{200f}' | '\u{202a}'..='\u{202e}'
    | '\u{2066}'..='\u{2069}'
  is_control or is_line_break or is_direction_mark
}

// Capitals, spaces and invisible characters don't tell two names apart, and nor does the way that
// an accent was typed. Accents themselves do.
pub fn are_distinct(names: [Text]) -> Bool {
  inked = names.map(name => inked_part(name))

  // In Turkish, the capital of ı is I, and that of i is İ.
  as_turkish = inked.map(name => name.replace("I", "ı").replace("İ", "i"))
  have_distinct_keys(inked) and have_distinct_keys(as_turkish)
}

fn have_distinct_keys(names: [Text]) -> Bool {
  Set.of(names.map(name => unicode.name_key(name))).size == names.size
}

fn inked_part(name: Str) -> Text { unicode.nfc(without(name, leaves_no_ink)) }

// This is only for comparing names. One that's made of such characters may still be accepted.
fn leaves_no_ink(character: Char) -> Bool {
  // Unicode doesn't list these as spaces or as invisible: the blanks of braille and of music, and
  // the marks for notes and objects in a text.
  draws_nothing = character is '\u{2800}' | '\u{1d159}' | '\u{fff9}'..='\u{fffc}'
  character.is_space() or unicode.is_default_ignorable(character) or draws_nothing
}
