// Names and titles go into sentences on a record that's never changed, so each has to show, and to
// leave the words around it alone.
import unicode

// What's asked of a new name or title. Joiners are allowed, since some scripts need them.
pub fn is_legible(text: Str) -> Bool {
  text.chars.any(leaves_a_mark) and not text.chars.any(c => is_control(c) or is_direction_mark(c))
}

// A name or a title as it's drawn, so that it can't reorder the words around it. Right-to-left
// letters would carry off a number or a name that's next to them, so those go between two
// left-to-right marks.
pub fn set_apart(text: Str) -> Text {
  shown = without_hidden(text)
  if shown.chars.any(is_right_to_left) { "\u{200e}{shown}\u{200e}" } else { shown }
}

// This only changes an older name or title, which may not be legible.
pub fn without_hidden(text: Str) -> Text {
  var shown = ""
  for c in text.chars {
    if is_direction_mark(c) { continue }
    shown.push_char(if is_control(c) { ' ' } else { c })
  }

  shown
}

fn leaves_a_mark(c: Char) -> Bool {
  if c is '!'..='~' { return true }
  not c.is_space()
    and not unicode.is_default_ignorable(c)
    and unicode.category(c) is not :format
    and not is_drawn_blank(c)
}

// Unicode counts these as symbols, letters or accents, but they have no shape: the empty Braille
// cell, an object's placeholder, two Egyptian blanks, the Khitan filler and the null notehead.
fn is_drawn_blank(c: Char) -> Bool {
  c is '\u{2800}' | '\u{fffc}' | '\u{13441}' | '\u{13442}' | '\u{16fe4}' | '\u{1d159}'
}

// This counts Unicode's own two line breaks.
fn is_control(c: Char) -> Bool {
  c is '\u{0}'..='\u{1f}' | '\u{7f}'..='\u{9f}' | '\u{2028}' | '\u{2029}'
}

fn is_direction_mark(c: Char) -> Bool {
  c is '\u{61c}' | '\u{200e}' | '\u{200f}' | '\u{202a}'..='\u{202e}' | '\u{2066}'..='\u{2069}'
}

// The blocks that Unicode keeps for scripts that are written from right to left.
fn is_right_to_left(c: Char) -> Bool {
  c is '\u{590}'..='\u{8ff}' | '\u{fb1d}'..='\u{fdff}' | '\u{fe70}'..='\u{fefe}'
    | '\u{10800}'..='\u{10fff}' | '\u{1e800}'..='\u{1efff}'
}
