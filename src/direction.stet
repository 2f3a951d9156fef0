// Which way a title reads. No rule can always tell, and README.md gives this one.
import unicode

pub fn runs_from_right(title: Str) -> Bool {
  letters = letters_of(title)
  is_mixed = letters.any(letter => is_right_to_left(letter))
    and letters.any(letter => not is_right_to_left(letter))
  if is_mixed and title.starts_with("\u{200e}") { return false }
  if is_mixed and title.starts_with("\u{200f}") { return true }

  initials = unicode.words(title).filter_map(word => letters_of(word).first())
  from_right = initials.count(letter => is_right_to_left(letter))
  from_left = initials.size - from_right
  if from_right != from_left { return from_right > from_left }
  letters.first() is some(first) and is_right_to_left(first)
}

fn letters_of(text: Str) -> List<Char> {
  text.char_list().filter(character => unicode.is_letter(character))
}

// These are the blocks that Unicode keeps for Hebrew, Arabic and the like.
fn is_right_to_left(letter: Char) -> Bool {
  letter is '\u{590}'..='\u{8ff}' | '\u{fb1d}'..='\u{fdff}' | '\u{fe70}'..='\u{fefc}'
    or letter is '\u{10800}'..='\u{10fff}' | '\u{1e800}'..='\u{1efff}'
}
