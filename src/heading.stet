// The line that heads a page, which shows the party's title.
import markup
import unicode
import ./direction
import ./drawing { Point }
import ./lettering

pub const usual_title: Str = drawing.program_name

const longest_title = 60

// Returns none unless a page can show just what was typed.
pub fn read_title(typed: [u8]) -> Text? {
  // A heading always has something to see, and nothing that overrides the order of its words.
  claim if result is some(title) {
    title.char_list()
      .any(character => not character.is_space() and not unicode.is_default_ignorable(character))
  }

  claim if result is some(title) {
    title.char_list()
      .all(character => character is not '\u{202a}'..='\u{202e}' | '\u{2066}'..='\u{2069}')
  }

  text = try typed.utf8()
  characters = text.char_list()
  if characters.size > longest_title { return none }
  if not characters.any(character => is_visible(character)) { return none }
  if not characters.all(character => can_be_shown(character)) { return none }
  text
}

fn is_visible(character: Char) -> Bool {
  not character.is_space() and not unicode.is_default_ignorable(character)
}

fn can_be_shown(character: Char) -> Bool {
  if character is '\u{fffe}' | '\u{ffff}' { return false }  // XML has no way to write these.

  // These embed, override or isolate a direction, and would reach the words after the title.
  if character is '\u{202a}'..='\u{202e}' | '\u{2066}'..='\u{2069}' { return false }
  unicode.category(character) is not :control | :line_separator | :paragraph_separator
}

// A line this wide keeps a quarter of an inch inside either paper.
pub const full_room = 1950

// Full-size lettering has room above and below it for this many accents on one letter.
const usual_pile = 3

// One centered line, in lettering of this size, or smaller if it wouldn't fit in `room`. The
// page's own words come in `ending`, so that they have no say in which way the line runs.
pub fn draw(baseline: Int, size: Int, title: Str, ending: Str = "", room: Int = full_room) -> Html {
  text = title + ending
  for_accents = size * usual_pile / max(lettering.tallest_pile(text), usual_pile)
  fitted = fitted_size(for_accents, lettering.width(text), room)
  drawing.bold_label(Point { x: 0, y: baseline }, fitted, text, direction.runs_from_right(title))
}

// `width` is in hundredths of the size.
fn fitted_size(size: Int, width: Int, room: Int) -> Int {
  require size >= 0 and room >= 0

  // The line fits, and is made no smaller than it has to be.
  claim result * width <= 100 * room
  claim result <= size
  claim result == size or (result + 1) * width > 100 * room

  if size * width <= 100 * room { size } else { 100 * room / width }
}
