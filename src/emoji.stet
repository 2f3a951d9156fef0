// What Unicode counts as an emoji.
import unicode

// The first and last code point of each range that has a property.
fn ranges_of(property: Str) -> List<Int> {
  unicode.property_ranges(property) else panic("Unicode has no such property")
}

const emoji_ranges: List<Int> = ranges_of("Emoji")
const skin_ranges: List<Int> = ranges_of("Emoji_Modifier_Base")

fn is_in(ranges: [Int], character: Char) -> Bool {
  ranges.chunks(2).any(range => range[0] <= Int(character) <= range[1])
}

// Unicode also lists the digits, # and *, but alone they're never drawn as pictures.
pub fn is_picture(character: Char) -> Bool {
  Int(character) > 127 and is_in(emoji_ranges, character)
}

// How many of the first characters make one emoji, if they start one of several code points.
pub fn sequence_size(characters: [Char]) -> Int? {
  size = leading_size(characters)
  if size > 1 { size } else { none }
}

// How many of the first characters make one emoji, which is 0 if they don't start one.
fn leading_size(characters: [Char]) -> Int {
  size = part_size(characters)
  if size > 0 and characters[size..] is ['\u{200d}', next, ..] and is_picture(next) {
    return size + 1 + leading_size(characters[size + 1..])
  }

  size
}

// The same, up to any joiner. U+FE0F asks for a picture, and U+20E3 is a keycap.
fn part_size(characters: [Char]) -> Int {
  match characters {
    ['0'..='9' | '#' | '*', '\u{fe0f}', '\u{20e3}', ..] => 3
    ['0'..='9' | '#' | '*', '\u{fe0f}' | '\u{20e3}', ..] => 2

    // A country's flag is two letters, and a region's is a black flag with invisible tags.
    ['🇦'..='🇿', '🇦'..='🇿', ..] => 2
    ['🏴', '\u{e0020}'..='\u{e007f}', ..] => {
      tags = characters[1..]
      1 + (tags.find_where(tag => tag is not '\u{e0020}'..='\u{e007f}') else tags.size)
    }

    [person, '🏻'..='🏿', ..] if is_in(skin_ranges, person) => 2
    [picture, '\u{fe0f}', ..] if is_picture(picture) => 2
    [picture, ..] if is_picture(picture) => 1
    else => 0
  }
}
