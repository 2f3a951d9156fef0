// What Unicode counts as an emoji.
import unicode

// The first and last code point of each range that has a property.
fn ranges_of(property: Str) -> List<Int> {
  unicode.property_ranges(property) else panic("Unicode has no such property")
}

const emoji_ranges: List<Int> = ranges_of("Emoji")

fn is_in(ranges: [Int], character: Char) -> Bool {
  ranges.chunks(2).any(range => range[0] <= Int(character) <= range[1])
}

// Unicode also lists the digits, # and *, but alone they're never drawn as pictures.
pub fn is_picture(character: Char) -> Bool {
  Int(character) > 127 and is_in(emoji_ranges, character)
}
