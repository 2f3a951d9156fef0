// How much room words take in a heading's lettering. The browser picks the font, so these are
// bounds for the widest that's likely: Georgia, Times or DejaVu Serif, in bold. A width is in
// hundredths of the font's size.
import unicode

// A browser shows a run of spaces as one.
pub fn width(text: Str) -> Int {
  text.words().list().join(" ").char_list().sum(character => character_width(character))
}

// The most accents that are piled on one letter.
pub fn tallest_pile(text: Str) -> Int {
  piles = unicode.split_where(text, character => not is_accent(character))
  piles.map(pile => pile.char_count()).max() else 0
}

// These are the blocks that Unicode keeps for Hebrew, Arabic and the like.
pub fn has_right_to_left(text: Str) -> Bool {
  text.char_list().any(character => {
    character is '\u{590}'..='\u{8ff}' | '\u{fb1d}'..='\u{fdff}' | '\u{fe70}'..='\u{fefc}'
      or character is '\u{10800}'..='\u{10fff}' | '\u{1e800}'..='\u{1efff}'
  })
}

fn is_accent(character: Char) -> Bool { unicode.category(character) is :nonspacing_mark }

// An accent, as in ď, may stick out beside its letter.
const overhang = 15

fn character_width(character: Char) -> Int {
  // The mark that asks for an emoji widens the sign before it.
  if character == '\u{fe0f}' { return emoji_width }
  if is_accent(character) { return 0 }

  base = unicode.nfd("{character}").char_list()[0]
  if base != character and base is 'A'..='z' { return listed_width(base) + overhang }
  listed_width(character)
}

const emoji_width = 140

table listed_width(character: Char) -> Int {
  ' ' or '\u{a0}' or ',' or '.' or '\''  => 35
  '/' or ':' or ';' or '\\' or '|' or 'i' or 'j' or 'l' => 38
  '!' or '(' or ')' or '-' or '[' or ']' or 'I' or 'f' or 't' or '‘' or '’' => 48
  '*' or 'r'                             => 53
  '"' or '?' or '_' or '`' or 'J' or 's' or 'v' or 'x'..='z' or '“' or '”' => 60
  '{' or '}' or 'a' or 'c' or 'e' or 'o' => 67
  '%' or '&' or '@' or 'H' or 'N'        => 100
  'M' or 'W' or 'm'                      => 113
  '$' or '0'..='9' or 'F' or 'L' or 'S' or 'Y' or 'Z' or 'a'..='u' => 73
  'A' or 'C' or 'E' or 'P' or 'T' or 'V' or 'X' => 80
  '!'..='~'                              => 88

  // Small Latin, Greek and Cyrillic letters, with the wide ones first.
  'æ' or 'φ'..='ω' or 'ж' or 'м' or 'ф' or 'ш'..='ы' or 'ю' => 110
  'ß'..='ö' or 'ά'..='υ' or 'а'..='я'    => 80

  // The wide Arabic letters, and then the others and Hebrew's.
  '\u{628}' or '\u{62a}' or '\u{62b}' or '\u{633}'..='\u{638}' or '\u{641}' or '\u{643}' => 130
  '\u{621}'..='\u{64a}' or '\u{5d0}'..='\u{5ea}' => 80

  // The scripts of northern India, Thai and Lao, and Japanese, Chinese and Korean.
  '\u{900}'..='\u{aff}' or '\u{e00}'..='\u{eff}' => 100
  '\u{3040}'..='\u{9fff}' or '\u{ac00}'..='\u{d7a3}' => 100

  // The rest of Europe's alphabets but for a few double letters, and punctuation and emoji.
  'Ǆ'..='ǌ' or 'Ǳ'..='ǳ' or 'Ѭ'          => 200
  '\u{a0}'..='\u{58f}' or '\u{2000}'..='\u{2030}' or '\u{2600}'..='\u{27bf}' => emoji_width
  '\u{1f000}'..='\u{1faff}'              => emoji_width

  // Signs that are as long as words: a phrase and ligatures in Arabic, long dashes, Javanese
  // flourishes and cuneiform.
  '\u{fdfd}'                             => 1200
  '\u{fdf0}'..='\u{fdff}' or '⸺' or '⸻'  => 500
  '\u{a9c1}'..='\u{a9c5}' or '\u{12000}'..='\u{1254f}' => 500
  else                                   => 200
}
