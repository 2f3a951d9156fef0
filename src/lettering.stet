// How much room words take in a heading's lettering. The browser picks the font, so these are
// bounds for the widest that's likely: Georgia, Times or DejaVu Serif, in bold. A width is in
// hundredths of the font's size. README.md lists the characters whose widths are known here.
import unicode
import ./emoji

// A browser shows a run of spaces as one.
pub fn width(text: Str) -> Int {
  shown = text.words().list().join(" ")
  unicode.graphemes(shown).map(sign => sign_width(sign.char_list())).sum()
}

// The most accents that are piled on one letter. An invisible character doesn't end a pile.
pub fn tallest_pile(text: Str) -> Int {
  visible = text.char_list().filter(character => not unicode.is_default_ignorable(character))
  piles = visible.split_where(character => not is_accent(character))
  piles.map(pile => pile.size).max() else 0
}

fn is_accent(character: Char) -> Bool { unicode.category(character) is :nonspacing_mark }

// An accent, as in ď, may stick out beside its letter.
const overhang = 15

const emoji_width = 140

// The room for any character whose width isn't known.
const wide_sign = 200

// A sign is what a reader takes for one character, such as a letter with its accents.
fn sign_width(sign: [Char]) -> Int {
  joined = emoji.leading_size(sign)
  if joined > 1 { return emoji_width + side_by_side(sign[joined..]) }

  // A stray skin tone may take its base into the emoji's font, where even a space is wide.
  base = sign[0]
  if joined == 0 and sign.any(character => emoji.is_picture(character)) {
    return emoji_width + side_by_side(sign)
  }

  spaced = sign.filter(character => not sits_on(base, character))
  extra = if spaced.size < sign.size and is_plain_letter(base) { overhang } else { 0 }
  side_by_side(spaced) + extra
}

fn side_by_side(characters: [Char]) -> Int {
  characters.sum(character => known_width(character) else wide_sign)
}

fn is_plain_letter(character: Char) -> Bool { character is 'A'..='Z' | 'a'..='z' }

// An accent takes no room if the font of its letter has it. Otherwise it may be drawn as a box.
fn sits_on(base: Char, accent: Char) -> Bool {
  is_accent(accent)
    and unicode.is_letter(base)
    and known_width(base) is not none
    and is_usual_accent(unicode.script(base), accent)
}

table is_usual_accent(script: unicode.Script, accent: Char) -> Bool {
  :latin or :greek or :cyrillic | '\u{300}'..='\u{33f}'              => true
  :hebrew                       | '\u{591}'..='\u{5c7}'              => true
  :arabic                       | '\u{64b}'..='\u{655}' or '\u{670}' => true
  :devanagari                   | '\u{900}'..='\u{97f}'              => true
  :bengali                      | '\u{980}'..='\u{9ff}'              => true
  :gurmukhi                     | '\u{a00}'..='\u{a7f}'              => true
  :gujarati                     | '\u{a80}'..='\u{aff}'              => true
  :thai                         | '\u{e00}'..='\u{e7f}'              => true
  :lao                          | '\u{e80}'..='\u{eff}'              => true
  :hiragana or :katakana        | '\u{3099}' or '\u{309a}'           => true
  _                             | _                                  => false
}

fn known_width(character: Char) -> Int? {
  // A variation selector only chooses the shape of the character before it.
  if character is '\u{fe00}'..='\u{fe0f}' | '\u{e0100}'..='\u{e01ef}' { return 0 }
  if is_accent(character) { return none }

  // As text, the keyboard is wider than a picture.
  if emoji.is_picture(character) and character != '⌨' { return emoji_width }

  base = unicode.nfd("{character}").char_list()[0]
  if base != character and is_plain_letter(base) { return (try listed_width(base)) + overhang }
  listed_width(character)
}

table listed_width(character: Char) -> Int? {
  ' ' or '\u{a0}' or ',' or '.' or '\''  => 35
  '/' or ':' or ';' or '\\' or '|' or 'i' or 'j' or 'l' => 38
  '!' or '(' or ')' or '-' or '[' or ']' or 'I' or 'f' or 't' or '‘' or '’' => 48
  '*' or 'r'                             => 53
  '"' or '?' or '_' or '`' or 'J' or 's' or 'v' or 'x'..='z' or '“' or '”' => 60
  '{' or '}' or 'a' or 'c' or 'e' or 'o' => 67
  '%' or '&' or '@' or 'H' or 'N'        => 100
  'M' or 'W' or 'm'                      => 113
  '$' or '0'..='9' or 'F' or 'L' or 'S' or 'Y' or 'Z' or 'a'..='u' => 73
  'A' or 'C' or 'E' or 'P' or 'T' or 'V' or 'X' => 80
  '!'..='~'                              => 88

  // Small Latin, Greek and Cyrillic letters, with the wide ones first.
  'æ' or 'φ'..='ω' or 'ж' or 'м' or 'ф' or 'ш'..='ы' or 'ю' => 110
  'ß'..='ö' or 'ά'..='υ' or 'а'..='я'    => 80

  // The wide Arabic letters, and then the others and Hebrew's.
  '\u{628}' or '\u{62a}' or '\u{62b}' or '\u{633}'..='\u{638}' or '\u{641}' or '\u{643}' => 130
  '\u{621}'..='\u{64a}' or '\u{5d0}'..='\u{5ea}' => 80

  // Persian's extra letters, as wide as those that they're made from, and both scripts' digits and
  // stops.
  '\u{67e}' or '\u{6a9}' or '\u{6af}'    => 130
  '\u{686}' or '\u{698}' or '\u{6c0}' or '\u{6cc}' => 80
  '\u{660}'..='\u{66c}' or '\u{6f0}'..='\u{6f9}' or '\u{60c}' or '\u{61b}' or '\u{61f}' => 80

  // Armenian's capitals, and then its small letters and stops.
  'Թ' or 'Խ' or 'Պ'                      => 120
  'Ա'..='Ֆ'                              => 100
  'ա' or 'թ' or 'խ' or 'պ' or 'տ' or 'փ' or 'ֆ' => 110
  'լ' or 'յ' or 'շ' or 'չ' or 'ւ' or '\u{559}'..='\u{55f}' or '\u{589}' or '\u{58a}' => 55
  '\u{560}'..='\u{588}'                  => 85

  // Georgian's everyday letters, and then its capitals and older alphabets.
  'ლ'                                    => 115
  'დ' or 'თ' or 'ო' or 'რ' or 'ტ'..='ფ' or 'ღ' or 'ც' or 'ჯ' or 'ჶ' => 95
  '\u{10d0}'..='\u{10ff}'                => 70
  '\u{1c90}'..='\u{1cbf}' or '\u{10a0}'..='\u{10cd}' or '\u{2d00}'..='\u{2d2d}' => 125

  // The invisible marks that part letters, join them or set their direction.
  '\u{200c}'..='\u{200f}'                => 0

  // The scripts of northern India, Thai and Lao, and Japanese, Chinese and Korean.
  '\u{900}'..='\u{aff}' or '\u{e00}'..='\u{eff}' => 100
  '\u{3040}'..='\u{9fff}' or '\u{ac00}'..='\u{d7a3}' => 100

  // The rest of Europe's alphabets but for a few double letters, and punctuation and symbols.
  'Ǆ'..='ǌ' or 'Ǳ'..='ǳ' or 'Ѭ'          => 200
  '\u{a0}'..='\u{58f}' or '\u{2000}'..='\u{2030}' or '\u{2600}'..='\u{27bf}' => emoji_width
  '\u{1f000}'..='\u{1faff}'              => emoji_width

  // Signs that are as long as words: a phrase and ligatures in Arabic, long dashes, Javanese
  // flourishes and cuneiform.
  '\u{fdfd}'                             => 1200
  '\u{fdf0}'..='\u{fdff}' or '⸺' or '⸻'  => 500
  '\u{a9c1}'..='\u{a9c5}' or '\u{12000}'..='\u{1254f}' => 500
  else                                   => none
}
