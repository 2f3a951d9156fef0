// How much room words take in a heading's lettering. The browser picks the font, so these are
// bounds for the widest that's likely: Georgia, Times or DejaVu Serif, in bold. A width is in
// hundredths of the font's size.
import unicode
import ./emoji

// An accent, as in ď, may stick out beside its letter.
const overhang = 15

const emoji_width = 140

// The room for a listed letter or sign that has no row of its own, such as a Greek capital.
const roomy_width = 140

// The room for any character whose width isn't known.
const wide_sign = 200

// A browser shows a run of spaces as one.
pub fn width(text: Str) -> Int {
  shown = text.words().list().join(" ")
  unicode.graphemes(shown).map(cluster => cluster_width(cluster.char_list())).sum()
}

// The most accents that are piled on one letter. An invisible character doesn't end a pile.
pub fn tallest_pile(text: Str) -> Int {
  visible = text.char_list().filter(character => not unicode.is_default_ignorable(character))
  piles = visible.split_where(character => not is_accent(character))
  piles.map(pile => pile.size).max() else 0
}

fn is_accent(character: Char) -> Bool { unicode.category(character) is :nonspacing_mark }

// A cluster is what a reader takes for one character, such as a letter with its accents.
fn cluster_width(cluster: [Char]) -> Int {
  if emoji.sequence_size(cluster) is some(size) {
    return emoji_width + side_by_side(cluster[size..])
  }

  // A stray skin tone may take its base into the emoji's font, where even a space is wide.
  base = cluster[0]
  has_stray_emoji =
    not emoji.is_picture(base) and cluster[1..].any(character => emoji.is_picture(character))
  if has_stray_emoji { return emoji_width + side_by_side(cluster) }

  spaced = cluster.filter(character => not sits_on(base, character))
  extra = if spaced.size < cluster.size and is_plain_letter(base) { overhang } else { 0 }
  side_by_side(spaced) + extra
}

fn side_by_side(characters: [Char]) -> Int {
  characters.sum(character => character_width(character))
}

fn is_plain_letter(character: Char) -> Bool { character is 'A'..='Z' | 'a'..='z' }

// An accent takes no room if the font of its letter has it. Otherwise it may be drawn as a box.
fn sits_on(base: Char, accent: Char) -> Bool {
  is_accent(accent)
    and unicode.is_letter(base)
    and kind_of(base) is not :unlisted
    and is_usual_accent(unicode.script(base), accent)
}

table is_usual_accent(script: unicode.Script, accent: Char) -> Bool {
  :latin or :greek or :cyrillic | '\u{300}'..='\u{33f}'              => true
  :hebrew                       | '\u{591}'..='\u{5c7}'              => true
  :arabic                       | '\u{64b}'..='\u{655}' or '\u{670}' => true
  :devanagari                   | '\u{900}'..='\u{97f}'              => true
  :bengali                      | '\u{980}'..='\u{9ff}'              => true
  :gurmukhi                     | '\u{a00}'..='\u{a7f}'              => true
  :gujarati                     | '\u{a80}'..='\u{aff}'              => true
  :thai                         | '\u{e00}'..='\u{e7f}'              => true
  :lao                          | '\u{e80}'..='\u{eff}'              => true
  :hiragana or :katakana        | '\u{3099}' or '\u{309a}'           => true
  _                             | _                                  => false
}

// README.md's list of known widths, in its order, and then the characters that aren't on it.
type Kind =
  | latin
  | accented_latin(plain: Char)
  | greek
  | cyrillic
  | georgian
  | armenian
  | hebrew
  | arabic  // with Persian
  | asian   // northern India's scripts, Thai, Lao, Chinese, Japanese and Korean
  | sign    // digits, punctuation and symbols
  | emoji
  | invisible
  | word_long
  | unlisted

// The room that a character takes when it stands by itself.
fn character_width(character: Char) -> Int {
  match kind_of(character) {
    :latin => latin_width(character)
    :accented_latin(plain) => latin_width(plain) + overhang
    :greek => greek_width(character)
    :cyrillic => cyrillic_width(character)
    :georgian => georgian_width(character)
    :armenian => armenian_width(character)
    :hebrew => 80
    :arabic => arabic_width(character)
    :asian => 100
    :sign => sign_width(character)
    :emoji => emoji_width
    :invisible => 0
    :word_long => word_long_width(character)
    :unlisted => wide_sign
  }
}

// The kinds that are tested first are scattered through other kinds' ranges, and outrank them.
fn kind_of(character: Char) -> Kind {
  // Unicode counts a variation selector as an accent, but it only chooses a character's shape.
  if character is '\u{fe00}'..='\u{fe0f}' | '\u{e0100}'..='\u{e01ef}' { return :invisible }

  // An accent that has no letter to sit on may be drawn as a box.
  if is_accent(character) { return :unlisted }

  // As text, the keyboard is wider than a picture.
  if emoji.is_picture(character) and character != '⌨' { return :emoji }

  plain = unicode.nfd("{character}").char_list()[0]
  if plain != character and is_plain_letter(plain) { return :accented_latin(plain) }
  kind_by_range(character)
}

// From here on, no character is in two rows of one table, so the order of the rows doesn't matter.
table kind_by_range(character: Char) -> Kind {
  'A'..='Z' or 'a'..='z' or 'À'..='Ö' or 'Ø'..='ö' or 'ø'..='\u{2ff}' => :latin
  '\u{370}'..='\u{3ff}'                 => :greek
  '\u{400}'..='\u{52f}'                 => :cyrillic
  '\u{10a0}'..='\u{10cd}' or '\u{10d0}'..='\u{10ff}' => :georgian
  '\u{1c90}'..='\u{1cbf}' or '\u{2d00}'..='\u{2d2d}' => :georgian
  '\u{530}'..='\u{58f}'                 => :armenian
  '\u{5d0}'..='\u{5ea}'                 => :hebrew

  // Arabic's letters, Persian's extra ones, and both scripts' digits and stops.
  '\u{621}'..='\u{64a}'                 => :arabic
  '\u{67e}' or '\u{686}' or '\u{698}' or '\u{6a9}' or '\u{6af}' or '\u{6c0}' or '\u{6cc}' => :arabic
  '\u{660}'..='\u{66c}' or '\u{6f0}'..='\u{6f9}' or '\u{60c}' or '\u{61b}' or '\u{61f}' => :arabic

  // Devanagari to Gujarati, Thai and Lao, and then Japanese, Chinese and Korean.
  '\u{900}'..='\u{aff}' or '\u{e00}'..='\u{eff}' => :asian
  '\u{3040}'..='\u{9fff}' or '\u{ac00}'..='\u{d7a3}' => :asian

  // The rest of ASCII and Latin-1, and then punctuation and symbols.
  ' '..='@' or '['..='`' or '{'..='~' or '\u{a0}'..='¿' or '×' or '÷' => :sign
  '\u{2000}'..='\u{200b}' or '\u{2010}'..='\u{2030}' => :sign
  '\u{2600}'..='\u{27bf}' or '\u{1f000}'..='\u{1faff}' => :sign

  // The joiners and direction marks.
  '\u{200c}'..='\u{200f}'               => :invisible

  // A phrase and ligatures in Arabic, long dashes, Javanese flourishes and cuneiform.
  '\u{fdf0}'..='\u{fdff}' or '⸺' or '⸻' => :word_long
  '\u{a9c1}'..='\u{a9c5}' or '\u{12000}'..='\u{1254f}' => :word_long
  else                                  => :unlisted
}

table latin_width(letter: Char) -> Int {
  'i' or 'j' or 'l'                      => 38
  'I' or 'f' or 't'                      => 48
  'r'                                    => 53
  'J' or 's' or 'v' or 'x' or 'y' or 'z' => 60
  'a' or 'c' or 'e' or 'o'               => 67
  'b' or 'd' or 'g' or 'h' or 'k' or 'n' or 'p' or 'q' or 'u' => 73
  'F' or 'L' or 'S' or 'Y' or 'Z'        => 73
  'A' or 'C' or 'E' or 'P' or 'T' or 'V' or 'X' or 'ß' or 'ð' => 80
  'B' or 'D' or 'G' or 'K' or 'O' or 'Q' or 'R' or 'U' or 'w' => 88
  'H' or 'N'                             => 100
  'æ'                                    => 110
  'M' or 'W' or 'm'                      => 113
  'Ǆ'..='ǌ' or 'Ǳ'..='ǳ'                 => wide_sign  // Each is two letters in one.
  else                                   => roomy_width
}

table greek_width(letter: Char) -> Int {
  'ά'..='υ' => 80
  'φ'..='ω' => 110
  else      => roomy_width
}

table cyrillic_width(letter: Char) -> Int {
  'а'..='е' or 'з'..='л' or 'н'..='у' or 'х'..='ч' or 'ь' or 'э' or 'я' => 80
  'ж' or 'м' or 'ф' or 'ш'..='ы' or 'ю' => 110
  'Ѭ'                                   => wide_sign
  else                                  => roomy_width
}

table georgian_width(letter: Char) -> Int {
  '\u{10d0}'..='\u{10ff}' => everyday_georgian_width(letter)
  else                    => 125  // The capitals and the older alphabets.
}

table everyday_georgian_width(letter: Char) -> Int {
  'დ' or 'თ' or 'ო' or 'რ' or 'ტ'..='ფ' or 'ღ' or 'ც' or 'ჯ' or 'ჶ' => 95
  'ლ'  => 115
  else => 70
}

table armenian_width(character: Char) -> Int {
  'Ա'..='Ֆ'             => capital_armenian_width(character)
  '\u{560}'..='\u{588}' => small_armenian_width(character)
  '\u{559}'..='\u{55f}' or '\u{589}' or '\u{58a}' => 55  // The stops.
  else                  => roomy_width
}

table capital_armenian_width(letter: Char) -> Int {
  'Թ' or 'Խ' or 'Պ' => 120
  else              => 100
}

table small_armenian_width(letter: Char) -> Int {
  'լ' or 'յ' or 'շ' or 'չ' or 'ւ' => 55
  'ա' or 'թ' or 'խ' or 'պ' or 'տ' or 'փ' or 'ֆ' => 110
  else                            => 85
}

// Persian's extra letters, in the second row, are as wide as those that they're made from.
table arabic_width(character: Char) -> Int {
  '\u{628}' or '\u{62a}' or '\u{62b}' or '\u{633}'..='\u{638}' or '\u{641}' or '\u{643}' => 130
  '\u{67e}' or '\u{6a9}' or '\u{6af}' => 130
  else                                => 80
}

table sign_width(sign: Char) -> Int {
  ' ' or '\u{a0}' or ',' or '.' or '\''  => 35
  '/' or ':' or ';' or '\\' or '|'       => 38
  '!' or '(' or ')' or '-' or '[' or ']' or '‘' or '’' => 48
  '*'                                    => 53
  '"' or '?' or '_' or '`' or '“' or '”' => 60
  '{' or '}'                             => 67
  '$' or '0'..='9'                       => 73
  '#' or '+' or '<' or '=' or '>' or '^' or '~' => 88
  '%' or '&' or '@'                      => 100
  else                                   => roomy_width
}

table word_long_width(sign: Char) -> Int {
  '\u{fdfd}' => 1200  // This one is a whole phrase.
  else       => 500
}
