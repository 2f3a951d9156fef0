fn characters(first: Int, last: Int) -> List<Char> {
  List.filled_by(last - first + 1, at => u32(first + at)).filter_map(code => Char.of(code))
}

fn with_property(name: Str) -> List<Char> {
  ranges = unicode.property_ranges(name) else panic("Unicode has no {name}")
  ranges.chunks(2).map(range => characters(range[0], range[1])).join([])
}

fn room_after(before: Str, character: Char) -> Int { width("{before}{character}") - width(before) }

// The blocks that have the scripts and signs in README.md's list, apart from the scattered emoji.
fn is_in_listed_block(character: Char) -> Bool {
  character is '\u{0}'..='\u{6ff}' | '\u{900}'..='\u{aff}' | '\u{e00}'..='\u{eff}'
    or character is '\u{10a0}'..='\u{10ff}' | '\u{1c90}'..='\u{1cbf}' | '\u{2d00}'..='\u{2d2f}'
    or character is '\u{1e00}'..='\u{1eff}' | '\u{2000}'..='\u{2030}' | '\u{2600}'..='\u{27bf}'
    or character is '\u{3040}'..='\u{9fff}' | '\u{ac00}'..='\u{d7a3}' | '\u{1f000}'..='\u{1faff}'
}

test "a character that isn't listed gets a wide sign's room, whatever it follows" {
  before = each("", "n", "🎉")
  listed = Set.of(with_property("Emoji") + with_property("Variation_Selector"))
  others = characters(0, 0x1ffff).filter(character => {
    // The signs for kelvins and angstroms are other names for Latin letters.
    not (is_in_listed_block(character)
      or listed.has(character)
      or character is '\u{212a}' | '\u{212b}')
  })

  expect others.first_where(character => room_after(before, character) < 200) is none
}

test "an accent gets a wide sign's room unless it's on a letter of its own script" {
  // Each base has the first and last code point of the block with its script's accents.
  (base, own) = each(
    ("n", (0x300, 0x36f)),
    ("ж", (0x300, 0x36f)),
    ("\u{5e9}", (0x590, 0x5ff)),
    ("\u{628}", (0x600, 0x6ff)),
    ("क", (0x900, 0x97f)),
    ("ก", (0xe00, 0xe7f)),
    ("か", (0x3040, 0x309f)),
    ("க", (0, 0)),
    ("ა", (0, 0)),
    ("4", (0, 0)),
    ("🎉", (0, 0)),
    ("", (0, 0)),
  )

  others = with_property("Mn").filter(accent => {
    not (own.0 <= Int(accent) <= own.1 or unicode.is_default_ignorable(accent))
  })

  expect others.first_where(accent => room_after(base, accent) < 200) is none
}

test "a listed script's own accents take no room" {
  (accented, bare) = each(
    ("мо\u{301}й", "мой"),
    ("\u{5e9}\u{5b8}\u{5c2}\u{5e8}\u{5b8}\u{5d4}", "\u{5e9}\u{5e8}\u{5d4}"),
    ("\u{639}\u{650}\u{64a}\u{62f}\u{64c}", "\u{639}\u{64a}\u{62f}"),
    ("जन्म", "जनम"),
    ("วันที่", "วนท"),
    ("か\u{3099}", "か"),
    ("葛\u{e0100}", "葛"),
  )

  expect width(accented) == width(bare)
}

test "an accent that's typed apart from its Latin letter takes as much room as one that isn't" {
  letters = characters(0xc0, 0x17f) + characters(0x1ea0, 0x1ef9)
  expect letters.first_where(letter => width(unicode.nfd("{letter}")) != width("{letter}")) is none
}

test "every emoji has room to be drawn as a picture" {
  // The digits, # and * are only emoji as parts of a keycap.
  pictures = with_property("Emoji").filter(emoji => Int(emoji) > 127)
  expect pictures.filter(emoji => width("{emoji}") < 125) == []
}

// Each letter's width in bold DejaVu Serif, as Chromium measures it.
const measured_alphabets: List<(Text, Text)> = [
  (
    "აბგდევზთიკლმნოპჟრსტუფქღყშჩცძწჭხჯჰ",
    "59 62 64 89 62 61 67 92 61 60 112 64 64 88 62 63 88 67 78 75 87 64 91 62 65 64 73 64 63 63 67 75 63",
  ),
  ("աբգդեզէըթժիլխծկհձղճմ", "106 70 78 80 73 74 60 73 91 77 72 40 109 70 72 74 68 74 70 72"),
  ("յնշոչպջռսվտրցւփքօֆև", "36 72 50 74 43 106 67 74 72 72 104 72 71 49 104 73 69 96 83"),
  ("ԱԲԳԴԵԶԷԸԹԺԻԼԽԾԿՀՁՂՃ", "94 83 89 91 82 82 75 83 113 89 80 72 119 89 84 74 86 92 85"),
  ("ՄՅՆՇՈՉՊՋՌՍՎՏՐՑՒՓՔՕՖ", "98 83 91 84 87 82 103 85 96 87 91 81 81 84 71 96 89 87 96"),
]

test "a Georgian or Armenian letter gets the room that it takes, and not much more" {
  for (letters, widths) in measured_alphabets {
    measured = widths.words().filter_map(word => word.to_int())
    expect measured.size == letters.char_count()
    for at, letter in letters.char_list() {
      expect measured[at] <= width("{letter}") <= measured[at] + 30
    }
  }
}

test "no letter, digit or stop of a listed alphabet is taken for a wide sign" {
  listed = each(
    with_property("Georgian"),
    characters(0x531, 0x556) + characters(0x559, 0x58a),                             // Armenian
    characters(0x5d0, 0x5ea),                                                        // Hebrew
    characters(0x621, 0x63a) + characters(0x641, 0x64a) + characters(0x660, 0x66c),  // Arabic
    "پچژکگیۀ،؛؟".char_list() + characters(0x6f0, 0x6f9),                             // Persian
  )

  expect listed.filter(character => width("{character}") > 130) == []
}

test "each of Persian's extra letters takes no more room than the Arabic one that it's made from" {
  (persian, arabic) =
    each(("پ", "ب"), ("چ", "ج"), ("ژ", "ز"), ("ک", "ك"), ("گ", "ك"), ("ی", "ي"), ("ۀ", "ه"))
  expect width(persian) <= width(arabic)
}

test "the invisible marks that part Persian's letters, join letters or set a direction take no room" {
  expect room_after(each("", "n", "ی"), each('\u{200c}', '\u{200d}', '\u{200e}', '\u{200f}')) == 0
}

test "an invisible mark doesn't hide how tall a pile of accents is" {
  mark = each("\u{200c}", "\u{200d}", "\u{200e}", "\u{fe00}")
  expect tallest_pile("a" + "\u{301}\u{301}\u{301}{mark}".repeat(14)) == 42
}

// The ways that Unicode builds an emoji, each with a number that picks its characters.
type Part = plain(u16) | selected(u16) | toned(u16, u8)
type Joined = List<Part> where 2 <= it.size <= 4

type Sequence =
  | with_selector(u16)
  | with_tone(u16, u8)
  | joined(Joined)
  | keycap(u8, Bool)
  | country(u8, u8)
  | region(List<u8>)

fn pick(choices: [Char], number: Int) -> Text { "{choices[number % choices.size]}" }

const joinable: List<Char> = with_property("Emoji")
  .filter(emoji => { Int(emoji) > 127 and emoji is not '🇦'..='🇿' | '🏻'..='🏿' })

const people: List<Char> = with_property("Emoji_Modifier_Base")

fn Part.typed(self) -> Text {
  match self {
    :plain(picture) => pick(joinable, picture)
    :selected(picture) => pick(joinable, picture) + "\u{fe0f}"
    :toned(person, tone) => pick(people, person) + pick(characters(0x1f3fb, 0x1f3ff), tone)
  }
}

fn Sequence.typed(self) -> Text {
  match self {
    :with_selector(picture) => Part.selected(picture).typed()
    :with_tone(person, tone) => Part.toned(person, tone).typed()
    :joined(parts) => parts.map(part => part.typed()).join("\u{200d}")
    :keycap(key, has_selector) => {
      pick("0123456789#*".char_list(), key)
        + if has_selector { "\u{fe0f}\u{20e3}" } else { "\u{20e3}" }
    }
    :country(first, second) => {
      letters = characters(0x1f1e6, 0x1f1ff)
      pick(letters, first) + pick(letters, second)
    }
    :region(code) => {
      tags = characters(0xe0061, 0xe007a)
      "🏴" + code.map(letter => pick(tags, letter)).join("") + "\u{e007f}"
    }
  }
}

test "an emoji of several code points takes the room of one emoji" (row: List<Sequence>) {
  expect width(row.map(emoji => emoji.typed()).join("")) == row.size * width("🎉")
}

test "what follows an emoji, and is no part of it, takes room of its own" (emoji: Sequence) {
  expect room_after(emoji.typed(), '\u{20e8}') >= 200
  expect room_after(emoji.typed() + "\u{200d}", 'W') == width("W")
}

test "a skin tone, a keycap or half a flag that has nothing to join takes room of its own" {
  (before, stray) = each(
    ("🎉", '🏽'),
    ("👍🏽", '🏽'),
    ("☝\u{fe0f}", '🏽'),
    ("n", '🏽'),
    ("🎉", '\u{20e3}'),
    ("1\u{fe0f}\u{20e3}", '\u{20e3}'),
    ("🇬🇪", '🇦'),
    ("1\u{200d}", '🎉'),
  )

  expect room_after(before, stray) >= width("🎉")
}

test "a space has an emoji's room if a skin tone takes it into the emoji's font" {
  expect width("🎉{each(" ", "\u{a0}")}🏽") >= 3 * 125
}

test "the two obsolete tone marks, which are boxes beside a variation selector, get room" {
  expect room_after("d\u{fe0e}", each('\u{340}', '\u{341}')) >= 200
}
