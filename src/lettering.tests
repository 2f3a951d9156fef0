fn characters(first: Int, last: Int) -> List<Char> {
  List.filled_by(last - first + 1, at => u32(first + at)).filter_map(code => Char.of(code))
}

fn with_property(name: Str) -> List<Char> {
  ranges = unicode.property_ranges(name) else panic("Unicode has no {name}")
  ranges.chunks(2).map(range => characters(range[0], range[1])).join([])
}

fn room_after(before: Str, character: Char) -> Int { width("{before}{character}") - width(before) }

// The blocks that have the scripts and signs in README.md's list, apart from the scattered emoji.
fn is_in_listed_block(character: Char) -> Bool {
  character is '\u{0}'..='\u{6ff}' | '\u{900}'..='\u{aff}' | '\u{e00}'..='\u{eff}'
    or character is '\u{1e00}'..='\u{1eff}' | '\u{2000}'..='\u{2030}' | '\u{2600}'..='\u{27bf}'
    or character is '\u{3040}'..='\u{9fff}' | '\u{ac00}'..='\u{d7a3}' | '\u{1f000}'..='\u{1faff}'
}

test "a character that isn't listed gets a wide sign's room, whatever it follows" {
  before = each("", "n", "🎉")
  listed = Set.of(with_property("Emoji") + with_property("Variation_Selector"))
  others = characters(0, 0x1ffff).filter(character => {
    // The signs for kelvins and angstroms are other names for Latin letters.
    not (is_in_listed_block(character)
      or listed.has(character)
      or character is '\u{212a}' | '\u{212b}')
  })

  expect others.first_where(character => room_after(before, character) < 200) is none
}

test "an accent gets a wide sign's room unless it's on a letter of its own script" {
  // Each base has the first and last code point of the block with its script's accents.
  (base, own) = each(
    ("n", (0x300, 0x36f)),
    ("ж", (0x300, 0x36f)),
    ("\u{5e9}", (0x590, 0x5ff)),
    ("\u{628}", (0x600, 0x6ff)),
    ("क", (0x900, 0x97f)),
    ("ก", (0xe00, 0xe7f)),
    ("か", (0x3040, 0x309f)),
    ("க", (0, 0)),
    ("ა", (0, 0)),
    ("4", (0, 0)),
    ("🎉", (0, 0)),
    ("", (0, 0)),
  )

  others = with_property("Mn").filter(accent => {
    not (own.0 <= Int(accent) <= own.1 or unicode.is_default_ignorable(accent))
  })

  expect others.first_where(accent => room_after(base, accent) < 200) is none
}

test "a listed script's own accents take no room" {
  (accented, bare) = each(
    ("мо\u{301}й", "мой"),
    ("\u{5e9}\u{5b8}\u{5c2}\u{5e8}\u{5b8}\u{5d4}", "\u{5e9}\u{5e8}\u{5d4}"),
    ("\u{639}\u{650}\u{64a}\u{62f}\u{64c}", "\u{639}\u{64a}\u{62f}"),
    ("जन्म", "जनम"),
    ("วันที่", "วนท"),
    ("か\u{3099}", "か"),
    ("葛\u{e0100}", "葛"),
  )

  expect width(accented) == width(bare)
}

test "an accent that's typed apart from its Latin letter takes as much room as one that isn't" {
  letters = characters(0xc0, 0x17f) + characters(0x1ea0, 0x1ef9)
  expect letters.first_where(letter => width(unicode.nfd("{letter}")) != width("{letter}")) is none
}

test "every emoji has room to be drawn as a picture" {
  // The digits, # and * are only emoji as parts of a keycap.
  pictures = with_property("Emoji").filter(emoji => Int(emoji) > 127)
  expect pictures.filter(emoji => width("{emoji}") < 125) == []
}
