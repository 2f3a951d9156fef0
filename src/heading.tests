import ./hint_page
import ./key_page
import ./picture { attribute, split_heading, whole, words_of }
import ./drawing { Paper }
import ./samples { pack_of }
import ./sheet_page

fn size_of(svg: Str) -> Int { whole(attribute(split_heading(svg).0, "font-size")) }

// A front, a lone key, a key with the widest letter, and a page of hints.
fn pages(title: Str, paper: Paper) -> List<Text> {
  pack = pack_of(:easy, 2, 2, 1, 1)
  made = pack.entries[0].puzzle
  [
    sheet_page.draw(made, :front, paper, title: title),
    key_page.draw(made, paper, title: title),
    key_page.draw(made, paper, "BW", title),
    hint_page.draw(pack.entries, paper, title)[0],
  ]
}

test "a title that fits keeps the usual lettering" {
  title = each(
    usual_title,
    "X",
    "Zoë's \"fête\" 1/2",
    "С днём рождения!",
    "生日快乐 🎉",
    "عيد ميلاد سعيد",
    "สุขสันต์วันเกิด",
    "Sam{" ".repeat(55)}40",
  )

  expect pages(title, each(Paper.all)).map(svg => size_of(svg)) == [104, 72, 72, 72]
}

test "a title is set smaller only on the pages where it doesn't fit" {
  [front, key, lettered_key, hints] = pages("Happy fortieth birthday to our Sam", :a4)
      .map(svg => size_of(svg))
    else panic("not four pages")
  expect 90 < front < 104 and key == 72 and 50 < lettered_key < 72 and hints == 72
}

test "a short title in Georgian or Armenian keeps the usual lettering on a front" {
  title = each("გილოცავ დაბადების დღეს!", "Ծնունդդ շնորհավոր, Անի")
  expect size_of(pages(title, each(Paper.all))[0]) == 104
}

test "a long title in Georgian is large enough to read" {
  title = "გილოცავთ დაბადების დღეს, ძვირფასო ნინო, ყველა ჩვენგანისგან!"
  [front, _, lettered_key, _] = pages(title, :a4) else panic("not four pages")
  expect size_of(front) >= 36 and size_of(lettered_key) >= 26
}

test "a title in Persian is as large as one in Arabic's letters" {
  persian = "تولدت مبارک پریسای عزیز"
  arabic = "تولدت مبارك بريساي عزيز"
  expect pages(persian, :a4).map(svg => size_of(svg)) == pages(arabic, :a4).map(svg => size_of(svg))
}

test "a short title between two flags or families keeps the usual lettering on a front" {
  (emoji, words) = each(
    ("🎉", "Burns Night"),
    ("🏴\u{e0067}\u{e0062}\u{e0073}\u{e0063}\u{e0074}\u{e007f}", "Burns Night"),
    ("👨\u{200d}👩\u{200d}👧\u{200d}👦", "Smith Reunion"),
  )

  expect size_of(pages("{emoji} {words} {emoji}", each(Paper.all))[0]) == 104
}

test "a title of any length is whole, in its place, on the paper and clear of a key's letter" {
  // Each width is the greatest that's known of a real font, in thousandths of its size.
  (sign, width) = each(("W", 1126), ("n", 727), ("i", 380), ("Ж", 1312), ("生", 1000), ("🎉", 1245))
  title = sign.repeat(each(1..=60))
  paper = each(Paper.all)
  endings = [("", 0), (": the key", 4800), (": the key", 4800), (": hints", 3576)]
  usual_pages = pages(usual_title, paper)
  for at, svg in pages(title, paper) {
    (line, rest) = split_heading(svg)
    (usual_line, usual_rest) = split_heading(usual_pages[at])
    expect words_of(line) == title + endings[at].0 and rest == usual_rest
    expect ["x", "y", "fill", "font-family", "font-weight"].all(name => {
      attribute(line, name) == attribute(usual_line, name)
    })

    // The letter BW ends at -696 in DejaVu Serif.
    reach = (title.char_count() * width + endings[at].1) * size_of(svg) / 2000
    expect reach <= if at == 2 { 696 - 20 } else { picture.printable(svg).right }
    expect size_of(svg) >= 15
  }
}

test "a title of congratulations signs, or with accents drawn as boxes, stays in its room" {
  // Each width is Chromium's in DejaVu Serif, in hundredths of the size. ": the key" adds 480.
  (title, width) = each(
    ("㊗㊗㊗㊗㊗㊗㊗㊗ Sam 40 ㊗㊗㊗㊗㊗㊗㊗㊗", 2483),
    ("㊗".repeat(20), 2496),
    ("㊙".repeat(20), 2496),
    ("Happy birthday dear Samantha".char_list().map(letter => "{letter}\u{20e8}").join(""), 3430),
  )

  [front, _, lettered_key, _] = pages(title, :a4) else panic("not four pages")
  expect width * size_of(front) / 200 <= picture.printable(front).right
  expect (width + 480) * size_of(lettered_key) / 200 <= 696 - 20
}

test "even the longest signs leave a heading some size" {
  for svg in pages("\u{fdfd}".repeat(60), :a4) { expect size_of(svg) >= 1 }
}

test "a tall pile of accents stays on the paper" {
  accents = each(1..=59)
  for svg in pages("a" + "\u{301}".repeat(accents), each(Paper.all)) {
    // A letter is three quarters of its size tall, and each accent adds a quarter.
    baseline = whole(attribute(split_heading(svg).0, "y"))
    expect baseline - (3 + accents) * size_of(svg) / 4 >= picture.printable(svg).top
    expect size_of(svg) >= if accents <= 3 { 72 } else { 3 }
  }
}

fn runs_from_right(svg: Str) -> Bool { split_heading(svg).0.contains(` direction="rtl"`) }

test "a title in a right-to-left script sets its heading's direction" {
  for svg in pages("40 \u{5e9}\u{5e0}\u{5d4}!", :a4) { expect runs_from_right(svg) }
}

const sarah: Str = "\u{5e9}\u{5e8}\u{5d4}"

test "an English title that starts with a Hebrew name runs from the left, on every page" {
  for svg in pages("{each("", "\u{200e}")}{sarah}'s 40th birthday party", :a4) {
    expect not runs_from_right(svg)
  }
}

// A word's text, which way its first letter counts, and which letters it has.
table Word       | text: Str                 | vote: Int | has_english: Bool | has_hebrew: Bool {
  english        | "party"                   | -1        | true              | false
  english_number | "40th"                    | -1        | true              | false
  english_prefix | "Mc\u{5e9}\u{5e8}\u{5d4}" | -1        | true              | true
  hebrew         | "\u{5de}\u{5d6}\u{5dc}"   | 1         | false             | true
  hebrew_bracket | "(\u{5d8}\u{5d5}\u{5d1})" | 1         | false             | true
  hebrew_owner   | "\u{5e9}\u{5e8}\u{5d4}'s" | 1         | true              | true
  number         | "40"                      | 0         | false             | false
  arabic_number  | "\u{664}\u{660}"          | 0         | false             | false
  emoji          | "🎉"                      | 0         | false             | false
}

table Mark | text: Str {
  unmarked | ""
  left     | "\u{200e}"
  right    | "\u{200f}"
}

type Words = List<Word> where 1 <= it.size <= 8

test "a heading runs the way that most of its title's words do, on every page" (
  mark: Mark,
  words: Words,
  has_no_break_spaces: Bool,
) {
  votes = words.map(word => word.vote).filter(vote => vote != 0)
  is_mixed = words.any(word => word.has_english) and words.any(word => word.has_hebrew)
  expected = if is_mixed and mark is not :unmarked {
    mark is :right
  } else if votes.sum() != 0 {
    votes.sum() > 0
  } else {
    votes.first() == 1
  }

  space = if has_no_break_spaces { "\u{a0}" } else { " " }
  for svg in pages(mark.text + words.map(word => word.text).join(space), :a4) {
    expect runs_from_right(svg) == expected
  }
}

test "an invisible character is accepted beside a visible one, unless it overrides the direction" {
  ranges = unicode.property_ranges("Default_Ignorable_Code_Point") else panic("no such property")
  for range in ranges.chunks(2) {
    for code in range[0]..=range[1] {
      invisible = Char.of(u32(code)) else panic("not a character")
      expect read_title("{invisible}") is none
      expect read_title(" {invisible}\u{a0}{invisible}") is none

      title = "Sam{invisible}"
      is_override = code is 0x202a..=0x202e | 0x2066..=0x2069
      expect read_title(title) == if is_override { none } else { some(title) }
    }
  }
}
