// These tests run the real main on a simulated machine.
import shlex
import server/scenarios { CommandResult, read_file, run_command, start_command, write_file }
import ./picture { split_heading, words_of }
import ./samples { pack_of, puzzle_of }

fn with_tool(scene: fn()) {
  scenarios.run(main, autostart: false, files: [("taken", "a file")], scene)
}

// A lone puzzle or a pack: the option that asks for it, and how its files' names end.
data Job { option: Text, endings: List<Text> }

const lone = Job { option: "", endings: ["front.svg", "back.svg", "key.svg"] }

fn pack_for(guests: Int) -> Job {
  Job {
    option: "--guests {guests}",
    endings: ["for-{guests}-guests.html", "for-{guests}-host.html"],
  }
}

fn Job.names(self, stem: Str) -> List<Text> { @endings.map(ending => "{stem}-{ending}") }

// A good run prints its files' names, and then a pack's line for each letter.
fn Job.success(self, stem: Str, summary: [Str] = []) -> CommandResult {
  lines = @names(stem) + summary.map(line => "{line}")
  CommandResult { stdout: lines.join("\n") + "\n" }
}

// How the names begin for seed 1 and no other option.
const usual_stem: Str = "medium-3x4-1-a4"

fn expect_same_files(names: [Text], folder: Str, other_folder: Str) {
  for name in names {
    expect read_file("{folder}/{name}") is not none
    expect read_file("{folder}/{name}") == read_file("{other_folder}/{name}")
  }
}

// ---- A lone puzzle ----

test "saves the pages of the puzzle that the options name" with scenarios {
  made = puzzle_of(:hard, 4, 3, 5)
  stem = "hard-4x3-5-letter"
  with_tool(() => {
    expect run_command("party/games --grade hard --size 4x3 --seed 5 --paper letter")
      == lone.success(stem)
    expect read_file("party/games/{stem}-front.svg") == sheet_page.draw(made, :front, :letter)
    expect read_file("party/games/{stem}-back.svg") == sheet_page.draw(made, :back, :letter)
    expect read_file("party/games/{stem}-key.svg") == key_page.draw(made, :letter)
  })
}

test "the saved key says to fold behind only as often as it has to" with scenarios {
  (options, stem, behind) = each(
    ("--grade hard --size 4x4 --seed 1", "hard-4x4-1-a4", 1),
    ("--grade medium --size 3x4 --seed 1", "medium-3x4-1-a4", 1),
    ("--grade easy --size 2x2 --seed 4", "easy-2x2-4-a4", 0),
    ("--grade hard --size 4x5 --seed 1 --paper letter", "hard-4x5-1-letter", 1),
    ("--grade easy --size 3x3 --seed 1", "easy-3x3-1-a4", 2),
  )

  with_tool(() => {
    expect run_command("party {options}") == lone.success(stem)
    key = read_file("party/{stem}-key.svg") else panic("no key")
    expect key.count(" behind.<") == behind
  })
}

test "each grade has its usual size" with scenarios {
  (grade, size) = each(("easy", "3x3"), ("medium", "3x4"), ("hard", "4x4"))
  with_tool(() => {
    expect run_command("out --grade {grade} --seed 1").stdout.starts_with("{grade}-{size}-1-a4-")
  })
}

test "a negative seed keeps its sign in the names" with scenarios {
  stem = "hard-4x4--5-a4"
  with_tool(() => {
    expect run_command("party/games --grade hard --seed -5") == lone.success(stem)
  })
}

// ---- A pack ----

test "saves the two files of the pack that the options name" with scenarios {
  pack = pack_of(:hard, 4, 3, 5, 3)
  stem = "party/games/hard-4x3-5-letter-for-3"
  with_tool(() => {
    options = "--grade hard --size 4x3 --seed 5 --paper letter --guests 3"
    expect run_command("party/games {options}").exit_code == 0
    expect read_file("{stem}-guests.html") == pack_files.for_guests(pack, :letter)
    expect read_file("{stem}-host.html") == pack_files.for_host(pack, :letter)
  })
}

fn expect_pack(guests: Int, options: Str, stem: Str, summary: [Str]) {
  job = pack_for(guests)
  with_tool(() => {
    expect run_command("party {job.option} {options}") == job.success(stem, summary)
  })
}

test "a pack prints its names, and then each letter's seed and number of sheets" with scenarios {
  expect_pack(3, "--seed 1", usual_stem, [
    "A: seed 1, 1 sheet", "B: seed 2, 1 sheet", "C: seed 3, 1 sheet",
  ])
}

test "a pack can be for one guest" with scenarios {
  expect_pack(1, "--grade hard --size 4x5 --seed 7 --paper letter", "hard-4x5-7-letter", [
    "A: seed 7, 1 sheet",
  ])
}

test "the eight easy puzzles are dealt again when they run out" with scenarios {
  expect_pack(20, "--grade easy --seed 1", "easy-3x3-1-a4", [
    "A: seed 1, 3 sheets",
    "B: seed 2, 3 sheets",
    "C: seed 3, 3 sheets",
    "D: seed 5, 3 sheets",
    "E: seed 7, 2 sheets",
    "F: seed 9, 2 sheets",
    "G: seed 12, 2 sheets",
    "H: seed 28, 2 sheets",
  ])
}

test "a pack's seeds go up through zero" with scenarios {
  expect_pack(4, "--grade easy --size 2x2 --seed -2 --paper letter", "easy-2x2--2-letter", [
    "A: seed -2, 1 sheet",
    "B: seed -1, 1 sheet",
    "C: seed 1, 1 sheet",
    "D: seed 3, 1 sheet",
  ])
}

test "a pack stops after the largest seed" with scenarios {
  expect_pack(3, "--grade hard --seed 9223372036854775806", "hard-4x4-9223372036854775806-a4", [
    "A: seed 9223372036854775806, 2 sheets",
    "B: seed 9223372036854775807, 1 sheet",
  ])
}

test "a pack stops after 300 seeds, and its letters go on past Z" with scenarios {
  expect_pack(100, "--grade hard --size 3x3 --seed 13", "hard-3x3-13-a4", [
    "A: seed 13, 2 sheets",
    "B: seed 14, 2 sheets",
    "C: seed 15, 2 sheets",
    "D: seed 16, 2 sheets",
    "E: seed 17, 2 sheets",
    "F: seed 18, 2 sheets",
    "G: seed 20, 2 sheets",
    "H: seed 22, 2 sheets",
    "I: seed 23, 2 sheets",
    "J: seed 24, 2 sheets",
    "K: seed 25, 2 sheets",
    "L: seed 27, 2 sheets",
    "M: seed 28, 2 sheets",
    "N: seed 29, 2 sheets",
    "O: seed 31, 2 sheets",
    "P: seed 32, 2 sheets",
    "Q: seed 35, 2 sheets",
    "R: seed 38, 2 sheets",
    "S: seed 41, 2 sheets",
    "T: seed 42, 2 sheets",
    "U: seed 45, 2 sheets",
    "V: seed 48, 2 sheets",
    "W: seed 50, 2 sheets",
    "X: seed 51, 2 sheets",
    "Y: seed 52, 2 sheets",
    "Z: seed 53, 2 sheets",
    "AA: seed 59, 2 sheets",
    "AB: seed 60, 2 sheets",
    "AC: seed 63, 2 sheets",
    "AD: seed 64, 2 sheets",
    "AE: seed 70, 2 sheets",
    "AF: seed 72, 2 sheets",
    "AG: seed 76, 2 sheets",
    "AH: seed 84, 2 sheets",
    "AI: seed 95, 2 sheets",
    "AJ: seed 97, 2 sheets",
    "AK: seed 115, 2 sheets",
    "AL: seed 123, 2 sheets",
    "AM: seed 128, 2 sheets",
    "AN: seed 129, 2 sheets",
    "AO: seed 130, 2 sheets",
    "AP: seed 150, 2 sheets",
    "AQ: seed 153, 2 sheets",
    "AR: seed 157, 2 sheets",
    "AS: seed 192, 2 sheets",
    "AT: seed 194, 2 sheets",
    "AU: seed 208, 2 sheets",
    "AV: seed 228, 1 sheet",
    "AW: seed 260, 1 sheet",
    "AX: seed 269, 1 sheet",
    "AY: seed 275, 1 sheet",
    "AZ: seed 303, 1 sheet",
    "BA: seed 312, 1 sheet",
  ])
}

// ---- A title ----

fn heading_of(path: Str) -> Text {
  words_of(split_heading(read_file(path) else panic("no {path}")).0)
}

test "a title heads a lone front and key, and changes neither the back nor the names"
    with scenarios {
  (options, stem, title, written) = each(
    ("--seed 1", usual_stem, "Sam is 40", "Sam is 40"),
    ("--seed 1", usual_stem, "X", "X"),
    ("--seed 1", usual_stem, "--Sam--", "--Sam--"),
    ("--seed 1", usual_stem, "--guests", "--guests"),
    ("--seed 1", usual_stem, "🎉".repeat(60), "🎉".repeat(60)),
    ("--seed 1", usual_stem, "</text><script>&lt;", "&lt;/text&gt;&lt;script&gt;&amp;lt;"),
    (
      "--grade hard --size 4x5 --seed 7 --paper letter",
      "hard-4x5-7-letter",
      "Zoë's \"fête\" 1/2",
      "Zoë&#39;s &quot;fête&quot; 1/2",
    ),
  )

  with_tool(() => {
    printed = lone.success(stem)
    expect run_command("party {options} {shlex.join(["--title", title])}") == printed
    expect heading_of("party/{stem}-front.svg") == written
    expect heading_of("party/{stem}-key.svg") == "{written}: the key"

    expect run_command("plain {options}") == printed
    expect read_file("party/{stem}-back.svg") == read_file("plain/{stem}-back.svg")
    for page in ["front", "key"] {
      expect read_file("party/{stem}-{page}.svg").map(svg => split_heading(svg).1)
        == read_file("plain/{stem}-{page}.svg").map(svg => split_heading(svg).1)
    }
  })
}

test "a pack's title is in both of its files, and not in what it prints" with scenarios {
  pack = pack_of(:easy, 3, 3, 1, 10)
  stem = "easy-3x3-1-a4"
  printed = pack_for(10).success(stem, [
    "A: seed 1, 2 sheets",
    "B: seed 2, 2 sheets",
    "C: seed 3, 1 sheet",
    "D: seed 5, 1 sheet",
    "E: seed 7, 1 sheet",
    "F: seed 9, 1 sheet",
    "G: seed 12, 1 sheet",
    "H: seed 28, 1 sheet",
  ])

  with_tool(() => {
    expect run_command("party --guests 10 --grade easy --seed 1 --title 'Tom & Jo <3'") == printed
    expect read_file("party/{stem}-for-10-guests.html")
      == pack_files.for_guests(pack, :a4, "Tom & Jo <3")
    expect read_file("party/{stem}-for-10-host.html")
      == pack_files.for_host(pack, :a4, "Tom & Jo <3")
  })
}

test "a pack takes a title of the greatest length" with scenarios {
  title = "Happy fortieth birthday, Sam, from all of us at number nine!"
  expect_pack(2, "--seed 1 --paper letter --title '{title}'", "medium-3x4-1-letter", [
    "A: seed 1, 1 sheet", "B: seed 2, 1 sheet",
  ])
}

test "a title in any script, or with invisible marks among its words, is saved as it was typed"
    with scenarios {
  flag = "🏴\u{e0067}\u{e0062}\u{e0073}\u{e0063}\u{e0074}\u{e007f}"
  title = each(
    "㊗㊗㊗㊗㊗㊗㊗㊗ Sam 40 ㊗㊗㊗㊗㊗㊗㊗㊗",
    "გილოცავთ დაბადების დღეს, ძვირფასო ნინო, ყველა ჩვენგანისგან!",
    "\u{200e}\u{5e9}\u{5e8}\u{5d4}'s 40th birthday party",
    "{flag} Burns Night {flag}",
  )

  (job, summary): (Job, List<Str>) = each((lone, []), (pack_for(1), ["A: seed 1, 1 sheet"]))
  with_tool(() => {
    expect run_command("party --seed 1 {job.option} {shlex.join(["--title", title])}")
      == job.success(usual_stem, summary)
    expect heading_of("party/{job.names(usual_stem)[0]}") == title.replace("'", "&#39;")
  })
}

// ---- Running again ----

test "a seed that the command chose makes the same puzzle or pack again" with scenarios {
  job = each(lone, pack_for(3))
  with_tool(() => {
    first = run_command("first {job.option}")
    lines = first.stdout.lines()
    seed = lines[0].split('-').list()[2]
    stem = "medium-3x4-{seed}-a4"
    expect first.stdout.starts_with(job.success(stem).stdout)
    if job != lone { expect lines[2] == "A: seed {seed}, 1 sheet" }

    expect run_command("second {job.option} --seed {seed}") == first
    expect_same_files(job.names(stem), "first", "second")
  })
}

test "a run replaces only the pages of the same puzzle on the same paper" with scenarios {
  runs = [
    "--grade easy --size 2x3 --seed 1",
    "--grade medium --size 2x3 --seed 1",
    "--grade easy --size 3x2 --seed 1",
    "--grade easy --size 2x3 --seed -1",
    "--grade easy --size 2x3 --seed 1 --paper letter",
  ]

  with_tool(() => {
    var saved = Map<Text, Text>()
    for options in runs {
      for name in run_command("party {options}").stdout.lines() {
        saved[name] = read_file("party/{name}") else panic("no {name}")
      }
    }

    expect saved.size == 3 * runs.size
    write_file("party/easy-2x3-1-a4-key.svg", "spoiled")
    expect run_command("party {runs[0]}").exit_code == 0
    for name, page in saved { expect read_file("party/{name}") == page }
  })
}

test "a pack replaces only its own two files" with scenarios {
  runs = [
    "--grade easy --size 2x3 --seed 1 --guests 9",
    "--grade easy --size 2x3 --seed 1 --guests 10",
    "--grade medium --size 2x3 --seed 1 --guests 9",
    "--grade easy --size 3x2 --seed 1 --guests 9",
    "--grade easy --size 2x3 --seed -1 --guests 9",
    "--grade easy --size 2x3 --seed 1 --guests 9 --paper letter",
    "--grade easy --size 2x3 --seed 1",
  ]

  with_tool(() => {
    var names = Set<Text>()
    for options in runs {
      for line in run_command("party {options}").stdout.lines() {
        if not line.contains(": seed ") { expect names.add(line) }
      }
    }

    for name in names { write_file("party/{name}", "spoiled") }
    expect run_command("party {runs[0]}").exit_code == 0
    expect names.keys().filter(name => read_file("party/{name}") != "spoiled")
      == ["easy-2x3-1-a4-for-9-guests.html", "easy-2x3-1-a4-for-9-host.html"]
  })
}

test "a run replaces the same puzzle's or pack's files, whatever title they had" with scenarios {
  options = each("--seed 1", "--seed 1 --guests 2")
  with_tool(() => {
    first = run_command("party {options} --title Sam")
    expect run_command("party {options} --title Jo") == first
    expect heading_of("party/{first.stdout.lines()[0]}") == "Jo"
  })
}

// ---- Refusals ----

test "refuses an unknown grade, paper or option, and a seed that isn't a number" with scenarios {
  option = each("--grade fiendish", "--paper a3", "--colour red", "--seed one")
  with_tool(() => {
    result = run_command("out {option}")
    expect result.exit_code == 2 and result.stdout == ""
  })
}

test "refuses a size that isn't a small grid" with scenarios {
  size = each("1x4", "6x2", "3", "3x", "3x4x5", "99999999999999999999x2")
  with_tool(() => {
    result = run_command("out --size {size}")
    expect result.exit_code == 2 and result.stdout == ""
    expect result.stderr.contains("--size") and result.stderr.contains("each from 2 to 5")
  })
}

test "refuses a size that has no sheet of the grade" with scenarios {
  job = each(lone, pack_for(5))
  (options, size, grade) = each(("--grade hard", "2x4", "hard"), ("--seed 1", "2x2", "medium"))
  with_tool(() => {
    expect run_command("out {options} --size {size} {job.option}") == CommandResult {
      exit_code: 2,
      stderr: "fold-pages: no {size} sheet is {grade}; try 3x3 or larger\n",
    }
  })
}

test "refuses a number of guests that isn't from 1 to 100" with scenarios {
  guests = each("0", "101", "-1", "2.5", "many", "99999999999999999999")
  with_tool(() => {
    result = run_command("party --guests {guests} --seed 1")
    expect result.exit_code == 2 and result.stdout == "" and result.stderr.contains("guests")
  })
}

test "refuses a title that's blank, too long or can't be shown, and writes nothing" with scenarios {
  title = each(
    "",
    "   ",
    "\u{a0}\u{3000}",
    "Happy fortieth birthday, Sam, from all of us at number twelve",
    "e\u{301}".repeat(30) + "e",
    "Sam\nis 40",
    "Sam\tis 40",
    "Sam\r",
    "Sam\u{7f}",
    "Sam\u{85}is 40",
    "Sam\u{2028}is 40",
    "Sam\u{2029}is 40",
    "Sam\u{ffff}",
    "\u{200e}",
    "\u{ad}",
    "\u{3164}",
    "\u{ad} \u{3164}",
    "Sam\u{202e}",
    "\u{2067}Sam\u{2069} is 40",
  )

  job = each(lone, pack_for(3))
  with_tool(() => {
    result = run_command("party --seed 1 {job.option} {shlex.join(["--title", title])}")
    expect result.exit_code == 2 and result.stdout == "" and result.stderr.contains("--title")
    expect read_file("party/{job.names(usual_stem)[0]}") is none
  })
}

// ---- Trouble with saving or printing ----

test "says when there's nowhere to save" with scenarios {
  with_tool(() => {
    expect run_command("taken --grade easy")
      == CommandResult { exit_code: 1, stderr: "fold-pages: \"taken\": it isn't a folder\n" }
  })
}

test "a full disk ends the run with 1, and no page is said to be saved" with scenarios {
  with_tool(() => {
    scenarios.set_disk_fault(:full)
    result = run_command("party --grade easy")
    expect result.exit_code == 1 and result.stdout == ""
  })
}

test "a run that can't save a file prints nothing, and the files before it stay" with scenarios {
  job = each(lone, pack_for(2))
  names = job.names(usual_stem)
  blocked = each(0..names.size)
  file = "party/{names[blocked]}"
  with_tool(() => {
    write_file("{file}/notes", "a folder has the file's name")
    expect run_command("party --seed 1 {job.option}")
      == CommandResult { exit_code: 1, stderr: "fold-pages: \"{file}\": it's a folder\n" }

    expect run_command("whole --seed 1 {job.option}").exit_code == 0
    expect_same_files(names[..blocked], "party", "whole")
  })
}

test "every file is saved even if nobody reads the names" with scenarios {
  job = each(lone, pack_for(2))
  with_tool(() => {
    command = start_command("party --seed 1 {job.option}")
    command.close_output()
    expect command.wait_for_exit(10s) == 141

    printed = run_command("read --seed 1 {job.option}").stdout.lines()
    expect printed.count(line => not line.contains(": seed ")) == job.endings.size
    expect_same_files(job.names(usual_stem), "party", "read")
  })
}
