// These tests run the real main on a simulated machine.
import server/scenarios { CommandResult, read_file, run_command, start_command, write_file }

fn with_tool(scene: fn()) {
  scenarios.run(main, autostart: false, files: [("taken", "a file")], scene)
}

test "saves the pages of the puzzle that the options name" with scenarios {
  made = puzzle.make(:hard, Grid { columns: 4, rows: 3 }, 5) else panic("no puzzle")
  name = "hard-4x3-5-letter"
  with_tool(() => {
    expect run_command("party/games --grade hard --size 4x3 --seed 5 --paper letter")
      == CommandResult { stdout: "{name}-front.svg\n{name}-back.svg\n{name}-key.svg\n" }
    expect read_file("party/games/{name}-front.svg") == sheet_page.draw(made, :front, :letter)
    expect read_file("party/games/{name}-back.svg") == sheet_page.draw(made, :back, :letter)
    expect read_file("party/games/{name}-key.svg") == key_page.draw(made, :letter)
  })
}

test "the saved key says to fold behind only as often as it has to" with scenarios {
  (options, name, behind) = each(
    ("--grade hard --size 4x4 --seed 1", "hard-4x4-1-a4", 1),
    ("--grade medium --size 3x4 --seed 1", "medium-3x4-1-a4", 1),
    ("--grade easy --size 2x2 --seed 4", "easy-2x2-4-a4", 0),
    ("--grade hard --size 4x5 --seed 1 --paper letter", "hard-4x5-1-letter", 1),
    ("--grade easy --size 3x3 --seed 1", "easy-3x3-1-a4", 2),
  )

  with_tool(() => {
    expect run_command("party {options}")
      == CommandResult { stdout: "{name}-front.svg\n{name}-back.svg\n{name}-key.svg\n" }
    key = read_file("party/{name}-key.svg") else panic("no key")
    expect key.count(" behind.<") == behind
  })
}

test "each grade has its usual size" with scenarios {
  (grade, size) = each(("easy", "3x3"), ("medium", "3x4"), ("hard", "4x4"))
  with_tool(() => {
    expect run_command("out --grade {grade} --seed 1").stdout.starts_with("{grade}-{size}-1-a4-")
  })
}

test "a seed that the command chose makes the same puzzle again" with scenarios {
  with_tool(() => {
    first = run_command("first")
    name = first.stdout.lines()[0]
    ["medium", "3x4", seed, "a4", "front.svg"] = name.split('-').list() else panic("got {name}")
    expect run_command("second --seed {seed}") == first
    expect read_file("first/{name}") is not none
    expect read_file("second/{name}") == read_file("first/{name}")
  })
}

test "a run replaces only the pages of the same puzzle on the same paper" with scenarios {
  runs = [
    "--grade easy --size 2x3 --seed 1",
    "--grade medium --size 2x3 --seed 1",
    "--grade easy --size 3x2 --seed 1",
    "--grade easy --size 2x3 --seed -1",
    "--grade easy --size 2x3 --seed 1 --paper letter",
  ]

  with_tool(() => {
    var saved = Map<Text, Text>()
    for options in runs {
      for name in run_command("party {options}").stdout.lines() {
        saved[name] = read_file("party/{name}") else panic("no {name}")
      }
    }

    expect saved.size == 3 * runs.size
    write_file("party/easy-2x3-1-a4-key.svg", "spoiled")
    expect run_command("party {runs[0]}").exit_code == 0
    for name, page in saved { expect read_file("party/{name}") == page }
  })
}

test "all three pages are saved even if nobody reads their names" with scenarios {
  with_tool(() => {
    command = start_command("party --seed 1")
    command.close_output()
    expect command.wait_for_exit(10s) == 141

    names = run_command("read --seed 1").stdout.lines()
    expect names.size == 3
    for name in names { expect read_file("party/{name}") == read_file("read/{name}") }
  })
}

test "a full disk ends the run with 1, and no page is said to be saved" with scenarios {
  with_tool(() => {
    scenarios.set_disk_fault(:full)
    result = run_command("party --grade easy")
    expect result.exit_code == 1 and result.stdout == ""
  })
}

test "a run that can't save its key names no page" with scenarios {
  key = "party/medium-3x4-1-a4-key.svg"
  with_tool(() => {
    write_file("{key}/notes", "a folder has the key's name")
    expect run_command("party --seed 1")
      == CommandResult { exit_code: 1, stderr: "fold-pages: \"{key}\": it's a folder\n" }
  })
}

test "refuses an unknown grade, paper or option, and a seed that isn't a number" with scenarios {
  option = each("--grade fiendish", "--paper a3", "--colour red", "--seed one")
  with_tool(() => {
    result = run_command("out {option}")
    expect result.exit_code == 2 and result.stdout == ""
  })
}

test "refuses a size that isn't a small grid" with scenarios {
  size = each("1x4", "6x2", "3", "3x", "3x4x5", "99999999999999999999x2")
  with_tool(() => {
    result = run_command("out --size {size}")
    expect result.exit_code == 2 and result.stderr.contains("each from 2 to 5")
  })
}

test "says when there's no such puzzle, or nowhere to save it" with scenarios {
  with_tool(() => {
    expect run_command("out --grade hard --size 2x4") == CommandResult {
      exit_code: 2,
      stderr: "fold-pages: no 2x4 sheet is hard; try 3x3 or larger\n",
    }

    expect run_command("taken --grade easy")
      == CommandResult { exit_code: 1, stderr: "fold-pages: \"taken\": it isn't a folder\n" }
  })
}
