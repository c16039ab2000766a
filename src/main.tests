// Tests the options, and the pages of a single puzzle. The command's other tests are in
// sets.tests, example.tests and saving.tests, and all of them use the helpers here.
import server/scenarios { CommandResult, read_file, run_command }
import ./key
import ./reader { between }
import ./samples
import ./sheet

// Runs the real main on a simulated machine.
pub fn with_tool(scene: fn()) {
  scenarios.run(main, autostart: false, files: [("notes", "not a folder")], scene)
}

pub fn saved(name: Str) -> Text { read_file(name) else panic("{name} wasn't saved") }

pub fn files_in(folder: Str) -> List<Text> {
  var names = List<Text>()
  scenarios.main_host().edit_disk(disk => {
    names = disk.files.keys().filter(name => name.contains("{folder}/"))
  })

  names
}

// A town's two files, in the order in which they're saved. `town` is like "5x5-r2-1".
pub fn pages_of(town: Str) -> List<Text> { ["town-{town}-key.svg", "town-{town}-sheet.svg"] }

pub fn printed(folder: Str, names: [Text]) -> Text {
  names.map(name => "{folder}/{name}\n").join("")
}

// The foot is a command, and this leaves out the program's name.
pub fn options_at_foot(page: Str) -> Text { between(page, ">districts ", "<")[0] }

test "the default is five districts of five with two rivers, in the current folder" with scenarios {
  with_tool(() => {
    expect run_command("--seed 3")
      == CommandResult { stdout: "./town-5x5-r2-3-key.svg\n./town-5x5-r2-3-sheet.svg\n" }
  })
}

test "-o makes every folder in its path, and 0 is a seed like any other" with scenarios {
  names = pages_of("5x5-r2-0")
  with_tool(() => {
    expect run_command("-o period2/maps --seed 0")
      == CommandResult { stdout: printed("period2/maps", names) }
    for name in names { expect saved("period2/maps/{name}").contains(">Town 0<") }
  })
}

test "it saves the pages of the puzzle that the options name" with scenarios {
  options = "--districts 3 --size 5 --rivers 1 --seed 7"
  puzzle = samples.make(3, 5, rivers: 1, seed: 7)
  name = "class/town-3x5-r1-7"
  with_tool(() => {
    expect run_command("{options} --out class")
      == CommandResult { stdout: "{name}-key.svg\n{name}-sheet.svg\n" }
    expect saved("{name}-key.svg") == key.draw(puzzle, 7, "districts {options}")
    expect saved("{name}-sheet.svg")
      == sheet.draw(puzzle.town, puzzle.households, 7, "districts {options}")
  })
}

test "the saved pages give their own puzzle's rules and number to win" with scenarios {
  set_time_limit(120s)
  (options, name, has_river, to_win, has_ties) = each(
    ("--seed 1", "5x5-r2-1", true, 3, false),
    ("--rivers 1 --seed 1", "5x5-r1-1", true, 3, false),
    ("--districts 3 --size 3 --rivers 0 --seed 1", "3x3-r0-1", false, 2, false),
    ("--districts 6 --size 6 --seed 1", "6x6-r2-1", true, 4, true),
    ("--districts 5 --size 6 --rivers 3 --seed 7", "5x6-r3-7", true, 3, true),
    ("--districts 7 --size 4 --seed 1", "7x4-r2-1", true, 4, true),
    ("--districts 4 --size 5 --seed 1", "4x5-r2-1", true, 3, false),
  )
  with_tool(() => {
    expect run_command(options) == CommandResult { stdout: printed(".", pages_of(name)) }

    sheet_page = saved("town-{name}-sheet.svg")
    expect sheet_page.contains("wins at least {to_win} of them")
    expect sheet_page.contains("A district can cross a river only at a bridge.") == has_river
    expect sheet_page.contains("A river may run through a district") == has_river

    key_page = saved("town-{name}-key.svg")
    expect key_page.contains("The only way that Purple wins {to_win} or more")
    expect key_page.contains("One way that Gold wins {to_win} or more")
    expect key_page.contains("Beating Gold with fewer than {to_win} districts") == has_ties
  })
}

test "--level saves the first puzzle of that level, under its own seed" with scenarios {
  with_tool(() => {
    expect run_command("--level easy --seed 7")
      == CommandResult { stdout: "./town-5x5-r2-13-key.svg\n./town-5x5-r2-13-sheet.svg\n" }
    expect run_command("--seed 13 --out alone").exit_code == 0
    expect files_in("alone").size == 2
    for page in pages_of("5x5-r2-13") {
      expect saved(page) == saved("alone/{page}")
      expect saved(page).contains(">Town 13<") and saved(page).contains(" --seed 13<")
    }
  })
}

test "a town that can't be made is refused" with scenarios {
  (options, reason) = each(
    ("--districts 4 --size 4", "takes 9 of the 16 households"),
    ("--districts 2", "--districts"),
    ("--size 8", "--size"),
    ("--rivers 4", "--rivers"),
    ("--seed -1", "--seed"),
    ("--level any", "--level"),
    ("--count 0", "--count"),
    ("--count 41", "--count"),
    ("--count 41 --seed 1", "--count"),
    ("--count some", "--count"),
    ("--example=yes", "--example"),
    ("--districts 4 --size 4 --example", "takes 9 of the 16 households"),
    ("--districts 4 --size 4 --count 2", "takes 9 of the 16 households"),
    ("--districts 4 --size 4 --rivers 0 --level easy", "takes 9 of the 16 households"),
    (
      "--districts 4 --size 6 --rivers 0 --level easy --seed 1",
      "no smaller party can win this town, since that takes 12 of the 24 households",
    ),
    ("--districts 7 --size 7 --rivers 0 --level easy --seed 1", "with no rivers is hard"),
    ("--districts 3 --size 3 --rivers 0 --level hard", "with no rivers is medium"),
  )
  with_tool(() => {
    result = run_command(options)
    expect result.exit_code == 2 and result.stdout == ""
    expect result.stderr.lines()[0].contains(reason)
  })
}

// Of the first 100,000 seeds for this town, this is the only one whose 1,000 maps all fail.
test "a seed that makes no puzzle is reported, and nothing is saved" with scenarios {
  with_tool(() => {
    expect run_command("--districts 3 --size 3 --rivers 3 --seed 89761") == CommandResult {
      exit_code: 1,
      stderr: "districts: found no puzzle for seed 89761. Try another\n",
    }

    for page in pages_of("3x3-r3-89761") { expect read_file(page) is none }
  })
}
