// These tests run the real main on a simulated machine.
import server/scenarios { CommandResult, read_file, run_command }

fn with_tool(scene: fn()) {
  scenarios.run(main, autostart: false, files: [("notes", "not a folder")], scene)
}

test "it saves the pages of the puzzle that the options name" with scenarios {
  options = "--districts 3 --size 5 --rivers 1 --seed 7"
  puzzle =
    maker.make(Recipe { shape: Shape { districts: 3, district_size: 5 }, rivers: 1, seed: 7 })
  name = "class/town-3x5-r1-7"
  with_tool(() => {
    expect run_command("{options} --out class")
      == CommandResult { stdout: "{name}-key.svg\n{name}-sheet.svg\n" }
    expect read_file("{name}-key.svg") == key.draw(puzzle, "districts {options}")
    expect read_file("{name}-sheet.svg")
      == sheet.draw(puzzle.town, puzzle.households, "districts {options}")
  })
}

test "a town that can't be made is refused" with scenarios {
  (options, reason) = each(
    ("--districts 4 --size 4", "takes 9 of the 16 households"),
    ("--districts 2", "--districts"),
    ("--size 8", "--size"),
    ("--rivers 4", "--rivers"),
    ("--seed -1", "--seed"),
  )
  with_tool(() => {
    result = run_command(options)
    expect result.exit_code == 2 and result.stdout == ""
    expect result.stderr.lines()[0].contains(reason)
  })
}

test "a page that can't be saved is reported" with scenarios {
  with_tool(() => {
    result = run_command("--size 3 --out notes")
    expect result.exit_code == 1 and result.stdout == "" and result.stderr.contains("notes")
  })
}
