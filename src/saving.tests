// Tests which files the command replaces, and what it does when it can't save one.
import server/scenarios { CommandResult, read_file, run_command, write_file }
import ./main { pages_of, printed, saved, with_tool }
import ./sets { SetCase }

fn set_of_two() -> SetCase {
  SetCase { options: "--count 2 --seed 310", towns: "5x5-r2", set: "310-any-2", seeds: [310, 311] }
}

test "saving a puzzle again replaces its own pages, and no other puzzle's" with scenarios {
  other = each(
    "--districts 5 --size 3 --rivers 1 --seed 7",
    "--districts 3 --size 3 --rivers 1 --seed 7",
    "--districts 3 --size 5 --rivers 2 --seed 7",
    "--districts 3 --size 5 --rivers 1 --seed 8",
  )
  options = "--districts 3 --size 5 --rivers 1 --seed 7"
  pages = pages_of("3x5-r1-7")
  with_tool(() => {
    for page in pages { write_file(page, "old") }
    expect run_command(other).exit_code == 0
    for page in pages { expect read_file(page) == "old" }

    expect run_command(options).exit_code == 0
    for page in pages { expect saved(page).contains(">districts {options}<") }
  })
}

test "a set replaces an old page of the town that it finds" with scenarios {
  case = SetCase {
    options: "--level easy --count 1 --seed 7",
    towns: "5x5-r2",
    set: "7-easy-1",
    seeds: [13],
  }

  with_tool(() => {
    write_file("town-5x5-r2-13-key.svg", "old")
    expect run_command(case.options) == CommandResult { stdout: printed(".", case.files()) }
    expect saved("town-5x5-r2-13-key.svg").contains(">Town 13<")
  })
}

test "a sheet isn't saved without its key" with scenarios {
  with_tool(() => {
    write_file("town-5x3-r2-1-key.svg/in the way", "")
    result = run_command("--size 3 --seed 1")
    expect result.exit_code == 1 and result.stderr.contains("key.svg")
    expect read_file("town-5x3-r2-1-sheet.svg") is none
  })
}

test "a set stops at the first file that can't be saved" with scenarios {
  case = set_of_two()
  (names, blocked) = (case.files(), each(0..6))
  with_tool(() => {
    write_file("class/{names[blocked]}/in the way", "")
    expect run_command("{case.options} --out class") == CommandResult {
      exit_code: 1,
      stdout: printed("class", names[..blocked]),
      stderr: "districts: \"class/{names[blocked]}\": it's a folder\n",
    }

    for at, name in names {
      expect (read_file("class/{name}") is not none) == (at < blocked)
    }
  })
}

test "wherever access is denied, the message names the path and says what to try" with scenarios {
  case = set_of_two()
  denied = each(["class"] + case.files().map(name => "class/{name}"))
  with_tool(() => {
    scenarios.main_host().edit_disk(disk => { disk.denied = [denied] })
    result = run_command("{case.options} --out class")
    expect result.exit_code == 1
    expect result.stderr
      == "districts: \"{denied}\": access is denied."
        + " If the path goes through a link, name the real folder\n"
  })
}

test "any other failure to save gives just the path and the reason" with scenarios {
  (folder, message) = each(
    ("notes", `"notes": it isn't a folder`),
    ("blocked", `"blocked/town-5x5-r2-4-key.svg": it's a folder`),
    (".", `"./town-5x5-r2-4-key.svg": the disk is full`),
  )
  with_tool(() => {
    write_file("blocked/town-5x5-r2-4-key.svg/in the way", "")
    if folder == "." {
      scenarios.main_host().edit_disk(disk => { disk.free_bytes = 0 })
    }

    expect run_command("--seed 4 --out {folder}")
      == CommandResult { exit_code: 1, stderr: "districts: {message}\n" }
  })
}
