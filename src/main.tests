// These tests run the real main on a simulated machine.
import server/scenarios { CommandResult, read_file, run_command, write_file }
import ./reader { between }

fn with_tool(scene: fn()) {
  scenarios.run(main, autostart: false, files: [("notes", "not a folder")], scene)
}

test "it saves the pages of the puzzle that the options name" with scenarios {
  options = "--districts 3 --size 5 --rivers 1 --seed 7"
  puzzle =
    maker.make(Recipe { shape: Shape { districts: 3, district_size: 5 }, rivers: 1, seed: 7 })
  name = "class/town-3x5-r1-7"
  with_tool(() => {
    expect run_command("{options} --out class")
      == CommandResult { stdout: "{name}-key.svg\n{name}-sheet.svg\n" }
    expect read_file("{name}-key.svg") == key.draw(puzzle, 7, "districts {options}")
    expect read_file("{name}-sheet.svg")
      == sheet.draw(puzzle.town, puzzle.households, 7, "districts {options}")
  })
}

test "a town that can't be made is refused" with scenarios {
  (options, reason) = each(
    ("--districts 4 --size 4", "takes 9 of the 16 households"),
    ("--districts 2", "--districts"),
    ("--size 8", "--size"),
    ("--rivers 4", "--rivers"),
    ("--seed -1", "--seed"),
    ("--level any", "--level"),
    ("--count 0", "--count"),
    ("--count 41", "--count"),
    ("--count some", "--count"),
    ("--example=yes", "--example"),
    ("--districts 4 --size 4 --example", "takes 9 of the 16 households"),
    ("--districts 4 --size 4 --count 2", "takes 9 of the 16 households"),
    ("--districts 4 --size 4 --rivers 0 --level easy", "takes 9 of the 16 households"),
    ("--districts 7 --size 7 --rivers 0 --level easy --seed 1", "with no rivers is hard"),
    ("--districts 3 --size 3 --rivers 0 --level hard", "with no rivers is medium"),
  )
  with_tool(() => {
    result = run_command(options)
    expect result.exit_code == 2 and result.stdout == ""
    expect result.stderr.lines()[0].contains(reason)
  })
}

// Of the first 100,000 seeds for this town, this is the only one whose 1,000 maps all fail.
test "a seed that makes no puzzle is reported, and nothing is saved" with scenarios {
  with_tool(() => {
    expect run_command("--districts 3 --size 3 --rivers 3 --seed 89761") == CommandResult {
      exit_code: 1,
      stderr: "districts: found no puzzle for seed 89761. Try another\n",
    }

    for page in ["key", "sheet"] { expect read_file("town-3x3-r3-89761-{page}.svg") is none }
  })
}

test "a page that can't be saved is reported" with scenarios {
  with_tool(() => {
    result = run_command("--size 3 --out notes")
    expect result.exit_code == 1 and result.stdout == "" and result.stderr.contains("notes")
  })
}

test "the default is five districts of five with two rivers, in the current folder" with scenarios {
  with_tool(() => {
    expect run_command("--seed 3")
      == CommandResult { stdout: "./town-5x5-r2-3-key.svg\n./town-5x5-r2-3-sheet.svg\n" }
  })
}

test "saving a puzzle again replaces its own pages, and no other puzzle's" with scenarios {
  other = each(
    "--districts 5 --size 3 --rivers 1 --seed 7",
    "--districts 3 --size 3 --rivers 1 --seed 7",
    "--districts 3 --size 5 --rivers 2 --seed 7",
    "--districts 3 --size 5 --rivers 1 --seed 8",
  )
  options = "--districts 3 --size 5 --rivers 1 --seed 7"
  pages = ["town-3x5-r1-7-key.svg", "town-3x5-r1-7-sheet.svg"]
  with_tool(() => {
    for page in pages { write_file(page, "old") }
    expect run_command(other).exit_code == 0
    for page in pages { expect read_file(page) == "old" }

    expect run_command(options).exit_code == 0
    for page in pages {
      expect (read_file(page) else "").contains(">districts {options}<")
    }
  })
}

test "a sheet isn't saved without its key" with scenarios {
  scenarios.run(main, autostart: false, files: [("town-5x3-r2-1-key.svg/in the way", "")], () => {
    result = run_command("--size 3 --seed 1")
    expect result.exit_code == 1 and result.stderr.contains("key.svg")
    expect read_file("town-5x3-r2-1-sheet.svg") is none
  })
}

test "the saved pages give their own puzzle's rules and number to win" with scenarios {
  set_time_limit(120s)
  (options, name, has_river, to_win, has_ties) = each(
    ("--seed 1", "5x5-r2-1", true, 3, false),
    ("--rivers 1 --seed 1", "5x5-r1-1", true, 3, false),
    ("--districts 3 --size 3 --rivers 0 --seed 1", "3x3-r0-1", false, 2, false),
    ("--districts 6 --size 6 --seed 1", "6x6-r2-1", true, 4, true),
    ("--districts 5 --size 6 --rivers 3 --seed 7", "5x6-r3-7", true, 3, true),
    ("--districts 7 --size 4 --seed 1", "7x4-r2-1", true, 4, true),
    ("--districts 4 --size 5 --seed 1", "4x5-r2-1", true, 3, false),
  )
  with_tool(() => {
    expect run_command(options)
      == CommandResult { stdout: "./town-{name}-key.svg\n./town-{name}-sheet.svg\n" }

    sheet_page = read_file("town-{name}-sheet.svg") else panic("no sheet")
    expect sheet_page.contains("wins at least {to_win} of them")
    expect sheet_page.contains("A district can cross a river only at a bridge.") == has_river
    expect sheet_page.contains("A river may run through a district") == has_river

    key_page = read_file("town-{name}-key.svg") else panic("no key")
    expect key_page.contains("The only way that Purple wins {to_win} or more")
    expect key_page.contains("One way that Gold wins {to_win} or more")
    expect key_page.contains("Beating Gold with fewer than {to_win} districts") == has_ties
  })
}

fn saved(name: Str) -> Text { read_file(name) else panic("{name} wasn't saved") }

fn files_in(folder: Str) -> List<Text> {
  var names = List<Text>()
  scenarios.main_host().edit_disk(disk => {
    names = disk.files.keys().filter(name => name.contains("{folder}/"))
  })

  names
}

test "--level saves the first puzzle of that level, under its own seed" with scenarios {
  with_tool(() => {
    expect run_command("--level easy --seed 7")
      == CommandResult { stdout: "./town-5x5-r2-13-key.svg\n./town-5x5-r2-13-sheet.svg\n" }
    expect run_command("--seed 13 --out alone").exit_code == 0
    expect files_in("alone").size == 2
    for page in ["town-5x5-r2-13-key.svg", "town-5x5-r2-13-sheet.svg"] {
      expect saved(page) == saved("alone/{page}")
      expect saved(page).contains(">Town 13<") and saved(page).contains(" --seed 13<")
    }
  })
}

test "a search that falls short says how far it got and what to try, and saves nothing"
    with scenarios {
  (options, message) = each(
    (
      "--districts 3 --size 3 --level hard --seed 1",
      "0 of 1 puzzles before 200 seeds in a row were skipped. Try another size or number of rivers",
    ),
    (
      "--districts 3 --size 3 --level hard --seed 18446744073709551615",
      "0 of 1 puzzles before the seeds ran out. Try a lower --seed",
    ),
    (
      "--districts 3 --size 3 --rivers 0 --count 9 --seed 1",
      "8 of 9 puzzles before 200 seeds in a row were skipped."
        + " Try --seed 1 --count 8, or another size or number of rivers",
    ),
    (
      "--districts 7 --size 3 --rivers 0 --count 32 --seed 1",
      "30 of 32 puzzles before 200 seeds in a row were skipped."
        + " Try --seed 1 --count 30, or another size or number of rivers",
    ),
    (
      "--districts 3 --size 3 --rivers 0 --level medium --count 9 --seed 500",
      "8 of 9 puzzles before 200 seeds in a row were skipped."
        + " Try --seed 500 --count 8, or another size or number of rivers",
    ),
    (
      "--count 3 --seed 18446744073709551614",
      "2 of 3 puzzles before the seeds ran out. Try a lower --seed",
    ),
    (
      "--count 2 --seed 18446744073709551615",
      "1 of 2 puzzles before the seeds ran out. Try a lower --seed",
    ),
  )
  with_tool(() => {
    expect run_command("{options} --out class")
      == CommandResult { exit_code: 1, stderr: "districts: found only {message}\n" }
    expect files_in("class") == []
  })
}

test "the advice after a short set gives a seed that the program picked" with scenarios {
  with_tool(() => {
    result = run_command("--districts 3 --size 3 --rivers 0 --count 40")
    expect result.exit_code == 1 and result.stdout == ""
    expect result.stderr.contains("skipped. Try --seed ")
  })
}

// None of these can fill a set of 40, and how far it gets depends on the first seed.
test "doing as the advice says makes the set, whether the seed was typed or picked" with scenarios {
  set_time_limit(120s)
  options = each(
    "--districts 3 --size 3 --rivers 1",
    "--districts 3 --size 5",
    "--districts 7 --size 3 --rivers 0",
    "--districts 6 --size 3 --rivers 1 --level easy",
    "--districts 3 --size 7 --rivers 1 --level easy --example",
  )
  with_tool(() => {
    // Each run without a seed picks another.
    for seed in [" --seed 4000000000", "", "", ""] {
      message = run_command("{options}{seed} --count 40").stderr
      [found] = between(message, "found only ", " of 40") else panic("the set wasn't short")
      [advice] = between(message, "Try ", ", or another") else panic("no count was advised")
      result = run_command("{options}{seed} {advice}")
      expect (result.exit_code, result.stderr) == (0, "")
      expect "{result.stdout.count("-sheet.svg")}" == found
    }
  })
}

// `towns` begins each file's name, and `set` ends the names of the set's two.
data SetCase { options: Text, towns: Text, set: Text, seeds: List<Int> }

// A printed page of answers relies on these seeds, so if they change, mend the code.
fn each_set() -> SetCase {
  (options, towns, set, seeds): (Str, Str, Str, List<Int>) = each(
    ("--count 6 --seed 310", "5x5-r2", "310-any-6", [310, 311, 312, 313, 314, 316]),
    ("--level medium --count 3 --seed 27", "5x5-r2", "27-medium-3", [27, 28, 30]),
    ("--level hard --count 2 --seed 222", "5x5-r2", "222-hard-2", [222, 227]),
    ("--level easy --count 1 --seed 7", "5x5-r2", "7-easy-1", [13]),
    (
      "--districts 3 --size 3 --rivers 0 --count 8 --seed 1",
      "3x3-r0",
      "1-any-8",
      [1, 2, 3, 4, 6, 7, 9, 24],
    ),
    (
      "--districts 3 --size 3 --rivers 0 --level medium --seed 500 --count 8",
      "3x3-r0",
      "500-medium-8",
      [500, 501, 502, 503, 506, 507, 510, 516],
    ),
    (
      "--districts 3 --size 3 --rivers 3 --count 2 --seed 89760",
      "3x3-r3",
      "89760-any-2",
      [89760, 89762],
    ),
    ("--districts 3 --size 3 --rivers 3 --count 1 --seed 89761", "3x3-r3", "89761-any-1", [89762]),
  )
  SetCase { options, towns, set, seeds }
}

fn SetCase.files(self) -> List<Text> {
  var names = List<Text>()
  for seed in @seeds {
    for page in ["key", "sheet"] { names.push("town-{@towns}-{seed}-{page}.svg") }
  }

  for pages in ["answers", "sheets"] { names.push("set-{@towns}-{@set}-{pages}.html") }
  names
}

fn printed(folder: Str, names: [Text]) -> Text { names.map(name => "{folder}/{name}\n").join("") }

fn command_at_foot(page: Str) -> Text { between(page, ">districts ", "<")[0] }

test "--count saves each puzzle just as it's saved alone, and then the set's files" with scenarios {
  case = each_set()
  names = case.files()
  with_tool(() => {
    expect run_command(case.options) == CommandResult { stdout: printed(".", names) }
    for pair in names[..names.size - 2].chunks(2) {
      expect run_command("{command_at_foot(saved(pair[1]))} --out alone")
        == CommandResult { stdout: printed("alone", pair) }
      for name in pair { expect saved(name) == saved("alone/{name}") }
    }
  })
}

test "the file of sheets has each sheet in order, and nothing else" with scenarios {
  case = each_set()
  with_tool(() => {
    expect run_command(case.options).exit_code == 0
    file = saved("set-{case.towns}-{case.set}-sheets.html")
    sheets = case.seeds.map(seed => saved("town-{case.towns}-{seed}-sheet.svg"))
    expect between(file, "<body>\n", "</body>") == [sheets.join("")]
    for word in [
      "easy", "medium", "hard", "evel", "ways", "patch", "href", "src=", "url(", "@import",
    ] {
      expect not file.contains(word)
    }
  })
}

test "the file of answers has each town in order, and a command that makes the set again"
    with scenarios {
  case = each_set()
  with_tool(() => {
    expect run_command(case.options).exit_code == 0
    file = saved("set-{case.towns}-{case.set}-answers.html")
    expect between(file, ">Town ", "<") == case.seeds.map(seed => "{seed}")
    feet = between(file, "<svg xmlns", "<svg xmlns").map(page => command_at_foot(page))
    expect feet == List.filled(case.seeds.size.ceil_div(6), feet[0])

    expect run_command("{feet[0]} --out again")
      == CommandResult { stdout: printed("again", case.files()) }
    for name in case.files() { expect saved(name) == saved("again/{name}") }
  })
}

// Unless a file says otherwise, a browser takes upright paper, and shrinks a page to fit inside
// margins of its own. Only a sheet's own file leaves it at that.
test "each file prints on letter paper that lies as its pages do" with scenarios {
  (case, example) = (each_set(), each("", " --example"))
  with_tool(() => {
    expect run_command("{case.options}{example}").exit_code == 0
    for name in case.files() {
      file = saved(name)
      asked = between(file, `@page { size: `, "; margin: 0 }")
      for page in between(file, "<svg xmlns", ">") {
        if page.contains(`width="11in" height="8.5in"`) {
          expect asked == ["letter landscape"]
        } else {
          expect page.contains(`width="8.5in" height="11in"`)
          expect asked == if name.ends_with("-sheet.svg") { [] } else { ["letter"] }
        }
      }
    }
  })
}

fn set_of_two() -> SetCase {
  SetCase { options: "--count 2 --seed 310", towns: "5x5-r2", set: "310-any-2", seeds: [310, 311] }
}

test "a set stops at the first file that can't be saved" with scenarios {
  case = set_of_two()
  (names, blocked) = (case.files(), each(0..6))
  scenarios.run(main, autostart: false, files: [("class/{names[blocked]}/in the way", "")], () => {
    result = run_command("{case.options} --out class")
    expect result.exit_code == 1 and result.stderr.contains(names[blocked])
    expect result.stdout == printed("class", names[..blocked])
    for at, name in names {
      expect (read_file("class/{name}") is not none) == (at < blocked)
    }
  })
}

test "wherever access is denied, the message names the path and says what to try" with scenarios {
  case = set_of_two()
  denied = each(["class"] + case.files().map(name => "class/{name}"))
  with_tool(() => {
    scenarios.main_host().edit_disk(disk => { disk.denied = [denied] })
    result = run_command("{case.options} --out class")
    expect result.exit_code == 1
    expect result.stderr
      == "districts: \"{denied}\": access is denied."
        + " If the path goes through a link, name the real folder\n"
  })
}

test "any other failure to save gives just the path and the reason" with scenarios {
  (folder, message) = each(
    ("notes", `"notes": it isn't a folder`),
    ("blocked", `"blocked/town-5x5-r2-4-key.svg": it's a folder`),
    (".", `"./town-5x5-r2-4-key.svg": the disk is full`),
  )
  with_tool(() => {
    write_file("blocked/town-5x5-r2-4-key.svg/in the way", "")
    if folder == "." {
      scenarios.main_host().edit_disk(disk => { disk.free_bytes = 0 })
    }

    expect run_command("--seed 4 --out {folder}")
      == CommandResult { exit_code: 1, stderr: "districts: {message}\n" }
  })
}

// Each square is its row and then its column, counted from 1.
fn example_on(sheet_page: Str) -> (List<Int>, List<Text>) {
  squares = reader.gray_homes(sheet_page).map(home => 10 * (home.y + 1) + home.x + 1)
  (squares.sorted(), between(sheet_page, ">The gray district is only an example. ", "<"))
}

test "--example shades district A of the key's second division" with scenarios {
  (options, town, squares, words): (Str, Str, List<Int>, Text) = each(
    (
      "--example --seed 1",
      "5x5-r2-1",
      [11, 12, 21, 22, 23],
      "With 2 Purple and 3 Gold, Gold wins it.",
    ),
    (
      "--seed 7 --example",
      "5x5-r2-7",
      [11, 21, 22, 31, 32],
      "With 2 Purple and 3 Gold, Gold wins it.",
    ),
    (
      "--districts 5 --size 4 --seed 38 --example",
      "5x4-r2-38",
      [11, 12, 13, 14],
      "With 2 Purple and 2 Gold, it's a tie.",
    ),
    (
      "--districts 3 --size 3 --rivers 0 --seed 3 --example",
      "3x3-r0-3",
      [11, 21, 31],
      "With 1 Purple and 2 Gold, Gold wins it.",
    ),
  )
  with_tool(() => {
    expect run_command(options)
      == CommandResult { stdout: "./town-{town}-key.svg\n./town-{town}-sheet.svg\n" }
    expect example_on(saved("town-{town}-sheet.svg")) == (squares, [words])
  })
}

// District A is 11 12 21 22 31 in both of this town's divisions.
test "--example shades district B where the answer has district A too" with scenarios {
  with_tool(() => {
    expect run_command("--seed 4 --example").exit_code == 0
    expect example_on(saved("town-5x5-r2-4-sheet.svg"))
      == ([32, 41, 42, 51, 52], ["With 1 Purple and 4 Gold, Gold wins it."])
  })
}

test "a sheet says that its gray district isn't a head start" with scenarios {
  (options, town, squares, words): (Str, Str, List<Int>, Text) = each(
    (
      "--example --districts 3 --size 7 --rivers 3 --seed 5",
      "3x7-r3-5",
      [26, 32, 33, 34, 35, 36, 37],
      "With 6 Purple and 1 Gold, Purple wins it.",
    ),
    (
      "--example --seed 4",
      "5x5-r2-4",
      [32, 41, 42, 51, 52],
      "With 1 Purple and 4 Gold, Gold wins it.",
    ),
  )
  with_tool(() => {
    expect run_command(options)
      == CommandResult { stdout: "./town-{town}-key.svg\n./town-{town}-sheet.svg\n" }
    page = saved("town-{town}-sheet.svg")
    expect example_on(page) == (squares, [words])
    expect reader.wording(page)
      .has("It isn't a head start. Draw your own districts as if it weren't there.")
  })
}

test "a set's file of sheets has the examples too" with scenarios {
  set_time_limit(120s)
  largest = "18446744073709551615"
  (options, towns, set, examples): (Text, Str, Text, List<(Text, List<Int>, Text)>) = each(
    (
      "--level medium --count 3 --seed 15",
      "5x5-r2",
      "15-medium-3",
      [
        ("15", [11, 12, 13, 21, 22], "With 2 Purple and 3 Gold, Gold wins it."),
        ("16", [11, 12, 13, 21, 22], "With 3 Purple and 2 Gold, Purple wins it."),
        ("17", [11, 21, 31, 41, 51], "With 3 Purple and 2 Gold, Purple wins it."),
      ],
    ),
    (
      "--districts 7 --size 7 --rivers 3 --count 1 --seed {largest}",
      "7x7-r3",
      "{largest}-any-1",
      [(largest, [11, 12, 21, 22, 31, 32, 33], "With 1 Purple and 6 Gold, Gold wins it.")],
    ),
  )
  with_tool(() => {
    result = run_command("{options} --example --out class")
    var names = List<Text>(), sheets = ""
    for (seed, squares, words) in examples {
      names += ["town-{towns}-{seed}-key.svg", "town-{towns}-{seed}-sheet.svg"]
      page = saved("class/town-{towns}-{seed}-sheet.svg")
      expect example_on(page) == (squares, [words])
      sheets += page
    }

    names += ["set-{towns}-{set}-answers.html", "set-{towns}-{set}-sheets.html"]
    expect result == CommandResult { stdout: printed("class", names) }
    expect between(saved("class/set-{towns}-{set}-sheets.html"), "<body>\n", "</body>") == [sheets]
  })
}

// Leaves out the frame too, which moves down to make room for the example's lines.
fn without_shading(map: Str) -> Text {
  view = map.cut_text("viewBox").1 else panic("no view")
  (below, some(rest)) = view.cut_text(`<g class="shading"`) else return view
  "{below}{rest.cut_text("</g>").1 else panic("an unfinished group")}"
}

test "--example ends every foot, and changes no seed, town, key or answer" with scenarios {
  case = each_set()
  names = case.files()
  with_tool(() => {
    expect run_command("{case.options} --out plain").exit_code == 0
    expect run_command("{case.options} --example") == CommandResult { stdout: printed(".", names) }
    for name in names {
      (plain, file) = (saved("plain/{name}"), saved(name))
      expect not plain.contains("example") and not plain.contains("shading")
      expect between(file, ">districts ", "<")
        == between(plain, ">districts ", "<").map(command => "{command} --example")
      if name.contains("sheet") {
        expect reader.maps(file).map(map => without_shading(map))
          == reader.maps(plain).map(map => without_shading(map))
      } else {
        expect file.replace(" --example<", "<") == plain
      }
    }
  })
}

test "with --example, a foot's command makes the same pages again" with scenarios {
  case = each_set()
  names = case.files()
  with_tool(() => {
    expect run_command("{case.options} --example").exit_code == 0
    expect run_command("{command_at_foot(saved(names[names.size - 2]))} --out again").exit_code == 0
    for name in names { expect saved(name) == saved("again/{name}") }
    for pair in names[..names.size - 2].chunks(2) {
      expect run_command("{command_at_foot(saved(pair[1]))} --out alone").exit_code == 0
      for name in pair { expect saved(name) == saved("alone/{name}") }
    }
  })
}
