// Tests what --example adds to the saved files, and what it leaves alone.
import server/scenarios { CommandResult, run_command }
import ./main { command_at_foot, printed, saved, with_tool }
import ./reader { between }
import ./sets { each_set }

// Each square is its row and then its column, counted from 1.
fn example_on(sheet_page: Str) -> (List<Int>, List<Text>) {
  squares = reader.gray_homes(sheet_page).map(home => 10 * (home.y + 1) + home.x + 1)
  (squares.sorted(), between(sheet_page, ">The gray district is only an example. ", "<"))
}

test "--example shades district A of the key's second division" with scenarios {
  (options, town, squares, words): (Str, Str, List<Int>, Text) = each(
    (
      "--example --seed 1",
      "5x5-r2-1",
      [11, 12, 21, 22, 23],
      "With 2 Purple and 3 Gold, Gold wins it.",
    ),
    (
      "--seed 7 --example",
      "5x5-r2-7",
      [11, 21, 22, 31, 32],
      "With 2 Purple and 3 Gold, Gold wins it.",
    ),
    (
      "--districts 5 --size 4 --seed 38 --example",
      "5x4-r2-38",
      [11, 12, 13, 14],
      "With 2 Purple and 2 Gold, it's a tie.",
    ),
    (
      "--districts 3 --size 3 --rivers 0 --seed 3 --example",
      "3x3-r0-3",
      [11, 21, 31],
      "With 1 Purple and 2 Gold, Gold wins it.",
    ),
  )
  with_tool(() => {
    expect run_command(options)
      == CommandResult { stdout: "./town-{town}-key.svg\n./town-{town}-sheet.svg\n" }
    expect example_on(saved("town-{town}-sheet.svg")) == (squares, [words])
  })
}

// District A is 11 12 21 22 31 in both of this town's divisions.
test "--example shades district B where the answer has district A too" with scenarios {
  with_tool(() => {
    expect run_command("--seed 4 --example").exit_code == 0
    expect example_on(saved("town-5x5-r2-4-sheet.svg"))
      == ([32, 41, 42, 51, 52], ["With 1 Purple and 4 Gold, Gold wins it."])
  })
}

test "a sheet says that its gray district isn't a head start" with scenarios {
  (options, town, squares, words): (Str, Str, List<Int>, Text) = each(
    (
      "--example --districts 3 --size 7 --rivers 3 --seed 5",
      "3x7-r3-5",
      [26, 32, 33, 34, 35, 36, 37],
      "With 6 Purple and 1 Gold, Purple wins it.",
    ),
    (
      "--example --seed 4",
      "5x5-r2-4",
      [32, 41, 42, 51, 52],
      "With 1 Purple and 4 Gold, Gold wins it.",
    ),
  )
  with_tool(() => {
    expect run_command(options)
      == CommandResult { stdout: "./town-{town}-key.svg\n./town-{town}-sheet.svg\n" }
    page = saved("town-{town}-sheet.svg")
    expect example_on(page) == (squares, [words])
    expect reader.wording(page)
      .has("It isn't a head start. Draw your own districts as if it weren't there.")
  })
}

test "a set's file of sheets has the examples too" with scenarios {
  set_time_limit(120s)
  largest = "18446744073709551615"
  (options, towns, set, examples): (Text, Str, Text, List<(Text, List<Int>, Text)>) = each(
    (
      "--level medium --count 3 --seed 15",
      "5x5-r2",
      "15-medium-3",
      [
        ("15", [11, 12, 13, 21, 22], "With 2 Purple and 3 Gold, Gold wins it."),
        ("16", [11, 12, 13, 21, 22], "With 3 Purple and 2 Gold, Purple wins it."),
        ("17", [11, 21, 31, 41, 51], "With 3 Purple and 2 Gold, Purple wins it."),
      ],
    ),
    (
      "--districts 7 --size 7 --rivers 3 --count 1 --seed {largest}",
      "7x7-r3",
      "{largest}-any-1",
      [(largest, [11, 12, 21, 22, 31, 32, 33], "With 1 Purple and 6 Gold, Gold wins it.")],
    ),
  )
  with_tool(() => {
    result = run_command("{options} --example --out class")
    var names = List<Text>(), sheets = ""
    for (seed, squares, words) in examples {
      names += ["town-{towns}-{seed}-key.svg", "town-{towns}-{seed}-sheet.svg"]
      page = saved("class/town-{towns}-{seed}-sheet.svg")
      expect example_on(page) == (squares, [words])
      sheets += page
    }

    names += ["set-{towns}-{set}-answers.html", "set-{towns}-{set}-sheets.html"]
    expect result == CommandResult { stdout: printed("class", names) }
    expect between(saved("class/set-{towns}-{set}-sheets.html"), "<body>\n", "</body>") == [sheets]
  })
}

// Leaves out the frame too, which moves down to make room for the example's lines.
fn without_shading(map: Str) -> Text {
  view = map.cut_text("viewBox").1 else panic("no view")
  (below, some(rest)) = view.cut_text(`<g class="shading"`) else return view
  "{below}{rest.cut_text("</g>").1 else panic("an unfinished group")}"
}

test "--example ends every foot, and changes no seed, town, key or answer" with scenarios {
  case = each_set()
  names = case.files()
  with_tool(() => {
    expect run_command("{case.options} --out plain").exit_code == 0
    expect run_command("{case.options} --example") == CommandResult { stdout: printed(".", names) }
    for name in names {
      (plain, file) = (saved("plain/{name}"), saved(name))
      expect not plain.contains("example") and not plain.contains("shading")
      expect between(file, ">districts ", "<")
        == between(plain, ">districts ", "<").map(command => "{command} --example")
      if name.contains("sheet") {
        expect reader.maps(file).map(map => without_shading(map))
          == reader.maps(plain).map(map => without_shading(map))
      } else {
        expect file.replace(" --example<", "<") == plain
      }
    }
  })
}

test "with --example, a foot's command makes the same pages again" with scenarios {
  case = each_set()
  names = case.files()
  with_tool(() => {
    expect run_command("{case.options} --example").exit_code == 0
    expect run_command("{command_at_foot(saved(names[names.size - 2]))} --out again").exit_code == 0
    for name in names { expect saved(name) == saved("again/{name}") }
    for pair in names[..names.size - 2].chunks(2) {
      expect run_command("{command_at_foot(saved(pair[1]))} --out alone").exit_code == 0
      for name in pair { expect saved(name) == saved("alone/{name}") }
    }
  })
}
