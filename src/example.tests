// Tests what --example adds to the saved files, and what it leaves alone.
import server/scenarios { CommandResult, run_command }
import ./main { pages_of, printed, saved, with_tool }
import ./reader { between }
import ./sets { SetCase, each_set }

// Each square is its row and then its column, counted from 1.
fn expect_example(sheet_page: Str, squares: [Int], counts: Str) {
  gray = reader.gray_homes(sheet_page).map(home => 10 * (home.y + 1) + home.x + 1)
  expect gray.sorted() == squares
  expect between(sheet_page, ">The gray district is only an example. ", "<") == [counts]
  expect reader.wording(sheet_page)
    .has("It isn't a head start. Draw your own districts as if it weren't there.")
}

test "--example shades the first district of Gold's division that isn't in the answer"
    with scenarios {
  (options, town, squares, counts): (Str, Str, List<Int>, Str) = each(
    (
      "--example --seed 1",
      "5x5-r2-1",
      [11, 12, 21, 22, 23],
      "With 2 Purple and 3 Gold, Gold wins it.",
    ),
    (
      "--seed 7 --example",
      "5x5-r2-7",
      [11, 21, 22, 31, 32],
      "With 2 Purple and 3 Gold, Gold wins it.",
    ),
    (
      "--districts 5 --size 4 --seed 38 --example",
      "5x4-r2-38",
      [11, 12, 13, 14],
      "With 2 Purple and 2 Gold, it's a tie.",
    ),
    (
      "--districts 3 --size 3 --rivers 0 --seed 3 --example",
      "3x3-r0-3",
      [11, 21, 31],
      "With 1 Purple and 2 Gold, Gold wins it.",
    ),
    (
      "--example --districts 3 --size 7 --rivers 3 --seed 5",
      "3x7-r3-5",
      [26, 32, 33, 34, 35, 36, 37],
      "With 6 Purple and 1 Gold, Purple wins it.",
    ),
    // This is district B, since A is 11 12 21 22 31 in both of the town's divisions.
    (
      "--example --seed 4",
      "5x5-r2-4",
      [32, 41, 42, 51, 52],
      "With 1 Purple and 4 Gold, Gold wins it.",
    ),
  )
  with_tool(() => {
    expect run_command(options) == CommandResult { stdout: printed(".", pages_of(town)) }
    expect_example(saved("town-{town}-sheet.svg"), squares, counts)
  })
}

test "a set's file of sheets has the examples too" with scenarios {
  set_time_limit(120s)
  largest = u64.max_value()
  (case, examples): (SetCase, List<(List<Int>, Text)>) = each(
    (
      SetCase {
        options: "--level medium --count 3 --seed 15",
        towns: "5x5-r2",
        set: "15-medium-3",
        seeds: [15, 16, 17],
      },
      [
        ([11, 12, 13, 21, 22], "With 2 Purple and 3 Gold, Gold wins it."),
        ([11, 12, 13, 21, 22], "With 3 Purple and 2 Gold, Purple wins it."),
        ([11, 21, 31, 41, 51], "With 3 Purple and 2 Gold, Purple wins it."),
      ],
    ),
    (
      SetCase {
        options: "--districts 7 --size 7 --rivers 3 --count 1 --seed {largest}",
        towns: "7x7-r3",
        set: "{largest}-any-1",
        seeds: [largest],
      },
      [([11, 12, 21, 22, 31, 32, 33], "With 1 Purple and 6 Gold, Gold wins it.")],
    ),
  )
  with_tool(() => {
    expect run_command("{case.options} --example --out class")
      == CommandResult { stdout: printed("class", case.files()) }
    sheets = case.seeds.map(seed => saved("class/{case.sheet_of(seed)}"))
    for at, (squares, counts) in examples { expect_example(sheets[at], squares, counts) }
    expect between(saved("class/{case.sheets_file()}"), "<body>\n", "</body>") == [sheets.join("")]
  })
}

// The frames are left out too, since they move down to make room for the example's lines.
fn unshaded_maps(file: Str) -> List<Text> {
  reader.maps(file).map(map => {
    expect map.count(`class="shading"`) <= 1
    reader.unframed(map, "shading", _ => "")
  })
}

test "--example ends every foot, and changes no seed, town, key or answer" with scenarios {
  case = each_set()
  names = case.files()
  with_tool(() => {
    expect run_command("{case.options} --out plain").exit_code == 0
    expect run_command("{case.options} --example") == CommandResult { stdout: printed(".", names) }
    for name in names {
      (plain, file) = (saved("plain/{name}"), saved(name))
      expect not plain.contains("example") and not plain.contains("shading")
      expect between(file, ">districts ", "<")
        == between(plain, ">districts ", "<").map(command => "{command} --example")
      if name.contains("sheet") {
        expect unshaded_maps(file) == unshaded_maps(plain)
      } else {
        expect file.replace(" --example<", "<") == plain
      }
    }
  })
}

test "with --example, a foot's command makes the same pages again" with scenarios {
  case = each_set()
  with_tool(() => {
    expect run_command("{case.options} --example").exit_code == 0
    case.expect_it_is_made_again()
    case.expect_each_town_is_made_alone()
  })
}
