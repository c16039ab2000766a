// Tests what the command saves for a set, and what it says when a search falls short.
import server/scenarios { CommandResult, run_command }
import ./main { options_at_foot, files_in, printed, saved, with_tool }
import ./reader { between }

// `towns` begins each file's name, and `set` ends the names of the set's two.
pub data SetCase { options: Text, towns: Text, set: Text, seeds: List<u64> }

pub fn SetCase.pages_of(self, seed: u64) -> List<Text> { main.pages_of("{@towns}-{seed}") }
pub fn SetCase.sheet_of(self, seed: u64) -> Text { "town-{@towns}-{seed}-sheet.svg" }
pub fn SetCase.answers_file(self) -> Text { "set-{@towns}-{@set}-answers.html" }
pub fn SetCase.sheets_file(self) -> Text { "set-{@towns}-{@set}-sheets.html" }

// All that the set saves, in order.
pub fn SetCase.files(self) -> List<Text> {
  @seeds.flat_map(seed => @pages_of(seed)) + [@answers_file(), @sheets_file()]
}

// The command at the foot of each saved sheet makes that sheet and its key again, byte for byte.
pub fn SetCase.expect_each_town_is_made_alone(self) {
  for seed in @seeds {
    expect run_command("{options_at_foot(saved(@sheet_of(seed)))} --out alone")
      == CommandResult { stdout: printed("alone", @pages_of(seed)) }
    for name in @pages_of(seed) { expect saved(name) == saved("alone/{name}") }
  }
}

// And the command at the foot of the saved answers makes every file again.
pub fn SetCase.expect_it_is_made_again(self) {
  expect run_command("{options_at_foot(saved(@answers_file()))} --out again")
    == CommandResult { stdout: printed("again", @files()) }
  for name in @files() { expect saved(name) == saved("again/{name}") }
}

// A printed page of answers relies on these seeds, so if they change, mend the code.
pub fn each_set() -> SetCase {
  (options, towns, set, seeds): (Str, Str, Str, List<u64>) = each(
    ("--count 6 --seed 310", "5x5-r2", "310-any-6", [310, 311, 312, 313, 314, 316]),
    ("--level medium --count 3 --seed 27", "5x5-r2", "27-medium-3", [27, 28, 30]),
    ("--level hard --count 2 --seed 222", "5x5-r2", "222-hard-2", [222, 227]),
    ("--level easy --count 1 --seed 7", "5x5-r2", "7-easy-1", [13]),
    (
      "--districts 3 --size 3 --rivers 0 --count 8 --seed 1",
      "3x3-r0",
      "1-any-8",
      [1, 2, 3, 4, 6, 7, 9, 24],
    ),
    (
      "--districts 3 --size 3 --rivers 0 --level medium --seed 500 --count 8",
      "3x3-r0",
      "500-medium-8",
      [500, 501, 502, 503, 506, 507, 510, 516],
    ),
    (
      "--districts 3 --size 3 --rivers 3 --count 2 --seed 89760",
      "3x3-r3",
      "89760-any-2",
      [89760, 89762],
    ),
    ("--districts 3 --size 3 --rivers 3 --count 1 --seed 89761", "3x3-r3", "89761-any-1", [89762]),
  )
  SetCase { options, towns, set, seeds }
}

test "--count saves each puzzle just as it's saved alone, and then the set's files" with scenarios {
  case = each_set()
  with_tool(() => {
    expect run_command(case.options) == CommandResult { stdout: printed(".", case.files()) }
    case.expect_each_town_is_made_alone()
  })
}

test "the file of sheets has each sheet in order, and nothing else" with scenarios {
  case = each_set()
  with_tool(() => {
    expect run_command(case.options).exit_code == 0
    file = saved(case.sheets_file())
    sheets = case.seeds.map(seed => saved(case.sheet_of(seed)))
    expect between(file, "<body>\n", "</body>") == [sheets.join("")]
    for word in [
      "easy", "medium", "hard", "evel", "ways", "patch", "href", "src=", "url(", "@import",
    ] {
      expect not file.contains(word)
    }
  })
}

test "the file of answers has each town in order, and a command that makes the set again"
    with scenarios {
  case = each_set()
  with_tool(() => {
    expect run_command(case.options).exit_code == 0
    file = saved(case.answers_file())
    expect between(file, ">Town ", "<") == case.seeds.map(seed => "{seed}")
    feet = between(file, "<svg xmlns", "<svg xmlns").map(page => options_at_foot(page))
    expect feet == List.filled(case.seeds.size.ceil_div(6), feet[0])
    case.expect_it_is_made_again()
  })
}

// Unless a file says otherwise, a browser takes upright paper, and shrinks a page to fit inside
// margins of its own. Only a sheet's own file leaves it at that.
test "each file prints on letter paper that lies as its pages do" with scenarios {
  (case, example) = (each_set(), each("", " --example"))
  with_tool(() => {
    expect run_command("{case.options}{example}").exit_code == 0
    for name in case.files() {
      file = saved(name)
      asked = between(file, `@page { size: `, "; margin: 0 }")
      for page in between(file, "<svg xmlns", ">") {
        if page.contains(`width="11in" height="8.5in"`) {
          expect asked == ["letter landscape"]
        } else {
          expect page.contains(`width="8.5in" height="11in"`)
          expect asked == if name.ends_with("-sheet.svg") { [] } else { ["letter"] }
        }
      }
    }
  })
}

test "a search that falls short says how far it got and what to try, and saves nothing"
    with scenarios {
  (options, message) = each(
    (
      "--districts 3 --size 3 --level hard --seed 1",
      "0 of 1 puzzles before 200 seeds in a row were skipped. Try another size or number of rivers",
    ),
    (
      "--districts 3 --size 3 --level hard --seed 18446744073709551615",
      "0 of 1 puzzles before the seeds ran out. Try a lower --seed",
    ),
    (
      "--districts 3 --size 3 --rivers 0 --count 9 --seed 1",
      "8 of 9 puzzles before 200 seeds in a row were skipped."
        + " Try --seed 1 --count 8, or another size or number of rivers",
    ),
    (
      "--districts 7 --size 3 --rivers 0 --count 32 --seed 1",
      "30 of 32 puzzles before 200 seeds in a row were skipped."
        + " Try --seed 1 --count 30, or another size or number of rivers",
    ),
    (
      "--districts 3 --size 3 --rivers 0 --level medium --count 9 --seed 500",
      "8 of 9 puzzles before 200 seeds in a row were skipped."
        + " Try --seed 500 --count 8, or another size or number of rivers",
    ),
    (
      "--count 3 --seed 18446744073709551614",
      "2 of 3 puzzles before the seeds ran out. Try a lower --seed",
    ),
    (
      "--count 2 --seed 18446744073709551615",
      "1 of 2 puzzles before the seeds ran out. Try a lower --seed",
    ),
  )
  with_tool(() => {
    expect run_command("{options} --out class")
      == CommandResult { exit_code: 1, stderr: "districts: found only {message}\n" }
    expect files_in("class") == []
  })
}

test "the advice after a short set gives a seed that the program picked" with scenarios {
  with_tool(() => {
    result = run_command("--districts 3 --size 3 --rivers 0 --count 40")
    expect result.exit_code == 1 and result.stdout == ""
    expect result.stderr.contains("skipped. Try --seed ")
  })
}

// None of these can fill a set of 40, and how far it gets depends on the first seed.
test "doing as the advice says makes the set, whether the seed was typed or picked" with scenarios {
  set_time_limit(120s)
  options = each(
    "--districts 3 --size 3 --rivers 1",
    "--districts 3 --size 5",
    "--districts 7 --size 3 --rivers 0",
    "--districts 6 --size 3 --rivers 1 --level easy",
    "--districts 3 --size 7 --rivers 1 --level easy --example",
  )
  with_tool(() => {
    // Each run without a seed picks another.
    for seed in [" --seed 4000000000", "", "", ""] {
      message = run_command("{options}{seed} --count 40").stderr
      [found] = between(message, "found only ", " of 40") else panic("the set wasn't short")
      [advice] = between(message, "Try ", ", or another") else panic("no count was advised")
      result = run_command("{options}{seed} {advice}")
      expect (result.exit_code, result.stderr) == (0, "")
      expect "{result.stdout.count("-sheet.svg")}" == found
    }
  })
}
