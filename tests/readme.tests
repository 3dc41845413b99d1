// Holds the tables of errors in README.md to what the package promises, and its first example and
// its recipes to code that's tested.
import listmath { Function, Level, Real }
import /reference/functions { every_function }
import ./row_helpers { all_row_versions }

const readme: [u8] = embed "../README.md"
const first_example: [u8] = embed "../demo/first.stet"
const recipes: [u8] = embed "../demo/sharing.stet"

data Promise { function: Text, level: Level, max_error: F64 }

// Returns the cells of the header of a section's table, and then of each of its rows.
fn error_table(title: Str) -> List<List<Text>> {
  text = readme.utf8_lossy()
  section = text.cut_text("## {title}").1 else panic("no such section")
  rows = section.cut_text("\n## ").0.lines().filter(line => line.starts_with("| "))
  rows.map(row => row.trim_chars("|").split('|').map(cell => copy cell.trim()))
}

// What the table promises in the columns from start to end, which are one type's levels.
fn documented(title: Str, start: Size, end: Size) -> List<Promise> {
  var promises = List<Promise>()
  for row in error_table(title)[1..] {
    for name in row[0].split_text("`, `") {
      function = name.trim_chars("`").trim_prefix(":").cut('(').0
      for i, cell in row[start..end] {
        if cell.is_empty() { continue }
        max_error = cell.to_float() else panic("a cell isn't a number")
        promises.push(Promise { function, level: Level.all[i], max_error })
      }
    }
  }

  promises
}

fn offered<T: Real>() -> List<Promise> {
  functions = every_function<T>(exponents: [2.2], edges: [(0.0, 1.0)])
  functions.flat_map(function => listmath.versions(function)).map(version => Promise {
    function: "{version.function}".cut('(').0,
    level: version.level,
    max_error: version.max_error,
  })
}

fn offered_for_rows<T: Real>() -> List<Promise> {
  all_row_versions<T>().map(version => Promise {
    function: version.function.name,
    level: version.level,
    max_error: version.max_error,
  })
}

fn expect_table(title: Str, f64: [Promise], f32: [Promise]) {
  expect error_table(title)[0].join("|")
    == "Function|F64 rough|fair|single|fine|double|F32 rough|fair|single"
  expect error_table(title).all(row => row.size == 9)
  expect documented(title, 1, 6) == f64
  expect documented(title, 6, 9) == f32
}

test "the README's table has the errors that the versions promise, and no others" {
  expect_table("Functions and their errors", offered<F64>(), offered<F32>())
}

test "so does its table for rows of scores" {
  expect_table("Rows of scores", offered_for_rows<F64>(), offered_for_rows<F32>())
}

test "the README says that a row can't be split, and has a recipe for sharing many rows" {
  expect readme.contains("One row can't be split") and readme.contains("fn map_rows_on_cores")
}

fn code_blocks() -> List<Text> {
  text = readme.utf8_lossy()
  text.split_text("```stet\n")[1..].map(rest => copy rest.cut_text("```").0)
}

test "the README begins with demo/first.stet, word for word" {
  expect first_example.ends_with(code_blocks()[0].replace("local/listmath", "listmath"))
}

// demo/sharing.tests compares those with one call.
test "every recipe that splits up work is in demo/sharing.stet, word for word" {
  splitting = code_blocks().filter(block => block.contains("parallel"))
  expect not splitting.is_empty()
  for block in splitting {
    expect recipes.contains(block.trim_prefix("import local/listmath\n"))
  }
}
