// Holds the table of errors in README.md to what the package promises.
import listmath { Function, Level, Real }

const readme: [u8] = embed "../README.md"

data Promise { function: Text, level: Level, max_error: F64 }

// Returns the cells of the table's header, and then of each of its rows.
fn error_table() -> List<List<Text>> {
  text = readme.utf8_lossy()
  section = text.cut_text("## Functions and their errors").1 else panic("no such section")
  rows = section.cut_text("\n## ").0.lines().filter(line => line.starts_with("| "))
  rows.map(row => row.trim_chars("|").split('|').map(cell => copy cell.trim()))
}

// What the table promises in the columns from start to end, which are one type's levels.
fn documented(start: Size, end: Size) -> List<Promise> {
  var promises = List<Promise>()
  for row in error_table()[1..] {
    for name in row[0].split_text("`, `") {
      function = name.trim_chars("`").trim_prefix(":").cut('(').0
      for i, cell in row[start..end] {
        if cell.is_empty() { continue }
        max_error = cell.to_float() else panic("a cell isn't a number")
        promises.push(Promise { function, level: Level.all[i], max_error })
      }
    }
  }

  promises
}

fn offered<T: Real>() -> List<Promise> {
  functions: List<Function<T>> = [
    :exp,
    :exp2,
    :expm1,
    :ln,
    :log1p,
    :log2,
    :log10,
    :power(2.2),
    :logistic,
    :tanh,
    :smoothstep(0.0, 1.0),
    :smootherstep(0.0, 1.0),
  ]
  functions.flat_map(function => listmath.versions(function)).map(version => Promise {
    function: "{version.function}".cut('(').0,
    level: version.level,
    max_error: version.max_error,
  })
}

test "the README's table has the errors that the versions promise, and no others" {
  expect error_table()[0].join("|")
    == "Function|F64 rough|fair|single|fine|double|F32 rough|fair|single"
  expect error_table().all(row => row.size == 9)
  expect documented(1, 6) == offered<F64>()
  expect documented(6, 9) == offered<F32>()
}
