// Times work, and keeps the best times in a table, for all the benchmarks.

pub inline fn time_of(work: fn()) -> Duration {
  start = Clock.monotonic()
  work()
  Clock.monotonic() - start
}

// The best time so far for each cell, in nanoseconds for each number. A benchmark goes in rounds
// that time every cell once, so that a busy moment on the machine can't spoil all of one cell's
// times. The rows and columns are in the order that they were first timed.
pub type Table {
  label_width: Size,
  cell_width: Size,
  columns: Set<Text> = Set(),
  rows: Map<Text, Map<Text, F64>> = Map(),
}

pub fn Table.new(label_width: Size, cell_width: Size) -> Table { Table { label_width, cell_width } }

// Records how long some work on this many numbers took.
pub fn Table.record(edit self, row: Str, column: Str, numbers: Int, spent: Duration) {
  @columns.add(column)
  edit best = @rows.get_or_insert(row, Map()).get_or_insert(column, F64.infinity())
  best = min(best, spent.float_seconds() * 1e9 / F64(numbers))
}

pub Table is Shown {
  fn text(self) -> Text {
    var lines = [@line("", @columns.keys())].list()
    for row, times in @rows {
      lines.push(@line(row, @columns.map(column => times.get(column)?.to_fixed(2) else "")))
    }

    lines.join("\n")
  }
}

fn Table.line(self, label: Str, cells: [Text]) -> Text {
  (label.pad_end(@label_width) + cells.map(cell => cell.pad_start(@cell_width)).join("")).trim_end()
}
