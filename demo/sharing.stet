// The recipes for sharing work among cores that README.md gives.
import listmath

fn map_on_cores<T: listmath.Real>(version: listmath.Version<T>, edit xs: [T]) {
  xs.parallel_chunks(16_384, (_, edit share) => version.map_in_place(edit share))
}

fn map_rows_on_cores<T: listmath.Real>(
  version: listmath.RowVersion<T>,
  scores: [T],
  edit out: [T],
  width: Int,
) {
  per_row = if version.function is :log_sum_exp { 1 } else { width }
  if scores.size % width != 0 or out.size != scores.size / width * per_row {
    panic("the lists don't fit the rows")
  }

  out.parallel_chunks(16_384.ceil_div(width) * per_row, (start, edit share) => {
    (first, end) = (start / per_row, (start + share.size) / per_row)
    version.map_into(scores[first * width..end * width], edit share, width)
  })
}

fn main() {
  softmax = listmath.choose_rows<F64>(:softmax, 1e-14)
  scores = List.filled(5000 * 10, 0.0)
  var chances = List.filled(scores.size, 0.0)
  map_rows_on_cores(softmax, scores, edit chances, width: 10)
  Console.print("{chances[..3]}")  // [0.1, 0.1, 0.1]
}
