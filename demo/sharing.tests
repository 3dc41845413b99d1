import listmath { Real, RowFunction }
import random
import system { FakeStdout }
import /tests/helpers { is_same }

test "the recipe for plain lists gives the same bits as one call" {
  version = listmath.choose<F32>(:power(2.2), 1e-3)
  var xs = List.filled_by(50_000, i => F32(i) / 9000.0)
  expected = version.map(xs)
  map_on_cores(version, edit xs)
  expect is_same(xs, expected)
}

fn expect_rows_as_in_one_call<T: Real>(function: RowFunction, rows: Int, width: Int) {
  var rng = random.new(1)
  scores = List.filled_by(rows * width, _ => T(20.0 * rng.float() - 18.0))
  version = listmath.choose_rows<T>(function, 1e-6)
  expected = version.map(scores, width)
  var out = List.filled(expected.size, T(7))
  map_rows_on_cores(version, scores, edit out, width)
  expect is_same(out, expected)
}

test "the recipe for rows gives the same bits as one call" {
  function = each(RowFunction.all)
  (rows, width) = each((5000, 10), (3, 50_000), (1, 50_000), (0, 3))
  expect_rows_as_in_one_call<F64>(function, rows, width)
  expect_rows_as_in_one_call<F32>(function, rows, width)
}

test "the recipe for rows prints what its comment says" {
  var stdout = FakeStdout.new()
  _ = with Console = edit stdout { main() }
  expect stdout.out.utf8_lossy() == "[0.1, 0.1, 0.1]\n"
}
