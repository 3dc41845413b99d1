// The example that README.md begins with.
import listmath

fn main() {
  // Choose the cheapest logarithm whose relative error is at most one in a million.
  ln = listmath.choose<F64>(:ln, 1e-6)
  logs = ln.map([1.0, 10.0, -1.0, 0.0])
  Console.print("{logs}")  // [0, 2.302585087613637, NaN, -Infinity]
}
