// A tour of the package: some statistics, a picture, a survey and a refusal.
import listmath

// Draws a disc with a soft edge. Ten shades can't show an error of 0.1%, so that's all it asks for.
fn print_disc() {
  edge = listmath.choose<F32>(:smoothstep(1.0, 0.4), 1e-3)
  gamma = listmath.choose<F32>(:power(1.0 / 2.2), 1e-3)
  shades = " .:-=+*#%@"
  for row in -6..=6 {
    distances = List.filled_by(31, column => (F32(column - 15) / 15.0).hypot(F32(row) / 6.5))
    brightness = gamma.map(edge.map(distances))
    line = brightness.map(level => "{Char(shades[(level * 10.0).to_int_clamped(0, 9)])}")
    Console.print(line.join("").trim_end())
  }
}

fn four_places(chances: [F64]) -> Text { chances.map(chance => chance.to_fixed(4)).join(" ") }

fn main() {
  // A score of minus infinity is a choice that's ruled out.
  softmax = listmath.choose_rows<F64>(:softmax, 1e-9)
  scores = [1000.0, 1001.0, -F64.infinity(), 999.0]
  Console.print("softmax: {four_places(softmax.map(scores))}")

  // A temperature below 1 sharpens the probabilities, and one above 1 flattens them.
  for temperature in [0.5, 2.0] {
    version = listmath.choose_rows<F64>(:softmax, 1e-9, temperature)
    Console.print("  at a temperature of {temperature}: {four_places(version.map(scores))}")
  }

  ln = listmath.choose<F64>(:ln, 1e-6)
  Console.print("ln at the {ln.level} level: {ln.map([1.0, 10.0, -1.0, 0.0, 5e-324])}")

  print_disc()

  Console.print("ln promises an error of at most {ln.max_error}, and here's {ln.survey(keep: 2)}")

  _ = listmath.choose<F32>(:exp, 1e-12) catch refusal {
    Console.print("F32 exp within 1e-12 is refused, as {refusal}")
    return
  }
}
