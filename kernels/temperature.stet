// Divides scores by a temperature. A temperature of 1 skips the dividing, so it costs nothing and
// gives the same bits as none.
import ./divisor { Divisor, Gap }
import ./real { Real }

pub type Temperature<T: Real> { pub readonly value: T, pub readonly is_one: Bool }

pub inline fn Temperature.new(value: T) -> Temperature<T> {
  Temperature { value, is_one: value == 1.0 }
}

// Runs work at this temperature. Each call has a constant for is_one, so each gets machine code of
// its own, with no test of it in the loops. That holds only for what's inline in work.
pub inline fn Temperature.specialize(self, work: fn(Temperature<T>)) {
  if @is_one {
    work(Temperature { ..self, is_one: true })
  } else {
    work(Temperature { ..self, is_one: false })
  }
}

pub inline fn Temperature.as_f64(self) -> Temperature<F64> {
  Temperature { value: F64(@value), is_one: @is_one }
}

// Returns score / temperature, to the nearest float.
pub inline fn Temperature.quotient(self, score: T) -> T {
  if @is_one { score } else { score / @value }
}

// Returns (score - top) / temperature, for a score that's at most top. A Divisor is the same for
// every score, so the compiler works it out before a loop.
pub inline fn Temperature.gap(self, score: T, top: T) -> Gap<T> {
  if not @is_one { return Divisor(@value).gap(score, top) }
  nearest = score - top
  moved = nearest - score
  Gap { nearest, lost: (score - (nearest - moved)) - (top + moved) }
}

// The same with the errors of up to three roundings, and nothing to put back.
pub inline fn Temperature.quick_gap(self, score: T, top: T) -> T {
  if @is_one { score - top } else { Divisor(@value).quick_gap(score, top) }
}
