// Lemmas for the laws about extreme inputs in proved.stet.
import /kernels/exponentials { reduce }
import /kernels/real { Real }

// A huge input reduces to a power of two that's out of range on the same side.
pub proof fn huge_input_overshoots<T: Real>(x: T) {
  claim if 2100.0 <= x and F64(x) <= 1e50 { reduce(x, true).k_plus_rounder - T.rounder > 2000.0 }
  claim if -2100.0 >= x and F64(x) >= -1e50 { reduce(x, true).k_plus_rounder - T.rounder < -2000.0 }
}
