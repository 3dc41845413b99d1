// Makes the list that `map` returns.
part of listmath

// A list is zeroed and then filled this many numbers at a time, so that they stay in the cache.
const piece_size = 1024

// How many numbers a core takes at a time.
const share_size = 16 * 1024

// Waking other cores takes tens of microseconds, so it only pays for lists that are this long.
const long_list_size = 256 * 1024
const long_power_list_size = 32 * 1024
const long_score_list_size = 128 * 1024

// Returns a list whose parts are written by fill_part, which is told where each one starts.
inline fn new_list<T: Real>(
  size: Size,
  long_size: Size,
  fill_part: pure fn(Size, edit [T]),
) -> List<T> {
  if size <= piece_size {
    var out = List.filled(size, T(0.0))
    fill_part(0, edit out)
    return out
  }

  if size >= long_size {
    var out = List.filled(size, T(0.0))
    out.parallel_chunks(share_size, (start, edit share) => fill_part(start, edit share))
    return out
  }

  var out = List<T>()
  out.reserve_exact(size)
  for start in 0..size by piece_size {
    out.grow_to(min(start + piece_size, size), T(0.0))
    fill_part(start, edit out[start..])
  }

  out
}
