# Reviews

## 2027-01-07, at cc56075
One small bug. No result broke its promise.

### Bug: reporting on every input panics if there are none
- **Input:** README.md's recipe for the error of every input, on a list that turns out to be empty:
  `listmath.choose<F64>(:ln, 1e-6).survey_of(xs, keep: xs.size)`.
- **Right answer:** a survey of 0 inputs with no findings, as `survey_of([])` gives. The README says
  that with `keep: xs.size` it "reports the error of every one". Neither it nor NOTES.md gives a
  least `keep`, or lists this among the calls that panic.
- **What happened:** the caller builds, works for a list of one, and for an empty one stops with
  "The value doesn't meet its type's `where` clause."

### For the owner to decide
The first two are gaps that NOTES.md names.
- **Round answers can come out just low,** so a caller who truncates is off by one. An F64 request
  for 1e-6 gives 2.9999999999844542 for log10 of 1000, and one for 1e-8 gives 8.9999999882077546 for
  3 squared. Each type's best level had log10 low for no power of ten, up to 1e22 in F64 and 1e10 in
  F32.
- **A power can overflow early or late.** Below the best level, the largest float to the power of 1
  is infinity. At F64's rough level, 1.4154101366475254 to the 2043rd is infinity, though it's
  1.789e308. And 1.4123110753725272 to the 2056th is 1.798e308, though it's 1.806e308, which no
  float holds.
- **A huge temperature is slow,** where README.md says that one adds at most 65%. On 50,000 scores
  between -10 and 10, the best F32 softmax took 0.8 ns a score at a temperature of 1, 9 ns at 1e30
  and 32 ns at 1e38. F64 took 1.8 ns, 30 ns at 1e300 and 84 ns at 1e308. Temperatures up to 1e25 in
  F32 and 1e160 in F64 were as described, and so were tiny ones.

### What was tried
All ran as built code, and true answers came from C's 80-bit and 128-bit functions.
- **Lists:** 30 to 180 million inputs for each F64 function, and for F32 powers and steps, at every
  level, climbing toward the worst. The largest error was 97% of its promise. Other F32 functions
  got about 500,000 inputs each. Also the edges of overflow, and every power of two.
- **Rows:** 33 million, with ties, padding, cancellation and temperatures from subnormal to the
  largest float, and some rows of 50 million scores. The largest error was 87% of its promise. No
  result was out of range, wrongly infinite or above the highest score's.
- **Same bits:** shuffled rows, all three ways of calling, several cores, widths from 1 to 140,000
  with NaNs and infinities in other rows, and AVX2 (under valgrind) against AVX-512.
- **Surveys:** their errors agreed with the reference's on 12 million inputs, and on a sample of the
  short rows. Also extreme temperatures, exponents and seeds, empty lists, and a `keep` of 2 million,
  which took seconds.
- **A new project** that adds the package, with the README's calls and some refused requests.
