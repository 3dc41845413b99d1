# Reviews

## 2027-01-07, at cc56075
One small bug. No result broke its promise.

### Bug: reporting on every input panics if there are none
- **Input:** README.md's recipe for the error of every input, on a list that turns out to be empty:
  `listmath.choose<F64>(:ln, 1e-6).survey_of(xs, keep: xs.size)`.
- **Right answer:** a survey of 0 inputs with no findings, as `survey_of([])` gives. The README says
  that with `keep: xs.size` it "reports the error of every one". Neither it nor NOTES.md gives a
  least `keep`, or lists this among the calls that panic.
- **What happened:** the caller builds, works for a list of one, and for an empty one stops with
  "The value doesn't meet its type's `where` clause."

### For the owner to decide
The first two are gaps that NOTES.md names.
- **Round answers can come out just low,** so a caller who truncates is off by one. An F64 request
  for 1e-6 gives 2.9999999999844542 for log10 of 1000, and one for 1e-8 gives 8.9999999882077546 for
  3 squared. Each type's best level had log10 low for no power of ten, up to 1e22 in F64 and 1e10 in
  F32.
- **A power can overflow early or late.** Below the best level, the largest float to the power of 1
  is infinity. At F64's rough level, 1.4154101366475254 to the 2043rd is infinity, though it's
  1.789e308. And 1.4123110753725272 to the 2056th is 1.798e308, though it's 1.806e308, which no
  float holds.
- **A huge temperature is slow,** where README.md says that one adds at most 65%. On 50,000 scores
  between -10 and 10, the best F32 softmax took 0.8 ns a score at a temperature of 1, 9 ns at 1e30
  and 32 ns at 1e38. F64 took 1.8 ns, 30 ns at 1e300 and 84 ns at 1e308. Temperatures up to 1e25 in
  F32 and 1e160 in F64 were as described, and so were tiny ones.

### What was tried
All ran as built code, and true answers came from C's 80-bit and 128-bit functions.
- **Lists:** 30 to 180 million inputs for each F64 function, and for F32 powers and steps, at every
  level, climbing toward the worst. The largest error was 97% of its promise. Other F32 functions
  got about 500,000 inputs each. Also the edges of overflow, and every power of two.
- **Rows:** 33 million, with ties, padding, cancellation and temperatures from subnormal to the
  largest float, and some rows of 50 million scores. The largest error was 87% of its promise. No
  result was out of range, wrongly infinite or above the highest score's.
- **Same bits:** shuffled rows, all three ways of calling, several cores, widths from 1 to 140,000
  with NaNs and infinities in other rows, and AVX2 (under valgrind) against AVX-512.
- **Surveys:** their errors agreed with the reference's on 12 million inputs, and on a sample of the
  short rows. Also extreme temperatures, exponents and seeds, empty lists, and a `keep` of 2 million,
  which took seconds.
- **A new project** that adds the package, with the README's calls and some refused requests.

## 2027-01-07, second review, at 7d73e24
No new bug. The code hasn't changed since the review above, so its bug is still open.

### For the owner to decide
The first two are gaps that README.md names.
- **At the rough level, a rising curve can fall, and scores can swap ranks.** With an F64 request for
  1e-3, the logistic of 0.34657 is 0.585831 and that of 0.34658 is 0.585820, so a chance that's
  taken as their difference is negative. The softmax of 0, -0.34657, -0.34658 gives the second score
  0.292867 and the third 0.292880, so a caller who keeps the top two keeps the wrong one. Between -10
  and 10 in steps of 1e-5, F64's exp fell 28 times at that level, and no function fell at another.
- **A log-sum-exp near 0 loses its digits,** as its error there is absolute. At F64's best level the
  row 0, -30 gives 9.348e-14 for 9.358e-14, and 0, -37 gives 0 for 8.5e-17. That hurts a caller who
  uses it for ln(1 + e^x), and then divides by it or takes its logarithm.
- **README.md's recipe for sharing work among cores is wrong for rows,** and doesn't say so. It's
  given for lists, but builds just as well with a version for rows, and then each chunk is a row of
  its own. The F64 softmax of 50,000 zeros added up to 4, with no warning.
- **Very short lists are slower than README.md says,** which is 1.5 to 2 times as long for lists of 3
  to 50. In bench/main.stet, the best F32 exp took 0.23 ns a number on a list of 2,000, 0.37 on 50,
  1.6 on 8 and 4.4 on 3, which is 19 times as long. F64 took 6 times as long on 3. On 8, the F32 exp,
  logistic and tanh were slower than std's loop.
- **F64's log1p is 40 to 50 times as slow from 1e-163 to 1e-153,** at its best two levels: 55 ns a
  number against 1.1. README.md warns of subnormal numbers, but these inputs and results are normal.

### What was tried
All but the benchmarks ran in new projects that add the package. True answers came from C.
- **Every F32,** NaNs of every pattern included, at every level: the nine functions that have no
  parameter, powers to six exponents, and both steps. The largest error was 97% of its promise. No
  curve left its range, and only powers overflowed in the wrong place, within their margin.
- **Extremes in pairs:** 495 edge values as F64 inputs, and as base and exponent in both types. Steps
  got 2.4 million pairs of edges, from subnormal to the largest, and their run-time check never failed.
- **Other builds:** every function and level gave the same bits in a plain, a development, a `--min`
  and a `--no-avx512` build, and as JavaScript and Wasm. So did two tables worked out at build time.
  A caller's release passed and ran. Builds for ARM, a Mac and Windows couldn't be made here.
- **Several callers at once:** 64 tasks, and 64 passes of a parallel loop, shared two versions and
  each mapped a million scores. All got the same results as one caller alone.
- **The largest input:** an F32 list, and a single row, of just over 2^31 numbers. The row's errors
  were at most 10% of their promises. A survey of a row of 10 million took 21 s and 1.1 GB.
- **Whether a default survey finds the worst error.** For the nine F32 functions above, it found at
  least two thirds of the true worst at every level. Surveys of rows still found errors of the usual
  size at the smallest and largest temperatures.
- **Times:** no level was much slower than the one above it, and masks such as -1e4, -1e9 and -3.4e38
  cost a softmax nothing extra.
