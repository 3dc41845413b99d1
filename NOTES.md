# Notes

## Open questions about the spec
- **Which floats?** The spec names both statistics and graphics, so every function takes F64 or F32.
- **What kind of error does a caller state?** Relative error, which has to hold for every input.
- **Which "smooth step curves"?** Both families that go by that name: smoothstep and smootherstep,
  and the logistic curve and tanh.
- **May a faster version change a result's last digits, within its error?** Taken as no: results
  match reference/plain.stet bit for bit. Other formulas might save about a third of the time.
- **May `map_into` and `map_in_place` use other cores?** Taken as no, as that may allocate, and they
  promise not to. It would make them up to three times as fast on long lists, with four cores.
- **May a power overflow just before its true answer does?** Taken as yes, within its error. Below
  the best level, the largest float to the power 1 is infinity, which a survey scores as the largest
  float. Using the best level near overflow would narrow that margin, and change those results.
- **May close inputs swap order?** Taken as yes, within the error. The rough exp of 0.3465735 is
  1.41402, and of 0.3465737 is 1.41395, which could upset a caller who searches or subtracts sorted
  results. Ruling it out needs other polynomials, and so other results.

## Rules that must always hold
1. No result is further from the true answer than the error that I said I could accept.
2. I get the cheapest version that's accurate enough. If there's none, I'm refused.
3. A number's result is the same at any position in any length of list.
4. An invalid input never disturbs its neighbors.
5. The logarithm of one is exactly zero.
6. An extreme input gets its true answer, be it an infinity, a zero or a NaN, and never a
   plausible wrong number.
7. The survey never makes a version look better than it is.

## Other rules
- Rule 6 has one margin. A power whose true answer is within its version's error of the largest
  float may land on either side of overflow. exp, exp2 and expm1 overflow exactly where they should.
- A request for an error of zero, a negative error or NaN is refused, as no version meets it.
- A power's promise covers every exponent, so a small exponent doesn't get a cheaper version.
- An F32 function's exponent and edges are F32s, and its error is measured for those rounded values.
- A step's edges may be in either order, so it can fall as well as rise. It's exactly 0 at the first
  and exactly 1 at the second. Edges that are equal or not finite are refused.
- At every level, exp of 0, exp2 of an integer and log2 of a power of two are exact, and tanh is
  exactly odd. Other round answers, such as log10 of 1000 or 3 squared, are only within the error.
- Results aren't promised to be monotonic: two close inputs may swap order, within the error.
- A survey lists an input once. It tells inputs and exponents apart by their bits, so 0 and -0 are
  two, and NaN is one.
- `survey` draws some inputs near the findings that it has kept, so `keep` affects which it tries.
- Lists of different lengths in one call are the caller's bug, and panic.
