# Notes

## Open questions about the spec
- **Which floats?** The spec names both statistics and graphics, so every function takes F64 or F32.
- **What kind of error does a caller state?** Relative error, which has to hold for every input.
- **Which "smooth step curves"?** Both families that go by that name: smoothstep and smootherstep,
  and the logistic curve and tanh.

## Rules that must always hold
1. No result is further from the true answer than the error that I said I could accept.
2. I get the cheapest version that's accurate enough. If there's none, I'm refused.
3. A number's result is the same at any position in any length of list.
4. An invalid input never disturbs its neighbors.
5. The logarithm of one is exactly zero.
6. An extreme input gets its true answer, be it an infinity, a zero or a NaN, and never a
   plausible wrong number.
7. The survey never makes a version look better than it is.
