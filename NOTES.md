# Notes

## Open questions about the spec
None.

## Rules that must always hold
1. No result is further from the true answer than the error that I said I could accept, however
   long its row of scores, and whatever its temperature. A log-sum-exp's error is relative, however
   small the answer, unless the row's highest score is negative.
2. I get the cheapest version that's accurate enough. If there's none, I'm refused.
3. A number's result is the same at any position in any length of list. For a row of scores,
   shuffling it or padding it with minus infinity never changes a bit of a score's result, or of the
   log-sum-exp. Nor does the way of calling, or the number of cores, or README.md's recipe for
   sharing many rows among them.
4. An invalid input never disturbs its neighbors. For a row of scores, those are the other rows.
5. The logarithm of one is exactly zero.
6. An extreme input gets its true answer, be it an infinity, a zero or a NaN, and never a
   plausible wrong number.
7. The survey never makes a version look better than it is, however few findings I keep.
8. With no temperature, or a temperature of 1, I get the same version as before there were
   temperatures, and every result keeps every bit. The exceptions are a log-sum-exp of about 1 or
   less whose row's highest score is 0 or more, and a power that its own level would put on the
   other side of overflow from the best level. A temperature of 1 gives the same bits as none.
9. At any temperature, a choice that I ruled out stays ruled out.

## Other rules
- A faster version mustn't change a result's last digits: results match reference/plain.stet bit for
  bit.
- Rule 6 has one margin. A power whose true answer is within the best level's error of the largest
  float may land on either side of overflow, but on the same side at every level. exp, exp2 and
  expm1 overflow exactly where they should.
- A power that would overflow at its own level, but doesn't at the best, gets the best's result.
- A request for an error of zero, a negative error or NaN is refused, as no version meets it.
- A power's promise covers every exponent, so a small exponent doesn't get a cheaper version.
- An F32 function's exponent and edges are F32s, and its error is measured for those rounded values.
- A step's edges may be in either order, so it can fall as well as rise. It's exactly 0 at the first
  and exactly 1 at the second. Edges that are equal or not finite are refused.
- At every level, exp of 0, exp2 of an integer and log2 of a power of two are exact, and tanh is
  exactly odd. Other round answers, such as log10 of 1000 or 3 squared, are only within the error.
- Results aren't promised to be monotonic: two close inputs may swap order, within the error.
- A survey lists an input once. It tells inputs and exponents apart by their bits, so 0 and -0 are
  two, and NaN is one.
- `survey` draws some inputs near the findings that it has kept, so `keep` affects which it tries.
  With a `keep` of 0, it tries the same ones as with 1.
- Lists of different lengths in one call are the caller's bug, and panic.

### Rows of scores
- With no width, an empty list is one empty row, whose log-sum-exp is minus infinity. With a width,
  it has no rows.
- A request for 1e-14 in F64 or 1e-6 in F32 is met, and one for 1e-3 gets a cheaper version.
- A bad temperature is refused as such, even if the error that's asked for couldn't be met either.
- If just one score isn't ruled out, the log-sum-exp is that score over the temperature, to the
  nearest float, even if that's -0 or an infinity.
- With more scores than that, a log-sum-exp that's positive but too small for a float is 0, even if
  the highest score is -0.
- A log-probability that's too small for a float is 0, and never -0. A survey accepts that 0, though
  the true answer is negative.
- A finding's text names the temperature unless that's 1. The rows that `survey` draws are spread in
  proportion to the temperature.
- A survey of rows lists each row and position once, even if another has the same scores.
