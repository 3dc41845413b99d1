# Notes

## Open questions about the spec
None.

## Rules that must always hold
1. No result is further from the true answer than the error that I said I could accept, however
   long its row of scores, and whatever its temperature. A log-sum-exp's error is relative, however
   small the answer, unless the row's highest score is negative.
2. I get the cheapest version that's accurate enough. If there's none, I'm refused.
3. A number's result is the same at any position in any length of list, whatever its neighbors are,
   even invalid ones. So are a row's results, whatever the other rows are. Shuffling a row or padding
   it with minus infinity never changes a bit of a score's result, or of the log-sum-exp. Nor does
   the way of calling, or the number of cores, or README.md's recipe for sharing many rows among them.
4. The logarithm of one is exactly zero.
5. An extreme input gets its true answer, be it an infinity, a zero or a NaN, and never a plausible
   wrong number. The one margin is for a power whose true answer is within the best level's error of
   the largest float. The best level decides which side of overflow that lands on, and a level that
   would put any power on the other side gives the best level's result.
6. The survey never makes a version look better than it is, however few findings I keep.
7. A temperature of 1 gives the same bits as none.
8. At any temperature, a choice that I ruled out stays ruled out.

## Other rules
- A faster version mustn't change a result's last digits: results match reference/plain.stet bit for
  bit.
- A request for an error of zero, a negative error or NaN is refused, as no version meets it.
- A power's promise covers every exponent, so a small exponent doesn't get a cheaper version.
- An F32 function's exponent and edges are F32s, and its error is measured for those rounded values.
- A step's edges may be in either order, so it can fall as well as rise.
- At every level, exp of 0, exp2 of an integer and log2 of a power of two are exact, and tanh is
  exactly odd. Other round answers, such as log10 of 1000 or 3 squared, are only within the error.
- A survey tells inputs and exponents apart by their bits, so 0 and -0 are two, and NaN is one.
- `survey` draws some inputs near the findings that it has kept, so `keep` affects which it tries.
  With a `keep` of 0, it tries the same ones as with 1.

### Rows of scores
- With no width, an empty list is one empty row, whose log-sum-exp is minus infinity. With a width,
  it has no rows.
- A bad temperature is refused as such, even if the error that's asked for couldn't be met either.
- A log-sum-exp is -0 or an infinity if its lone score over the temperature is. With more scores than
  one that aren't ruled out, a sum that's positive but too small for a float is 0, even if the
  highest score is -0.
- A survey accepts 0 for a log-probability that's too small for a float, though the true answer is
  negative.
- A finding's text names the temperature unless that's 1. The rows that `survey` draws are spread in
  proportion to the temperature.
- A survey of rows lists each row and position once, even if another has the same scores.
