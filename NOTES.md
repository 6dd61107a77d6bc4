# Notes

## Open questions about the spec
- **Is the number signed?** SPEC.md says "64 integer bits" and names `u128` as the raw form, but
  physics steps need negative numbers, and so does log2 of anything below 1. So it's signed, in
  two's complement, and the sign is one of the 64 integer bits: it runs from -2^63 to just below
  2^63.
- **When does a result "not fit"?** We round first, and report overflow if the rounded result is
  out of range. So a product that's less than half a unit past the largest number is that number.

## Rules that must always hold
A *unit* is 2^-64, the gap between one number and the next.

1. A product or a quotient is the nearest number to the true one, and a tie goes to the even one.
2. Nothing ever wraps. If my result doesn't fit, or I divide by zero, I'm told which, and otherwise
   I get an answer.
3. A square root is the largest number whose square doesn't exceed my input.
4. log2 and exp2 are less than one unit from the true value.
5. exp2 never goes down when its argument goes up.
6. Arithmetic never allocates or frees memory, so it can't pause my frame.
7. The same inputs give me the same bits on every machine.

## Other rules
- Zero divided by zero is `:division_by_zero`, like anything else divided by zero.
- The square root of a negative number, and log2 of one that isn't positive, are `:out_of_domain`.
- log2 isn't promised to be monotonic. Between two very close inputs it can go down by one unit.
- exp2 never reports underflow. Below -65 its result is zero, which is still within a unit.
- The exact bits that log2 and exp2 return are part of the interface, since peers on different
  versions have to agree. A change to them is a breaking change, even if it's more accurate.
