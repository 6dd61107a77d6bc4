# Notes

## Open questions about the spec
- **Is the number signed?** SPEC.md says "64 integer bits" and names `u128` as the raw form, but
  physics steps need negative numbers, and so does log2 of anything below 1. So it's signed, in
  two's complement, and the sign is one of the 64 integer bits: it runs from -2^63 to just below
  2^63.
- **When does a result "not fit"?** We round first, and report overflow if the rounded result is
  out of range. So a product that's less than half a unit past the largest number is that number.
  9223372036854775807.00000000000000000005 times 1.0000000000000000001 is one. The other choice is
  to report overflow whenever the true result is out of range, however slightly.
- **Must a JavaScript build stay off the heap too?** SPEC.md makes no exception, but that build
  allocates as it does arithmetic, and the package can't choose how it holds a 128-bit number. So
  README.md sends those users to Wasm. The other choice is not to support JavaScript.
- **Should log2 never decrease, like exp2?** SPEC.md doesn't ask for it, and it does decrease, as at
  290. That could hurt a price formula that subtracts two logarithms and expects no negative answer.
  A cure would change log2's bits, so it's cheapest before anyone depends on them.

## Rules that must always hold
A *unit* is 2^-64, the gap between one number and the next.

1. A product or a quotient is the nearest number to the true one, and a tie goes to the even one.
2. Nothing ever wraps. If my result doesn't fit, or I divide by zero, I'm told which, and otherwise
   I get an answer.
3. A square root is the largest number whose square doesn't exceed my input.
4. log2 and exp2 are less than one unit from the true value.
5. exp2 never goes down when its argument goes up.
6. Arithmetic never allocates or frees memory, so it can't pause my frame, unless I build for
   JavaScript.
7. The same inputs give me the same bits on every machine.

## Other rules
- Zero divided by zero is `:division_by_zero`, like anything else divided by zero.
- The square root of a negative number, and log2 of one that isn't positive, are `:out_of_domain`.
- exp2 never reports underflow. Below -65 its result is zero, which is still within a unit.
- The exact bits that log2 and exp2 return are part of the interface, since peers on different
  versions have to agree. A change to them is a breaking change, even if it's more accurate.
