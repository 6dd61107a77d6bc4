# Notes

## Open questions about the spec
None.

## Rules that must always hold
A *unit* is 2^-64, the gap between one number and the next.

1. A product or a quotient is the nearest number to the true one, and a tie goes to the even one.
2. Nothing ever wraps. If my result doesn't fit, or I divide by zero, I'm told which, and otherwise
   I get an answer.
3. A square root is the largest number whose square doesn't exceed my input.
4. log2 and exp2 are less than one unit from the true value.
5. exp2 never goes down when its argument goes up.
6. Arithmetic never allocates or frees memory, so it can't pause my frame.
7. The same inputs give me the same bits on every machine.
8. Mirroring my scene, or turning it by a quarter turn, does just that to my answers, to the bit,
   wherever the numbers fit. Headings may differ by a whole turn.
9. A sine, a cosine or a heading is less than one unit from the true value, whether I give my
   angle in turns or in degrees.
10. Adding whole turns to an angle changes no bit of its sine or cosine, and the sine never goes
    down as the angle rises from -0.25 to 0.25 turns, or from -90 to 90 degrees.
11. Vectors that point exactly the same way have the same heading, and only the zero vector has
    none.
12. A length is the largest number whose square doesn't exceed the exact sum of the squares.
13. Each part of a rotated vector is worked out exactly from the package's own sine and cosine, and
    is rounded once, as a product is.
14. The calls on angles and vectors never panic, and rules 2, 6 and 7 cover them too.
15. If I can write an angle exactly both in degrees and in turns, I get the same bits either way.
16. An amount in a CSV file is read and written with the decimal mark that I chose, or is refused.
17. My own program can rely on whatever the package publicly proves, and still be released, whether
    or not it trusts the package.

## Other rules
- Overflow is judged after rounding, so a product that's less than half a unit past the largest
  number is that number. 9223372036854775807.00000000000000000005 times 1.0000000000000000001 is
  such a product.
- Zero divided by zero is `:division_by_zero`, like anything else divided by zero.
- The square root of a negative number, and log2 of one that isn't positive, are `:out_of_domain`.
- exp2 never reports underflow. Below -65 its result is zero, which is still within a unit.
- The exact bits of log2, exp2, a heading, and a sine or a cosine in turns or in degrees are part of
  the interface, since peers on different versions have to agree. A change to them is a breaking
  change, even if it's more accurate, or would stop log2 from going down by a unit.
