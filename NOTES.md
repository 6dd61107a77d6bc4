# Notes

## Open questions about the spec
None.

## Rules that must always hold
A *unit* is 2^-64, the gap between one number and the next.

1. A product or a quotient is the nearest number to the true one, and a tie goes to the even one.
   Each part of a rotated vector is worked out exactly from the package's own sine and cosine, and
   is rounded once in the same way.
2. A square root is the largest number whose square doesn't exceed my input. A length is the same
   for the exact sum of the squares.
3. log2, exp2, a heading, and a sine or a cosine in turns or in degrees are less than one unit from
   the true value.
4. No call wraps or panics. If my result doesn't fit, if I divide by zero or if there's no true
   result, I'm told which, and otherwise I get an answer.
5. Arithmetic and the calls on angles and vectors never allocate or free memory, so they can't pause
   my frame.
6. The same inputs give me the same bits on every machine, from every call.
7. exp2 never goes down when its argument goes up. Nor does the sine, from -0.25 to 0.25 turns or
   from -90 to 90 degrees.
8. Mirroring my scene, or turning it by a quarter turn, does just that to my answers, to the bit,
   wherever the numbers fit. Headings may differ by a whole turn.
9. The same angle gives me the same bits. Adding whole turns changes no sine or cosine, and a number
   of degrees that's exactly 360 times a number of turns gives the same answers as that does.
10. Vectors that point exactly the same way have the same heading, and only the zero vector has
    none.
11. An amount in a CSV file is read and written with the decimal mark that I chose, or is refused.
12. My own program can rely on whatever the package publicly proves, and still be released, whether
    or not it trusts the package.

## Other rules
- exp2 never reports underflow. At exactly -65 its result is one unit, and below that it's zero.
- The exact bits of log2, exp2, a heading, and a sine or a cosine in turns or in degrees are part of
  the interface, since peers on different versions have to agree. A change to them is a breaking
  change, even if it's more accurate, or would stop log2 from going down by a unit.
