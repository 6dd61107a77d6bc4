# Reviews

## 2027-01-07, at 98d5aa5
**No bug found.**

### What I tried
All of it was from a separate program that added the package as README.md says.

- 2.8 million calls, covering every operation, against Python's fractions and mpmath. They had ties,
  results at the edge of overflow, exact squares, the ends of table steps, every whole degree from
  -720 to 720, and huge angles. Every answer and failure was right. The worst errors, in units, were
  0.51 for `log2`, 0.75 for `exp2`, 0.53 for a sine or a cosine, and 0.71 for `heading`.
- A third of those calls again in release, development, `--min`, `--no-avx512`, Wasm and JavaScript
  builds. All gave the same bits. An ARM program builds, but I couldn't run it.
- `exp2`, both sines and `heading` where table steps meet. None went down.
- Decimals of 50 million digits (under a second each), malformed text, JSON values and keys, and
  constants worked out by the build. README.md's examples print what it says.

### For the owner to decide
1. **A caller's own `claim never panics` can fail to prove, inside this package's proofs.** With the
   function below, `stet release` ran for 7 minutes or more and then gave up in
   kernels/proofs/exponential_error.stet. It did so again with `--fresh`.

   ```stet
   fn frame(a: Fixed, b: Fixed) -> Fixed {
     claim never allocates
     claim never frees
     claim never panics

     (x, y) = rotate_degrees(a.sin_degrees(), b.cos_degrees(), a)
     (u, v) = rotate(x.sin(), y.cos(), b)
     heading(u, v).add(length(u, v, a)).abs().sqrt().log2().exp2().mul(a).div(b)
   }
   ```

   Its file began with `must not panic`, and without the third claim it's released, with that
   proved. Shorter functions passed, though README.md's interest formula took over 30 seconds.
   `stet prove deps` passes too. No answer is wrong, so I took this for a limit of the prover.
2. **A rotation's error grows with the vector's length.** Rotating (10^9, 0) by 45 degrees shortens
   it by 494,369,190 units, and (10^18, 0) loses 0.027. That's the formula that was asked for, but
   a user could expect it to be within a unit, like the other calls.

README.md's warning that `log2` can go down by a unit is right: it does at 290, and at eight other
whole numbers below 5000. The owner has already settled that, and that JavaScript is unsupported.
