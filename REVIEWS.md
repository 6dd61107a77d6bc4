# Reviews

## 2027-01-07, at 98d5aa5
**No bug found.**

### What I tried
All of it was from a separate program that added the package as README.md says.

- 2.8 million calls, covering every operation, against Python's fractions and mpmath. They had ties,
  results at the edge of overflow, exact squares, the ends of table steps, every whole degree from
  -720 to 720, and huge angles. Every answer and failure was right. The worst errors, in units, were
  0.51 for `log2`, 0.75 for `exp2`, 0.53 for a sine or a cosine, and 0.71 for `heading`.
- A third of those calls again in release, development, `--min`, `--no-avx512`, Wasm and JavaScript
  builds. All gave the same bits. An ARM program builds, but I couldn't run it.
- `exp2`, both sines and `heading` where table steps meet. None went down.
- Decimals of 50 million digits (under a second each), malformed text, JSON values and keys, and
  constants worked out by the build. README.md's examples print what it says.

### For the owner to decide
1. **A caller's own `claim never panics` can fail to prove, inside this package's proofs.** With the
   function below, `stet release` ran for 7 minutes or more and then gave up in
   kernels/proofs/exponential_error.stet. It did so again with `--fresh`.

   ```stet
   fn frame(a: Fixed, b: Fixed) -> Fixed {
     claim never allocates
     claim never frees
     claim never panics

     (x, y) = rotate_degrees(a.sin_degrees(), b.cos_degrees(), a)
     (u, v) = rotate(x.sin(), y.cos(), b)
     heading(u, v).add(length(u, v, a)).abs().sqrt().log2().exp2().mul(a).div(b)
   }
   ```

   Its file began with `must not panic`, and without the third claim it's released, with that
   proved. Shorter functions passed, though README.md's interest formula took over 30 seconds.
   `stet prove deps` passes too. No answer is wrong, so I took this for a limit of the prover.
2. **A rotation's error grows with the vector's length.** Rotating (10^9, 0) by 45 degrees shortens
   it by 494,369,190 units, and (10^18, 0) loses 0.027. That's the formula that was asked for, but
   a user could expect it to be within a unit, like the other calls.

README.md's warning that `log2` can go down by a unit is right: it does at 290, and at eight other
whole numbers below 5000. The owner has already settled that, and that JavaScript is unsupported.

## 2027-01-07, second review, at 0684327
**No bug found,** but there are two more things for the owner to decide.

### What I tried
I looked where the first review didn't, again from separate programs.

- 407,079 calls through a C library, against Python's fractions and mpmath. They had words of all
  zeros or all ones, long division's rarest corrections, and lengths a unit either side of exact.
  All were right. Python and Wasm libraries gave the same bits, as did eight threads at once, under
  all four of the processor's rounding modes.
- The heap, by measuring. Under valgrind those calls, failures included, added no allocation and no
  system call. Wasm's memory didn't grow.
- 412 functions whose arguments are constant, repeated or narrow, which the compiler may treat
  specially. All 134,724 answers were right, with the bits of the general calls.
- Mirroring in the y axis and the diagonal, and half turns, for 40,000 vectors. All were exact, and
  the heading of (cos a, sin a) was always a.
- Times for 49 pairs of sizes of each call's inputs. None is unusually slow.
- Sorting, Map keys, Sets of a million, Stet's binary format (whole and cut short), CSV, and
  `stet publish`. Callers' own claims about sums, `sqrt`, `log2`, sines and `heading` were proved.

I couldn't run ARM code either.

### For the owner to decide
1. **CSV ignores the decimal mark for a `Fixed`, so an amount can be 1000 times too small, with no
   warning.** Take a record whose `amount` is a `Fixed`, and the file `name;amount\na;1.500\n`, in
   which a German spreadsheet means 1500. `csv.decode` gives 1.5, even with `decimal_mark: :comma`,
   and it refuses `1,5`. With that option, a `Decimal` or an `F64` refuses `1.500` and reads `1,5`.
   A writer that's told to use commas also writes a `Fixed` as `1.125`, and a `Decimal` as `1,125`.
   README.md says that a format reads just as `parse` does, so I didn't count it as a bug.
2. **A caller can't use the public proof `exp2_never_decreases`.** A program that calls this
   function can't be released:

   ```stet
   fn f(a: Fixed, b: Fixed) -> (Fixed, Fixed) {
     require a <= b
     claim if succeeds { result.0 <= result.1 }

     proof sixtyfour.exp2_never_decreases(a, b)
     (a.exp2(), b.exp2())
   }
   ```

   `stet prove --thorough --fresh` gives up after 22 seconds, at kernels/exponential.stet:39 and
   kernels/proofs/exponential_error.stet:238, though `stet prove deps` passes in the same program.
   The three other public proofs that I tried worked. This may be a small case of the first review's
   item 1. `stet publish` passes, but warns that importers will have to prove the claims that they
   rely on, and points to kernels/exponential.stet:103 and kernels/root.stet:52 and 108. No answer
   is wrong.
