# sixtyfour
This is a Stet package of signed fixed-point numbers with 64 integer bits and 64 fraction bits. It's
for simulations, lockstep games and ledgers that have to agree to the bit on every machine. It has
arithmetic, square roots, logarithms, powers, angles and vectors. It uses no floats, nothing wraps,
and its arithmetic never touches the heap.

Build your program as native code or as Wasm. **JavaScript builds are unsupported,** because they
keep wide integers on the heap, so any arithmetic could pause a frame. In a browser or Node, use
Wasm.

## Getting started
From this folder, make a program beside it, and add the package to that program:

```sh
package=$PWD
stet new ../interest tool empty
cd ../interest
stet add "$package" local/sixtyfour
```

Replace its src/main.stet with this, and run it with `stet run`. The comments show what it prints.

```stet
import local/sixtyfour { Fixed, one }

fn main() {
  // What 1000 grows to at 5% a year, in two and a half years.
  growth = one.add(Fixed.parse("0.05")).log2().mul(Fixed.parse("2.5")).exp2()
  Console.print("{Fixed.from_int(1000).mul(growth)}")  // 1129.72632194704572180816

  _ = one.div(sixtyfour.zero) catch e { Console.print("{e}") }  // division by zero
}
```

For a longer program, run `stet run examples/demo.stet` in the package's folder.

## Numbers and arithmetic
A `Fixed` runs from -2^63 to just below 2^63, in steps of 2^-64, which is one *unit*. Compare two
with `==` and `<`. The constants are `zero`, `one`, `unit`, `min_value` and `max_value`.

| Call | Result | Fails with | Time |
|-|-|-|-:|
| `a.add(b)`, `a.sub(b)`, `a.neg()`, `a.abs()` | Exact | `:overflow` | 1 ns |
| `a.mul(b)` | The nearest number, with ties to even | `:overflow` | 4 ns |
| `a.div(b)` | The nearest number, with ties to even | `:overflow`, `:division_by_zero` | 14 ns |
| `a.sqrt()` | The largest number whose exact square doesn't exceed `a` | `:out_of_domain` below 0 | 17 ns |
| `a.log2()` | Within one unit, and exact for a power of two | `:out_of_domain` at 0 and below | 10 ns |
| `a.exp2()` | Within one unit, and never decreases as `a` grows | `:overflow` from 63 up | 17 ns |

Those failures are the cases of `MathError`. The times are from examples/benchmark.stet, on one
core of an AMD EPYC.

Unlike `exp2`, `log2` can go down by one unit between two very close inputs. For example, log2(290)
is one unit less than log2 of the number just below 290. So `b.log2().sub(a.log2())` can be negative
when `b` is larger than `a`.

These calls convert other values to a `Fixed`, and back.

| To convert | In | Out |
|-|-|-|
| An Int | `Fixed.from_int(n)` | `a.floor()` |
| A count of units, as an i128 | `Fixed.from_units(n)` | `a.units` |
| The raw bits, as a U128 in two's complement | `Fixed.from_bits(bits)` | `a.bits()` |
| A decimal, such as `-12.375` | `Fixed.parse(text)` | `"{a}"` |

## Angles and vectors
An angle is a `Fixed` that counts *turns*, from the positive x axis toward the positive y axis, so
0.25 is a right angle. The three calls whose names end in `_degrees` take degrees instead, counted
the same way round, so 90 is a right angle. Every number is a valid angle. To convert radians to
turns, divide by the constant `tau`, which is the number nearest to 2π.

```stet
import local/sixtyfour { Fixed, heading, length, rotate }

fn main() {
  (x, y) = (Fixed.from_int(3), Fixed.from_int(4))
  Console.print("{length(x, y)} at {heading(x, y)}")  // 5 at 0.1475836176504332742

  (new_x, new_y) = rotate(x, y, Fixed.parse("0.25"))
  Console.print("{new_x}, {new_y}")  // -4, 3

  Console.print("{Fixed.from_int(30).sin_degrees()}")  // 0.5
}
```

| Call | Result | Fails with | Time |
|-|-|-|-:|
| `a.sin()`, `a.cos()` | Less than one unit off, so exact at 0, 1 and -1 | Nothing | 8 ns |
| `heading(x, y)` | The vector's angle, from -0.5 to 0.5. It's less than one unit off, so exact on the axes and diagonals | `:out_of_domain` at (0, 0) | 19 ns |
| `length(x, y)`, `length(x, y, z)` | The largest number whose exact square doesn't exceed the exact sum of the squares | `:overflow` | 45 ns |
| `rotate(x, y, a)` | (xc - ys, xs + yc), where c is `a.cos()` and s is `a.sin()`. Each part is rounded once, as `mul` rounds | `:overflow` | 37 ns |
| `d.sin_degrees()`, `d.cos_degrees()` | Less than one unit off, so exact at 0, 0.5, 1 and their negatives | Nothing | 18 ns, 16 ns |
| `rotate_degrees(x, y, d)` | As `rotate`, where c is `d.cos_degrees()` and s is `d.sin_degrees()` | `:overflow` | 60 ns |

Degrees and turns give the same bits when the one `Fixed` is exactly 360 times the other, as with 45
degrees and 0.125 turns. That doesn't cover 36 degrees and 0.1 turns, because 0.1 is rounded in
binary, and their sines are two units apart. So if your angle is in degrees, use the calls in
degrees, and don't divide it by 360. That rounds the angle, which can put a sine over three units
off.

The sine never goes down as the angle rises from -0.25 to 0.25 turns, or from -90 to 90 degrees.
Vectors that point exactly the same way have the same heading, which is always in turns. The heading
of the negative x axis is 0.5, and that of a vector just below it can round to -0.5.

Mirroring a scene, or turning it by a quarter turn, does just that to every answer, to the bit. So
neither side of a mirrored map has an edge. Headings may differ by a whole turn, and `min_value` has
no mirror image, so a rotation whose answer would be its negative overflows.

## Text, JSON and CSV
`parse` takes any number of digits but no exponent, rounds as `mul` does, and fails with
`:malformed` or `:too_large`. Printing gives the shortest decimal that reads back as the same
number. Most decimals, such as 0.1, are rounded in binary, so a ledger should count whole cents
where its sums have to be exact.

JSON writes the printed text as a string. It reads a string or a bare number, from its own digits.

CSV treats a `Fixed` as it does other numbers, and loses no digits. So choose the decimal mark, with
`RecordOptions.decimal_mark` to read and `Writer.use_decimal_mark` to write. If you choose none,
it's a point, but `1.500` between semicolons is refused, since it often means 1500. That goes for
files that you wrote with points too, so read those with `:point`. A sheet for people that has
semicolons refuses a fraction until you choose. Any sheet for people puts a `'` before a number of
over 15 significant digits, so read one back with `unescape_formulas`.

## What's proved
These hold for every input. The claims are in sixtyfour.stet, calls/ and laws/, and they take Stet's
standard library as given.

- No call in the tables above can panic. None but printing allocates or frees memory.
- `add`, `sub`, `neg` and `abs` are exact, and `mul` and `div` give the nearest number, with ties to
  even. Each reports overflow when its rounded answer doesn't fit, and only then.
- `div` reports division by zero when the divisor is zero, and only then.
- `sqrt`, `log2` and `exp2` fail for just the inputs in the table.
- `sqrt` gives the largest number whose square doesn't exceed its input.
- `log2` is within 0.62 of a unit of the true logarithm, and is exact for a power of two.
- `exp2` is within 0.8 of a unit of the true power, and is exact for a whole number from -64 to 62.
  It's never negative, and it never decreases as its argument grows.
- `sin`, `cos`, `sin_degrees`, `cos_degrees` and `heading` are within 0.8 of a unit of the true
  value, so they're exact wherever that's a whole count of units. `heading` fails for the zero
  vector, and only then.
- The sine never goes down from -0.25 to 0.25 turns, or from -90 to 90 degrees. Whole turns change
  no sine or cosine, in turns or in degrees.
- A number of degrees that's exactly 360 times a number of turns gives the same sine, cosine and
  rotation as that does. If one rotation overflows, so does the other.
- Vectors that point exactly the same way have the same heading.
- `length` is the true length, rounded down. It ignores the order and the signs of its parts.
- `rotate` and `rotate_degrees` work out (xc - ys, xs + yc) exactly, and round each part once. That
  isn't always within a unit of the true rotation, since c and s are already rounded, so the error
  grows with the vector. Rotating (10^9, 0) by 45 degrees shortens it by about 3 × 10^-11.
- A length or a rotation reports overflow when its rounded answer doesn't fit, and only then.
- If you mirror the inputs in the x axis, or turn them by a quarter turn, then sines, cosines,
  headings and rotations mirror or turn to the bit, wherever the numbers fit. That holds in degrees
  too. Headings may differ by a whole turn.
- `log2`, `exp2`, `heading`, and both kinds of sine and cosine match a formula in plain integers, to
  the bit. Each formula is called a `recipe` in kernels/. It reads the same tables as the code does,
  and it's only tested that those haven't changed.
- The conversions of Ints, units and bits are exact, and `floor` rounds down.
- The constants other than `tau` have their values, and `==` and `<` compare numbers by value.
- `parse` gives the nearest number to a decimal of any length, with ties to even. It refuses only
  what isn't a decimal or doesn't fit, and says which.
- A printed number reads back as itself, and no decimal with fewer digits after its point does.
- The text that a format finds for a number is read just as `parse` reads it, and what `parse`
  refuses is refused. Finding that text is only tested.

Stet's claims have no real numbers, so the files in kernels/definitions/ say what a true power and a
true angle are. A number x is at most 2^(p / q) when x^q is at most 2^p. Each time a vector is
squared as a complex number, the half of the plane that it lands in gives one more bit of its angle.
The error bounds are stated in those terms.

## What's only tested
- The bits of `log2`, `exp2`, `heading`, and both kinds of sine and cosine stay the same from one
  version to the next. The tests pin every table entry, and checksums of over 250,000 answers of
  each.
- Every machine gets the same bits. The proofs are about the source, and not what it's compiled to.
  Checksums of the arithmetic, printing and parsing are run as native code, with and without
  optimizing, as Wasm, and even as JavaScript. The only processor that has been tried is x86-64.
- A printed number has no `+` or padding in front, and is the closest of the shortest decimals.
- JSON, CSV and the binary format write a number and find its text correctly, and CSV uses the
  decimal mark that you chose.
- `tau` is the number nearest to 2π.
- Another program can rely on the claims. slow/importers.py restates those of each `pub fn` and
  `pub proof fn` in a fresh program, apart from the error bounds and the recipes. slow/publish.sh
  does the same in programs that trust a release.

The tests also compare the arithmetic with plain versions on big integers, on ties, edge values and
random inputs. Those for powers and angles use other algorithms, so they'd show a mistake in what
the claims take a true power or a true angle to be.

## Using the proofs in your program
Your own claims can rely on a function's claims just by calling it. For a rule about two calls, call
one of the public proofs in laws/, such as `exp2_never_decreases`.

```stet
import local/sixtyfour { Fixed }

fn powers(a: Fixed, b: Fixed) -> (Fixed, Fixed) {
  require a <= b
  claim never panics
  claim if succeeds { result.0 <= result.1 }

  proof sixtyfour.exp2_never_decreases(a, b)
  (a.exp2(), b.exp2())
}
```

The claims' own words, such as `is_nearest`, are private, so copy the definitions that you need.
That hasn't been tried for the error bounds or the recipes.

**The quickest way to prove that your code can't panic** is `claim never panics` on your function,
in a program that trusts a release of the package. Your program then takes the package's word for
its claims, but also gives it all of your program's rights. Without that, your release proves again
the claims that it needs, which takes longer.

These are the times of a program's first release, for a frame that makes 15 of the calls above. They
were measured with `stet release --fresh`, on four virtual cores of a 2.7 GHz Intel Xeon, and they
vary a lot from one machine to another. Releasing the same code again takes under a second.

| Your program says | Trusting a release | Not trusting it |
|-|-:|-:|
| `claim never panics` on the frame | 20 s | 33 s |
| `must not panic` at the top of its file | 27 s | 43 s |

### Publishing a release to trust
Run this in the package's folder, which takes a few minutes:

```sh
rm -f package.proved
stet publish ../releases sixtyfour 1.0.0
```

It writes a .tar file to ../releases. Give that file to `stet add` in place of the package's folder,
and put `trusted` at the end of the package's line in your program's package.stet.

**To publish a second release, run both commands again, with a new label** such as 1.0.1. Each
`stet publish` leaves package.proved behind, and the next one is refused until you delete it,
because git ignores that file. The last line of ../releases/sixtyfour.log has the hash that the
newest .tar file is named after.

## Changing the package
sixtyfour.stet has the type, calls/ has the other calls, and laws/ has the public proofs.
kernels/README.md maps the code behind them, and NOTES.md has the rules that must always hold. To
check a change, run `stet prove --thorough`, and then `stet test --thorough --scripts`.
