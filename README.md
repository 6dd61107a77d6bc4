# sixtyfour
A Stet package for signed fixed-point numbers with 64 integer bits and 64 fraction bits. It's for
simulations, lockstep games and ledgers that have to agree to the bit on every machine. It uses no
floats, its arithmetic never touches the heap, and nothing wraps.

Add it to your program with `stet add PATH/TO/THIS/FOLDER local/sixtyfour`, and then:

```stet
import local/sixtyfour { Fixed, one }

fn main() {
  // What 1000 grows to at 5% a year, in two and a half years.
  growth = one.add(Fixed.parse("0.05")).log2().mul(Fixed.parse("2.5")).exp2()
  Console.print("{Fixed.from_int(1000).mul(growth)}")  // 1129.72632194704572180816

  _ = one.div(sixtyfour.zero) catch e { Console.print("{e}") }  // division by zero
}
```

examples/demo.stet is a longer program. Build it with `stet build examples/demo.stet -o tmp/demo`.

## The calls
A `Fixed` runs from -2^63 to just below 2^63, in steps of 2^-64, which is one *unit*. Compare two
with `==` and `<`. The constants are `zero`, `one`, `unit`, `min_value` and `max_value`.

| Call | Result | Fails with | Time |
|-|-|-|-:|
| `a.add(b)`, `a.sub(b)`, `a.neg()`, `a.abs()` | Exact | `:overflow` | 2 ns |
| `a.mul(b)` | The nearest number, with ties to even | `:overflow` | 6 ns |
| `a.div(b)` | The nearest number, with ties to even | `:overflow`, `:division_by_zero` | 25 ns |
| `a.sqrt()` | The largest number whose exact square doesn't exceed `a` | `:out_of_domain` below 0 | 29 ns |
| `a.log2()` | Within one unit, and exact for a power of two | `:out_of_domain` at 0 and below | 17 ns |
| `a.exp2()` | Within one unit, and never decreases as `a` grows | `:overflow` from 63 up | 25 ns |

Those failures are the cases of `MathError`. The times are from examples/benchmark.stet, on one
core of a 2 GHz Xeon.

| To convert | In | Out |
|-|-|-|
| An Int | `Fixed.from_int(n)` | `a.floor()` |
| A count of units, as an i128 | `Fixed.from_units(n)` | `a.units` |
| The raw bits, as a U128 in two's complement | `Fixed.from_bits(bits)` | `a.bits()` |
| A decimal, such as `-12.375` | `Fixed.parse(text)` | `"{a}"` |

`parse` takes any number of digits but no exponent, rounds as `mul` does, and fails with
`:malformed` or `:too_large`. Printing gives the shortest decimal that reads back as the same
number, and JSON holds that as a string. Most decimals, such as 0.1, are rounded in binary, so a
ledger should count whole cents where its sums have to be exact.

## What's proved
- No call in the two tables allocates or frees memory, apart from printing. That isn't checked for
  a JavaScript build.
- `add`, `sub`, `neg` and `abs` are exact, and `mul` is correctly rounded. Each reports overflow
  when its answer doesn't fit, and only then.
- `div` reports division by zero when the divisor is zero, and only then.
- `sqrt`, `log2` and `exp2` fail for just the inputs in the table, and `exp2` is never negative.
- The conversions of Ints, units and bits are exact, and `floor` rounds down.
- No call can panic, apart from `sqrt`, `parse` and printing. Those check their own steps for
  overflow as they run, and no test has made such a check fail.

## What's only tested
- The rounding and overflow of `div`, the result of `sqrt`, and reading and printing decimals. The
  tests compare them with plain versions on big integers, on ties, edge values and random inputs.
- The accuracy of `log2` and `exp2`. The comments in kernels/ work out that they're within 0.62 and
  0.8 of a unit, and the tests hold them to that, against versions that use other algorithms.
- That `exp2` never decreases. It follows from that analysis, and is tested wherever two table
  entries meet, and at random.
- That every machine gets the same bits. The tests pin checksums of the results, which have matched
  on x86-64, in Wasm and in JavaScript.
