// Times each operation on random inputs of mixed signs and sizes.
import random { Rng }
import sixtyfour { Fixed }
import u128 { U128 }
import extra/timing

// There are too many of these for the processor to learn their branches.
const input_count = 1 << 15

// Returns a number of either sign whose size is below 2^bits.
fn any_number(edit rng: Rng, bits: Int) -> Fixed {
  Fixed.from_units(U128 { high: rng.next(), low: rng.next() }.wrap_to_i128() >> (63 - bits))
}

// Sizes run from about 2^-20 to 2^20, so no product or quotient is likely to overflow.
fn any_operand(edit rng: Rng) -> Fixed {
  bits = rng.between(-20, 20)
  any_number(edit rng, bits)
}

fn main() {
  var rng = random.new(1)
  var pairs = List<(Fixed, Fixed)>(), positives = List<Fixed>(), exponents = List<Fixed>()
  for _ in 0..input_count {
    pairs.push((any_operand(edit rng), any_operand(edit rng)))
    positives.push(any_operand(edit rng).abs())
    exponents.push(any_number(edit rng, 5))
  }

  report = timing.run((edit bench) => {
    bench.time("add", timing.inputs(pairs), ((a, b)) => a.add(b))
    bench.time("mul", timing.inputs(pairs), ((a, b)) => a.mul(b))
    bench.time("div", timing.inputs(pairs), ((a, b)) => a.div(b))
    bench.time("sqrt", timing.inputs(positives), x => x.sqrt())
    bench.time("log2", timing.inputs(positives), x => x.log2())
    bench.time("exp2", timing.inputs(exponents), x => x.exp2())
  })

  Console.print(report.text())
}
