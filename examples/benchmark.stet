// Times each operation on random inputs of mixed signs and sizes.
import random { Rng }
import sixtyfour { Fixed, heading, length, rotate, rotate_degrees }
import u128 { U128 }
import extra/timing

// There are too many of these for the processor to learn their branches.
const input_count = 1 << 15

// Returns a number of either sign whose size is below 2^bits.
fn any_number(edit rng: Rng, bits: Int) -> Fixed {
  Fixed.from_units(U128 { high: rng.next(), low: rng.next() }.wrap_to_i128() >> (63 - bits))
}

// Sizes run from about 2^-20 to 2^20, so no product or quotient is likely to overflow.
fn any_operand(edit rng: Rng) -> Fixed {
  bits = rng.between(-20, 20)
  any_number(edit rng, bits)
}

fn main() {
  var rng = random.new(1)
  var pairs = List<(Fixed, Fixed)>(), positives = List<Fixed>(), exponents = List<Fixed>()
  for _ in 0..input_count {
    pairs.push((any_operand(edit rng), any_operand(edit rng)))
    positives.push(any_operand(edit rng).abs())
    exponents.push(any_number(edit rng, 5))
  }

  var triples = List<(Fixed, Fixed, Fixed)>()
  for (x, y) in pairs { triples.push((x, y, any_number(edit rng, 5))) }

  degrees = List.filled_by(input_count, _ => any_number(edit rng, 10))
  degree_triples = List.filled_by(input_count, i => (pairs[i].0, pairs[i].1, degrees[i]))

  report = timing.run((edit bench) => {
    bench.time("add", timing.inputs(pairs), ((a, b)) => a.add(b))
    bench.time("mul", timing.inputs(pairs), ((a, b)) => a.mul(b))
    bench.time("div", timing.inputs(pairs), ((a, b)) => a.div(b))
    bench.time("sqrt", timing.inputs(positives), x => x.sqrt())
    bench.time("log2", timing.inputs(positives), x => x.log2())
    bench.time("exp2", timing.inputs(exponents), x => x.exp2())
    bench.time("sin", timing.inputs(exponents), x => x.sin())
    bench.time("cos", timing.inputs(exponents), x => x.cos())
    bench.time("heading", timing.inputs(pairs), ((x, y)) => heading(x, y))
    bench.time("length of 2", timing.inputs(pairs), ((x, y)) => length(x, y))
    bench.time("length of 3", timing.inputs(triples), ((x, y, z)) => length(x, y, z))
    bench.time("rotate", timing.inputs(triples), ((x, y, angle)) => rotate(x, y, angle))
    bench.time("sin_degrees", timing.inputs(degrees), x => x.sin_degrees())
    bench.time("cos_degrees", timing.inputs(degrees), x => x.cos_degrees())
    bench.time("rotate_degrees", timing.inputs(degree_triples), ((x, y, angle)) => {
      rotate_degrees(x, y, angle)
    })
  })

  Console.print(report.text())
}
