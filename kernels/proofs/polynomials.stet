// Polynomials as lists of coefficients, from the constant up. The prover can work out such a list,
// and so compare two polynomials whose degree is too high for it to multiply them out.

pub spec fn value(p: [Int], t: Int) -> Int {
  if p.is_empty() { 0 } else { p[0] + t * value(p[1..], t) }
}

pub spec fn plus(p: [Int], q: [Int]) -> [Int] {
  if p.is_empty() { q } else if q.is_empty() { p } else { [p[0] + q[0]] + plus(p[1..], q[1..]) }
}

pub proof fn plus_adds(p: [Int], q: [Int], t: Int) {
  claim value(plus(p, q), t) == value(p, t) + value(q, t)
}

pub spec fn times(p: [Int], factor: Int) -> [Int] {
  if p.is_empty() { [] } else { [p[0] * factor] + times(p[1..], factor) }
}

pub proof fn times_multiplies(p: [Int], factor: Int, t: Int) {
  claim value(times(p, factor), t) == value(p, t) * factor
}

pub spec fn minus(p: [Int], q: [Int]) -> [Int] { plus(p, times(q, -1)) }

pub proof fn minus_subtracts(p: [Int], q: [Int], t: Int) {
  claim value(minus(p, q), t) == value(p, t) - value(q, t)

  times_multiplies(q, -1, t)
}

pub spec fn product(p: [Int], q: [Int]) -> [Int] {
  if p.is_empty() { [] } else { plus(times(q, p[0]), [0] + product(p[1..], q)) }
}

pub proof fn product_multiplies(p: [Int], q: [Int], t: Int) {
  claim value(product(p, q), t) == value(p, t) * value(q, t)

  if not p.is_empty() {
    product_multiplies(p[1..], q, t)
    times_multiplies(q, p[0], t)
    plus_adds(times(q, p[0]), [0] + product(p[1..], q), t)
  }
}

// p(t + 1).
pub spec fn shifted(p: [Int]) -> [Int] {
  if p.is_empty() { return [] }
  rest = shifted(p[1..])
  plus([p[0]] + rest, rest)
}

pub proof fn shifted_moves(p: [Int], t: Int) {
  claim value(shifted(p), t) == value(p, t + 1)

  if not p.is_empty() {
    shifted_moves(p[1..], t)
    plus_adds([p[0]] + shifted(p[1..]), shifted(p[1..]), t)
  }
}

// (p(t + 1) - p(t) + extra) * (start + t).
pub spec fn weighted_rise(p: [Int], extra: Int, start: Int) -> [Int] {
  rise = plus(plus(shifted(p), times(p, -1)), [extra])
  plus(times(rise, start), [0] + rise)
}

pub proof fn weighted_rise_is_right(p: [Int], extra: Int, start: Int, t: Int) {
  claim value(weighted_rise(p, extra, start), t)
    == (value(p, t + 1) - value(p, t) + extra) * (start + t)

  rise = plus(plus(shifted(p), times(p, -1)), [extra])
  shifted_moves(p, t)
  times_multiplies(p, -1, t)
  plus_adds(shifted(p), times(p, -1), t)
  plus_adds(plus(shifted(p), times(p, -1)), [extra], t)
  times_multiplies(rise, start, t)
  plus_adds(times(rise, start), [0] + rise, t)
}

// A number that p doesn't exceed for any t from 0 to `limit`.
spec fn ceiling(p: [Int], limit: Int) -> Int {
  if p.is_empty() { 0 } else { p[0] + limit * max(ceiling(p[1..], limit), 0) }
}

proof fn ceiling_is_above(p: [Int], limit: Int, t: Int) {
  require 0 <= t <= limit
  claim value(p, t) <= ceiling(p, limit)

  if not p.is_empty() { ceiling_is_above(p[1..], limit, t) }
}

// Whether the coefficients show that a * p(t) <= b * q(t), for every t from 0 to `limit`.
pub spec fn is_seen_below(a: Int, p: [Int], b: Int, q: [Int], limit: Int) -> Bool {
  ceiling(plus(times(p, a), times(q, -b)), limit) <= 0
}

pub proof fn seen_is_below(a: Int, p: [Int], b: Int, q: [Int], limit: Int, t: Int) {
  require is_seen_below(a, p, b, q, limit), 0 <= t <= limit
  claim a * value(p, t) <= b * value(q, t)

  ceiling_is_above(plus(times(p, a), times(q, -b)), limit, t)
  plus_adds(times(p, a), times(q, -b), t)
  times_multiplies(p, a, t)
  times_multiplies(q, -b, t)
}
