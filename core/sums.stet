// Facts about sums of floats, which are added in order.

pub proof fn equal_terms<A: Exact, B: Exact>(xs: [A], ys: [B], f: fn(A) -> F64, g: fn(B) -> F64) {
  require xs.size == ys.size
  require every at in 0..xs.size { identical(f(xs[at]), g(ys[at])) }

  claim identical(xs.sum(f), ys.sum(g))

  if xs.size > 0 { equal_terms(xs[..xs.size - 1], ys[..ys.size - 1], f, g) }
}

pub proof fn last_term<A: Exact>(xs: [A], at: Int, f: fn(A) -> F64) {
  require 0 <= at < xs.size

  claim identical(xs[..at + 1].sum(f), xs[..at].sum(f) + f(xs[at]))
}
