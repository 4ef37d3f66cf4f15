// Each limiter as the books give it, in terms of the ratio of the two slopes.
fn textbook(limiter: Limiter, ratio: F64) -> F64 {
  match limiter {
    :first_order => 0.0
    :minmod => max(0.0, min(1.0, ratio))
    :van_leer => (ratio + ratio.abs()) / (1.0 + ratio.abs())
    :monotonized_central => max(0.0, min(min(2.0 * ratio, (1.0 + ratio) / 2.0), 2.0))
    :superbee => max(0.0, max(min(2.0 * ratio, 1.0), min(ratio, 2.0)))
  }
}

test "each limiter matches its textbook formula" {
  limiter = each(Limiter.all)
  ratio = each(-2.0, 0.0, 0.1, 0.4, 0.75, 1.0, 1.5, 2.5, 10.0)
  here = each(-3.0, 0.5)
  expect (limiter.limit(ratio * here, here) - textbook(limiter, ratio) * here).abs() < 1e-12
  expect limiter.limit(ratio, 0.0) == 0.0
}
