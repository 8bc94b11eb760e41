// Facts about remainders, which the proofs about the pattern share.

pub proof fn ignores_whole_periods(n: Int, count: Int, period: Int) {
  require period > 0
  claim (n + count * period).floor_mod(period) == n.floor_mod(period)
}

pub proof fn can_reduce_first(a: Int, b: Int, period: Int) {
  require period > 0
  claim (a.floor_mod(period) + b).floor_mod(period) == (a + b).floor_mod(period)

  ignores_whole_periods(a.floor_mod(period) + b, a.floor_div(period), period)
}
