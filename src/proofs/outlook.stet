// Why a polynomial either stays level or leaves zero behind for good.
//
// Its last difference is constant. Each one before that grows by the next, so in the end it takes
// the same sign.
part of outlook

spec fn ends_at(p: Polynomial, degree: Int) -> Bool {
  degree >= 0 and every k in degree + 1..p.differences.size { p.entry(k) == 0 }
}

proof fn is_constant(p: Polynomial, degree: Int, order: Int, n: Int) {
  require ends_at(p, degree), order >= degree
  claim p.difference_at(order, n) == p.entry(order)

  if n > 0 {
    is_constant(p, degree, order, n - 1)
    is_constant(p, degree, order + 1, n - 1)
  }
}

proof fn constant_stays_level(gap: Sequence) {
  require ends_at(gap.later, 0)
  claim stays_level(gap)

  prove every pass: Pass { gap.later.at(pass.number) == gap.later.entry(0) } by {
    is_constant(gap.later, 0, 0, pass.number)
  }
}

// A difference after n passes, with its sign turned over if the last one is negative.
spec fn upward(p: Polynomial, degree: Int, order: Int, n: Int) -> Int {
  if p.entry(degree) > 0 { p.difference_at(order, n) } else { -p.difference_at(order, n) }
}

// A pass by which this difference has taken the last one's sign.
spec fn settled_by(p: Polynomial, degree: Int, order: Int) -> Int {
  decreases degree - order
  claim result >= 0

  if order >= degree { return 0 }
  start = settled_by(p, degree, order + 1)
  start + max(1 - upward(p, degree, order, start), 0)
}

proof fn has_settled(p: Polynomial, degree: Int, order: Int, n: Int) {
  require ends_at(p, degree), p.entry(degree) != 0, 0 <= order <= degree
  require n >= settled_by(p, degree, order)
  decreases degree - order
  claim upward(p, degree, order, n) > 0

  if order == degree {
    is_constant(p, degree, order, n)
  } else {
    start = settled_by(p, degree, order + 1)
    prove every k in start..n { upward(p, degree, order + 1, k) > 0 } by {
      has_settled(p, degree, order + 1, k)
    }

    rises(p, degree, order, start, n)
  }
}

proof fn rises(p: Polynomial, degree: Int, order: Int, start: Int, n: Int) {
  require 0 <= start <= n, every k in start..n { upward(p, degree, order + 1, k) > 0 }
  claim upward(p, degree, order, n) >= upward(p, degree, order, start) + n - start

  if n > start { rises(p, degree, order, start, n - 1) }
}

proof fn highest_power_wins(gap: Sequence, degree: Int) {
  require ends_at(gap.later, degree), degree > 0, gap.later.entry(degree) != 0
  claim any first: Pass { moves_away_from(gap, first.number) }

  first = Pass { number: max(settled_by(gap.later, degree, 0), gap.early.size) }
  prove every pass: Pass {
    if pass.number >= first.number {
      0 < upward(gap.later, degree, 0, pass.number) < upward(gap.later, degree, 0, pass.number + 1)
    }
  } by {
    // The value has the last difference's sign by then, and so does its growth.
    has_settled(gap.later, degree, 0, pass.number)
    has_settled(gap.later, degree, 1, pass.number)
  }

  // This is the pass that the claim says exists.
  prove moves_away_from(gap, first.number)
}
