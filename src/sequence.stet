// A value for every pass: a polynomial, apart from the first few passes.
//
// Those are needed when an update replaces a variable. After `last = i`, last follows i's formula,
// but before the first pass it has whatever value it started with.
import big { Integer }
import ./pass { Pass }
import ./polynomial { Polynomial }

pub data Sequence { early: List<Integer>, later: Polynomial }

// The value after n passes.
pub spec fn Sequence.at(self, n: Int) -> Int {
  if 0 <= n < @early.size { @early[n].value() } else { @later.at(n) }
}

pub fn Sequence.value_at(self, n: Integer) -> Integer {
  proved require n.value() >= 0
  claim result.value() == @at(n.value())

  if n.to_int() is some(index) and index < @early.size { return @early[index] }
  @later.value_at(n)
}

pub fn Sequence.constant(value: Integer) -> Sequence {
  claim every pass: Pass { result.at(pass.number) == value.value() }

  Sequence { early: [], later: Polynomial.constant(value) }
}

pub fn Sequence.is_zero(self) -> Bool {
  claim if result {
    every pass: Pass { @at(pass.number) == 0 }
  }

  @early.is_empty() and @later.is_zero()
}

// Keeps only as many early values as are needed.
fn Sequence.simplified(take self) -> Sequence {
  claim every pass: Pass { result.at(pass.number) == @at(pass.number) }

  var size = @early.size
  while size > 0 and @early[size - 1].compare(@later.value_at(Integer.from_int(size - 1))) == 0 {
    size -= 1
  }

  Sequence { early: @early[..size], later: @later }
}

pub fn Sequence.plus(self, other: Sequence) -> Sequence {
  claim every pass: Pass {
    result.at(pass.number) == @at(pass.number) + other.at(pass.number)
  }

  early = List.filled_by(max(@early.size, other.early.size), n => {
    pass = Integer.from_int(n)
    @value_at(pass).add(other.value_at(pass))
  })

  Sequence { early, later: @later.plus(other.later) }.simplified()
}

pub fn Sequence.times(self, other: Sequence) -> Sequence {
  claim every pass: Pass {
    result.at(pass.number) == @at(pass.number) * other.at(pass.number)
  }

  early = List.filled_by(max(@early.size, other.early.size), n => {
    pass = Integer.from_int(n)
    @value_at(pass).mul(other.value_at(pass))
  })

  Sequence { early, later: @later.times(other.later) }.simplified()
}

pub fn Sequence.negated(self) -> Sequence {
  claim every pass: Pass { result.at(pass.number) == -@at(pass.number) }

  @times(Sequence.constant(Integer.from_int(-1)))
}

// The values of a variable that has this sequence added to it on each pass.
pub fn Sequence.added_to(self, start: Integer) -> Sequence {
  claim result.at(0) == start.value()
  claim every pass: Pass {
    result.at(pass.number + 1) == result.at(pass.number) + @at(pass.number)
  }

  var early = List<Integer>(), total = copy start
  for n, step in @early {
    invariant early.size == n
    invariant (if n == 0 { total } else { early[0] }).value() == start.value()
    invariant every i in 1..n {
      early[i].value() == early[i - 1].value() + @early[i - 1].value()
    }

    invariant if n > 0 {
      total.value() == early[n - 1].value() + @early[n - 1].value()
    }

    early.push(total)
    total = total.add(step)
  }

  sums = @later.summed()
  offset = total.sub(sums.value_at(Integer.from_int(early.size)))
  later = sums.plus(Polynomial.constant(offset))
  prove every pass: Pass {
    later.at(pass.number) == sums.at(pass.number) + offset.value()
  }

  totals = Sequence { early, later }
  totals.simplified()
}

// The values of a variable that's replaced by this sequence on each pass.
pub fn Sequence.assigned_to(self, start: Integer) -> Sequence {
  claim result.at(0) == start.value()
  claim every pass: Pass { result.at(pass.number + 1) == @at(pass.number) }

  var early = copy @early
  early.insert(0, start)
  Sequence { early, later: @later.delayed() }.simplified()
}
