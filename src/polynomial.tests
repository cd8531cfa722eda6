import ./helpers { Smalls, whole, with_differences }

test "a value is what adding up the differences gives" (differences: Smalls) {
  p = with_differences(differences)
  var row = differences.map(difference => Int(difference))
  row.push(0)
  for n in 0..20 {
    expect p.value_at(whole(n)) == whole(row[0])
    for order in 0..row.size - 1 { row[order] += row[order + 1] }
  }
}

test "each operation acts on the values" (first: Smalls, second: Smalls) {
  (a, b) = (with_differences(first), with_differences(second))
  for number in [0, 1, 2, 7, 1_000_000_000_000] {
    (n, next) = (whole(number), whole(number + 1))
    expect a.plus(b).value_at(n) == a.value_at(n).add(b.value_at(n))
    expect a.times(b).value_at(n) == a.value_at(n).mul(b.value_at(n))
    expect a.summed().value_at(next) == a.summed().value_at(n).add(a.value_at(n))
    expect a.slope().value_at(n) == a.value_at(next).sub(a.value_at(n))
    expect a.delayed().value_at(next) == a.value_at(n)
  }
}

test "the sum of the cubes is the square of the sum" {
  n = Polynomial.constant(whole(1)).summed()
  expect n.times(n).times(n).summed() == n.summed().times(n.summed())
}
