import ./helpers { Small, Smalls, whole, with_differences }

fn written(differences: [Small]) -> Text { Powers.of(with_differences(differences)).written("n") }

test "well-known formulas" {
  expect written([0, 1, 1]) == "(n^2 + n) / 2"
  expect written([0, 1, 2]) == "n^2"
  expect written([0, 1, 3, 2]) == "(2*n^3 + 3*n^2 + n) / 6"
  expect written([0, 1, 6, 6]) == "n^3"
}

test "signs, ones and zeros" {
  expect written([]) == "0"
  expect written([-1]) == "-1"
  expect written([1, -1]) == "-n + 1"
  expect written([-5, 3]) == "3*n - 5"
  expect written([0, 0, -1]) == "(-n^2 + n) / 2"
}

// Works out a written formula, knowing nothing of how it was made.
fn read_back(formula: Str, n: Int) -> Int {
  (sum, divisor) = formula.cut_text(" / ")
  var total = 0
  for part in sum.trim_chars(ascii_set("()")).replace(" - ", " + -").split_text(" + ") {
    var product = if part.starts_with("-") { -1 } else { 1 }
    for factor in part.trim_prefix("-").split('*') {
      (base, exponent) = factor.cut('^')
      product *= (if base == "n" { n } else { number(base) }).pow(number(exponent else "1"))
    }

    total += product
  }

  expect total % number(divisor else "1") == 0
  total / number(divisor else "1")
}

fn number(digits: Str) -> Int { digits.to_int() else panic("{digits} is a number") }

test "the written formula has the polynomial's values" (differences: Smalls) {
  formula = written(differences)
  for n in 0..10 {
    expect whole(read_back(formula, n)) == with_differences(differences).value_at(whole(n))
  }
}
