import ./helpers { Small, whole, with_differences }

fn outlook_of(differences: [Small]) -> Outlook {
  of(Sequence { early: [whole(5)], later: with_differences(differences) })
}

test "only a constant is level, whatever came before it" {
  expect outlook_of([]) == :level
  expect outlook_of([-3]) == :level
  expect outlook_of([-3, 0, 0]) == :level
  expect outlook_of([-3, 1]) == :apart
  expect outlook_of([0, 0, -1]) == :apart
}
