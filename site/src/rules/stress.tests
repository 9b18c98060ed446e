fn loaded() -> Stress {
  var stress = Stress()
  stress.build(3, 100)
  stress.build(8, 40)
  stress
}

const half_and_all = [
  Share { cell: 3, parts: whole_share / 2 },
  Share { cell: 8, parts: whole_share },
]

test "shares that just cover the cost are spent" {
  var stress = loaded()
  expect stress.pay(half_and_all, 90)
  expect (stress.stored[3], stress.stored[8], stress.spent, stress.built) == (50, 0, 90, 140)
}

test "shares that fall short are left alone" {
  var stress = loaded()
  expect not stress.pay(half_and_all, 91)
  expect not stress.pay([], 1)
  expect stress == loaded()
}

test "the most overloaded cell needn't be the most stressed" {
  var strengths = List<Size>.filled(cell_count, 100)
  expect loaded().most_overloaded(strengths) is none
  strengths[3] = 95
  expect loaded().most_overloaded(strengths) == 3
  strengths[8] = 30
  expect loaded().most_overloaded(strengths) == 8
}
