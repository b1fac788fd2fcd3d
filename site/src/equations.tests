fn solved(equations: [List<Int>]) -> List<F64>? {
  answer = try solve(equations.map(numbers => numbers.map(number => Integer.from_int(number))))
  answer[1..].map(numerator => numerator.divide_to_float(answer[0]) else panic("it's finite"))
}

test "unknowns that depend on each other are solved together" {
  // 2x = 3 + y, and 4y = 2 + x.
  expect solved([[-3, 2, -1], [-2, -1, 4]]) == [2.0, 1.0]

  // 2x = 1 + z, y = 1 + x, and 3z = 2y + 1.
  expect solved([[-1, 2, 0, -1], [-1, -1, 1, 0], [-1, 0, -2, 3]]) == [1.5, 2.5, 2.0]
}

test "unknowns that depend only on each other have no answer" {
  expect solved([[-1, 0]]) is none
  expect solved([[-1, 1, -1], [-1, -1, 1]]) is none
}

test "no equations have an empty answer" { expect solved([])?.size == 0 }
