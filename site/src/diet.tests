fn diet(shares: [Int]) -> Diet { Diet.of(shares) else panic("those shares total 100%") }

test "a diet has to total 100%" {
  expect Diet.of([500, 499]) is none
  expect Diet.of([1100, -100]) is none
  expect Diet.of([]) is none
  expect diet([400, 0, 600]).foods() == [0, 2]
}

test "the other foods make up the difference in proportion" {
  expect diet([500, 300, 0, 200]).with_share(0, 750)?.shares == [750, 150, 0, 100]
  expect diet([500, 300, 0, 200]).with_share(0, 0)?.shares == [0, 600, 0, 400]
  expect diet([500, 300, 0, 200]).with_share(2, 100)?.shares == [450, 270, 100, 180]
}

test "thirds still total 100%" {
  expect Diet.in_proportion([1, 1, 1])?.shares == [334, 333, 333]
  expect Diet.in_proportion([0, 0]) is none
}

test "a pinned food keeps its share" {
  (first, last) = (Pin { food: 0, figure: 500 }, Pin { food: 2, figure: 200 })
  expect diet([500, 300, 200]).with_share(1, 450, pins: [first])?.shares == [500, 450, 50]
  expect diet([500, 300, 200]).with_share(1, 500, pins: [first]) is none
  expect diet([500, 300, 200]).with_share(1, 100, pins: [first, last]) is none
}

test "a small share isn't rounded away" {
  expect diet([500, 499, 1]).with_share(0, 998)?.shares == [998, 1, 1]
  expect diet([500, 499, 1]).with_share(0, 999) is none
}

test "trace foods don't take their 0.1% from just one of the others" {
  traces = List.filled(10, 1)
  after = diet([0, 495, 495] + traces).with_share(0, 900)
  expect after?.shares == [900, 45, 45] + traces
}

test "an only food stays at 100%" { expect Diet.only(1, 3).with_share(1, each(0, 999)) is none }

test "setting a share to what it is changes nothing" (weights: List<Share>) {
  before = Diet.in_proportion(weights.map(weight => Int(weight))) else return
  for food, share in before.shares { expect before.with_share(food, share) == before }
}

test "rounding takes up the shares with the largest fractions, as far as 100% allows" {
  expect diet([263, 526, 0, 211]).rounded(1).shares == [260, 530, 0, 210]
  expect diet([333, 334, 333]).rounded(0).shares == [330, 340, 330]
  expect diet([327, 336, 337]).rounded(0).shares == [330, 330, 340]
}

test "a tie in rounding goes to the earliest food" {
  expect diet([125, 875]).rounded(each(0, 1)).shares == [130, 870]
  expect diet([875, 125]).rounded(each(0, 1)).shares == [880, 120]
}

test "rounding drops a trace, unless it's vital" {
  expect diet([3, 997]).rounded(1).shares == [0, 1000]
  expect diet([3, 997]).rounded(0).shares == [10, 990]
  expect diet([1, 494, 505]).rounded(0).shares == [10, 490, 500]
}

test "a large share doesn't gain all that the traces lose" {
  expect diet([960] + List.filled(10, 4)).rounded(0).shares
    == [960] + List.filled(4, 10) + List.filled(6, 0)
}

test "a diet in whole percents rounds to itself" {
  expect not diet([1, 499, 500]).is_in_whole_percents()
  expect diet([10, 0, 990]).is_in_whole_percents()
  expect diet([10, 0, 990]).rounded(each(0, 2)).shares == [10, 0, 990]
}
