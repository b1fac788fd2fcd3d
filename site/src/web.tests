import ./diet { Share }

// A row of zeros is a plant. A row may have one more weight, for the food from outside.
fn web_of(rows: [List<Int>]) -> Web? {
  Web.of(rows.map(row => Diet.in_proportion(row + List.filled(rows.size + 1 - row.size, 0))))
}

test "each step of a chain is one level" {
  expect web_of([[0, 0, 0], [1, 0, 0], [0, 1, 0]])?.levels() == [1.0, 2.0, 3.0]
  expect web_of([[0, 1, 0], [0, 0, 1], [0, 0, 0]])?.levels() == [3.0, 2.0, 1.0]
}

test "a mixed diet is weighted by its shares" {
  expect web_of([[0, 0, 0], [1, 0, 0], [25, 75, 0]])?.level(2) == 2.75
}

test "an animal that eats its own kind counts its own level" {
  // L = 1 + 0.8 × 1 + 0.2 × L, so L = 2.25.
  expect web_of([[0, 0], [80, 20]])?.level(1) == 2.25
  expect web_of([[0, 0], [1, 999]])?.level(1) == 1001.0
}

test "two animals may eat each other" {
  // A = 1 + (1 + B) / 2 and B = 1 + A.
  expect web_of([[0, 0, 0], [1, 0, 1], [0, 1, 0]])?.levels() == [1.0, 4.0, 5.0]
}

test "food from outside counts at the average level of the rest" {
  // L = 1 + 0.4 × 1 + 0.1 × L + 0.5 × (L − 1), so L = 2.25.
  expect web_of([[0, 0], [40, 10, 50]])?.level(1) == 2.25
  expect web_of([[0, 0], [0, each(0, 1), 1]]) is none
}

test "a loop that no plant feeds has no levels" {
  expect web_of([[0, 0], [0, 1]]) is none
  expect web_of([[0, 0, 0], [0, 0, 1], [0, 1, 0]]) is none
}

test "the highest level that a bay can reach still fits in a float" {
  // Each of 39 animals takes 0.1% from the one before it, and the rest from the last of them all.
  var rows = List.filled(40, List.filled(40, 0))
  for eater in 1..40 {
    rows[eater][eater - 1] = 1
    rows[eater][39] = 999
  }

  expect ((web_of(rows)?.level(39) else 0.0) / 1e117).is_near(1.001, 1e-5)
}

test "losing a group starves those that depend on it alone" {
  web = web_of([[0, 0, 0, 0], [1, 0, 0, 0], [0, 1, 1, 0], [3, 4, 2, 1]]) else panic("it has levels")
  expect web.survivors(0).is_empty()
  expect web.survivors(1) == [0, 3]
  expect web.keeping([0, 3])?.share(1, 0) == 750
}

type Position = Int where 0 <= it < 6
type Food = Int where 0 <= it <= 6

test "a web has levels just when all its food leads back to plants" (
  links: List<(Position, Food, Share)>,
) {
  var rows = List.filled(6, List.filled(7, 0))
  for (eater, food, share) in links { rows[eater][food] = share }

  var is_fed = rows.map(row => row.sum() == 0)
  for _ in 0..6 {
    for (eater, food, _) in links {
      if rows[eater][food] > 0 and food < 6 and is_fed[food] { is_fed[eater] = true }
    }
  }

  found = web_of(rows)
  expect (found is not none) == is_fed.all(it => it)
  web = found else return
  for group in 0..6 {
    average = List.filled_by(6, food => F64(web.share(group, food)) * web.level(food)).sum()
      / F64(1000 - web.share(group, 6))
    expect (web.level(group) / (1.0 + average)).is_near(1.0, 1e-12)
    expect web.diets[group] is none or web.level(group) >= 2.0
    expect web.keeping(web.survivors(group)) is not none
  }
}

// The first group is a plant, and the last of the `rows` is the diet that's rounded.
fn round_last(rows: [List<Int>]) -> List<Int>? {
  web = try web_of([List.filled(rows.size + 1, 0)] + rows)
  web.with_rounded_diet(rows.size).diets[rows.size]?.shares
}

test "rounding never leaves an animal with just its own kind, or food from outside" {
  expect round_last([[3, 997]]) == [10, 990, 0]
  expect round_last([[3, 0, 997]]) == [10, 0, 990]
  expect round_last([[1, 494, 505]]) == [10, 490, 500]
}

test "rounding never leaves an animal with just a food that lives on it in turn" {
  expect round_last([[0, 0, 1], [3, 997, 0]]) == [10, 990, 0, 0]
}

test "rounding keeps only the largest of the traces that lead to a plant" {
  expect round_last([[1, 0, 0], [1, 2, 997]]) == [0, 10, 990, 0]
}

test "a trace is dropped if another food leads to a plant, even one that's at a higher level" {
  expect round_last([[1, 0, 999], [3, 997, 0]]) == [0, 1000, 0, 0]
}

// Tries each way of taking the shares up or down, and returns the webs of those that have levels.
fn every_rounding(web: Web, eater: Size) -> List<Web> {
  var choices: List<List<Int>> = [[]]
  for food in 0..=web.outside() {
    share = web.share(eater, food)
    nearby =
      List.filled_by(101, percent => percent * 10).filter(other => (other - share).abs() < 10)
    choices = choices.flat_map(start => nearby.map(other => start + [other]))
  }

  choices.filter_map(shares => {
    var diets = copy web.diets
    diets[eater] = try Diet.of(shares)
    Web.of(diets)
  })
}

fn distance(from: Web, to: Web, eater: Size) -> Int {
  List
    .filled_by(from.outside() + 1, food => from.share(eater, food) - to.share(eater, food))
    .sum(moved => moved.abs())
}

// Traces are common here, since they're what rounding can drop.
table Helping | weight: Int {
  nothing     | 0
  speck       | 1
  crumb       | 3
  bite        | 7
  plate       | 333
  feast       | 1000
}

test "a rounded diet is the nearest in whole percents that has a level" (
  animals: [[Helping; 6]; 4],
) {
  rows = animals.map(row => row.map(helping => helping.weight))
  web = web_of([List.filled(5, 0)] + rows) else return
  for eater, diet in web.diets {
    if diet is none { continue }
    (rounded, choices) = (web.with_rounded_diet(eater), every_rounding(web, eater))
    expect choices.has(rounded)
    expect distance(web, rounded, eater) == choices.map(other => distance(web, other, eater)).min()
  }
}
