// Lemmas about dividing up a diet.
part of diet

proof fn count_is_within_sum(weights: [Int]) {
  require every weight in weights { weight >= 0 }
  claim weights.count(weight => weight > 0) <= weights.sum()
  claim (weights.count(weight => weight > 0) == 0) == (weights.sum() == 0)
}

proof fn sum_of_selection(shares: [Int], kept: [Size], count: Int) {
  require 0 <= count <= shares.size, is_selection(kept, count), every share in shares { share >= 0 }
  decreases count
  claim kept.map(food => shares[food]).sum() <= shares[..count].sum()
  claim if every food in 0..count { shares[food] == 0 or kept.has(food) } {
    kept.map(food => shares[food]).sum() == shares[..count].sum()
  }

  if count > 0 {
    sum_of_selection(
      shares,
      if kept.last() == count - 1 { kept[..kept.size - 1] } else { kept },
      count - 1,
    )
  }
}

// Pins never make room that wasn't there.
pub proof fn room_without_pins(diet: Diet, food: Size, share: Int, pins: [Pin]) {
  require food < diet.shares.size,
    every pin in pins { pin.food < diet.shares.size and diet.eats(pin.food) }
  claim if diet.can_make_up(food, share, pins) { diet.has_room(food, share) }
  claim if pins.is_empty() and diet.has_room(food, share) { diet.can_make_up(food, share, pins) }

  held_at_least(diet, food, share, pins, diet.shares.size)
}

proof fn held_at_least(diet: Diet, food: Size, share: Int, pins: [Pin], count: Int) {
  require 0 <= count <= diet.shares.size,
    every pin in pins { pin.food < diet.shares.size and diet.eats(pin.food) }
  decreases count

  spec groups = range_list(0, count)
  spec held = groups.sum(at => if at == food { share } else { figure_of(at, pins) else 0 })
    - if food < count { share } else { 0 }
  spec unpinned =
    groups.count(at => at != food and figure_of(at, pins) is none and diet.shares[at] > 0)
  spec others = groups.count(at => at != food and diet.shares[at] > 0)
  claim unpinned <= others <= held + unpinned
  claim if others == 0 or pins.is_empty() { held == 0 }

  if count > 0 { held_at_least(diet, food, share, pins, count - 1) }
}

pub proof fn only_food_has_no_room(diet: Diet, food: Size, share: Int) {
  require food < diet.shares.size
  claim if diet.shares[food] == whole and share < whole { not diet.has_room(food, share) }
}

// Percents that are all below their shares total less, and those that are all above total more.
proof fn sums_of_percents(percents: [Int], shares: [Int], count: Int) {
  require 0 <= count <= percents.size == shares.size
  decreases count

  spec excess = percents[..count].sum() * 10 - shares[..count].sum()
  claim if every at in 0..count { percents[at] * 10 >= shares[at] } { excess >= 0 }
  claim if every at in 0..count { percents[at] * 10 <= shares[at] } {
    excess <= 0 and every at in 0..count { excess <= percents[at] * 10 - shares[at] }
  }

  if count > 0 { sums_of_percents(percents, shares, count - 1) }
}
