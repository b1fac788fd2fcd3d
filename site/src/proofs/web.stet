// Why a web has levels just when its food leads back to plants.
part of web

proof fn total_of_level_equation(equation: [Integer], group: Int, shares: [Int], count: Int) {
  require is_level_equation(equation, group, shares), group >= 0, 0 <= count < shares.size
  decreases count
  claim total(equation, count)
    == (if group < count { inside(shares) } else { 0 }) - shares[..count].sum()

  if count > 0 { total_of_level_equation(equation, group, shares, count - 1) }
}

proof fn level_equation_is_grounded(equation: [Integer], group: Int, shares: [Int], ranks: Ranks) {
  require is_level_equation(equation, group, shares),
    0 <= group < ranks.of.size,
    ranks.of.size + 1 == shares.size
  require every share in shares { share >= 0 }
  require shares.sum() == 0
    or (shares.sum() == whole
      and any food in 0..ranks.of.size { shares[food] > 0 and ranks.of[food] < ranks.of[group] })
  claim is_grounded(equation, group, ranks)

  total_of_level_equation(equation, group, shares, shares.size - 1)
}

proof fn ranked_are_grounded(diets: [Diet?], rows: [Equation], ranks: Ranks) {
  require are_ranked(diets, ranks), rows.size == diets.size
  require every found in diets {
    if found is some(diet) { diet.shares.size == diets.size + 1 }
  }

  require every group, row in rows {
    is_level_equation(row, group, shares_of(diets[group], diets.size))
  }

  claim are_grounded(rows, ranks)

  prove every group in 0..rows.size { is_grounded(rows[group], group, ranks) } by {
    level_equation_is_grounded(rows[group], group, shares_of(diets[group], diets.size), ranks)
  }
}

spec fn Web.ranks(self) -> Ranks { Ranks { of: @numerators.map(level => level.value()) } }

// An eater is above the average of its food, and so above at least one of them.
proof fn eats_below_its_level(web: Web, eater: Size) {
  require eater < web.diets.size
  claim if web.diets[eater] is some(diet) { eats_below(diet, web.ranks().of[eater], web.ranks()) }

  if web.diets[eater] is some(diet) and not eats_below(diet, web.ranks().of[eater], web.ranks()) {
    weighted_at_least(diet.shares, web.numerators, web.numerators[eater].value(), web.diets.size)
  }
}

pub proof fn levels_are_ranks(web: Web) {
  claim are_ranked(web.diets, web.ranks()) and lead_to_plants(web.diets)

  prove every eater in 0..web.diets.size {
    if web.diets[eater] is some(diet) { eats_below(diet, web.ranks().of[eater], web.ranks()) }
  } by {
    eats_below_its_level(web, eater)
  }
}

spec fn highest(ranks: [Int]) -> Int {
  claim every rank in ranks { rank <= result }

  last = ranks.last() else return 0
  max(highest(ranks[..ranks.size - 1]), last)
}

// A newcomer ranks above all the rest.
proof fn extended_leads_to_plants(web: Web, diets: [Diet?]) {
  require diets.size == web.diets.size + 1
  require every group, found in web.diets {
    diets[group]?.shares
      == found.map(diet => diet.shares[..web.outside()] + [0, diet.shares[web.outside()]])
  }

  require if diets[web.diets.size] is some(diet) {
    diet.shares.size == diets.size + 1 and any food in 0..web.diets.size { diet.shares[food] > 0 }
  }

  claim lead_to_plants(diets)

  levels_are_ranks(web)
  below = web.ranks()
  top = highest(below.of)
  ranks = Ranks { of: below.of + [top + 1] }
  prove are_ranked(diets, ranks)
}

spec fn first_place(found: [Size], group: Int) -> Int {
  claim every at, other in found { other != group or 0 <= result <= at }
  claim 0 <= result <= found.size and (result == found.size or found[result] == group)

  found.find_where(other => other == group) else found.size
}

// If each animal was found after one of its foods, the order in which they were found ranks them.
proof fn found_can_live_alone(web: Web, found: [Size], kept: [Size]) {
  require is_selection(kept, web.diets.size)
  require every group in found { kept.has(group) }, every group in kept { found.has(group) }
  require every at, group in found {
    web.diets[group] is none or any earlier in 0..at { web.share(group, found[earlier]) > 0 }
  }

  claim web.can_live_alone(kept)

  prove web.are_ranked_alone(kept, Ranks { of: kept.map(group => first_place(found, group)) })
}

// Only losing a food can cut an animal off from the plants.
proof fn changed_leads_to_plants(web: Web, diets: [Diet?], eater: Size, food: Size) {
  require diets.size == web.diets.size, eater < diets.size, food <= diets.size
  require web.diets[eater] is not none,
    every other, found in diets { other == eater or found == web.diets[other] }
  require diets[eater] is some(diet)
    and diet.shares.size == diets.size + 1
    and every other in 0..=diets.size {
      other == food or (diet.shares[other] > 0) == (web.share(eater, other) > 0)
    }

  claim if diets[eater] is some(diet) {
    lead_to_plants(diets) == (diet.shares[food] > 0 or web.can_do_without(eater, food))
  }

  levels_are_ranks(web)
  if diets[eater] is some(diet) and diet.shares[food] > 0 {
    prove are_ranked(diets, web.ranks())
  } else {
    prove every ranks: Ranks {
      if are_ranked(diets, ranks) {
        are_ranked(web.diets, ranks) and web.can_do_without(eater, food)
      }
    }

    prove if web.can_do_without(eater, food) { lead_to_plants(diets) }
  }
}

// Every animal eats something below its own level, so it can do without any that's above it.
proof fn lower_survives(web: Web, gone: Size, group: Size) {
  require gone < web.diets.size, group < web.diets.size
  require web.numerators[group].value() < web.numerators[gone].value()
  decreases web.numerators[group].value()
  claim web.survivors(gone).has(group)

  if web.diets[group] is not none {
    eaters_are_above_plants(web, group)
    eats_below_its_level(web, group)
    prove every food in 0..web.diets.size {
      web.ranks().of[food] >= web.ranks().of[group] or web.survivors(gone).has(food)
    } by {
      if web.ranks().of[food] < web.ranks().of[group] { lower_survives(web, gone, food) }
    }
  }
}

proof fn eats_a_survivor(web: Web, eater: Size, kept: [Size]) {
  require eater < web.diets.size, web.diets[eater] is not none, kept == web.survivors(eater)
  claim any food in kept { web.share(eater, food) > 0 }

  eats_below_its_level(web, eater)
  prove every food in 0..web.diets.size {
    web.ranks().of[food] >= web.ranks().of[eater] or kept.has(food)
  } by {
    if web.ranks().of[food] < web.ranks().of[eater] { lower_survives(web, eater, food) }
  }
}

// Those that can live without an animal keep their own ranks. It comes just above them, and the
// rest come above it, in the order of their old levels.
spec fn Web.ranks_around(self, eater: Size, kept: [Size], alone: Ranks) -> Ranks {
  require alone.of.size == kept.size

  Ranks {
    of: range_list(0, @diets.size).map(group => if first_place(kept, group) < kept.size {
      alone.of[first_place(kept, group)]
    } else {
      highest(alone.of) + 1 + if group == eater { 0 } else { @numerators[group].value() }
    }),
  }
}

proof fn ranked_around(
  web: Web,
  diets: [Diet?],
  eater: Size,
  food: Size,
  kept: [Size],
  alone: Ranks,
) {
  require diets.size == web.diets.size, eater < diets.size, food < diets.size
  require every other, found in diets { other == eater or found == web.diets[other] }
  require diets[eater] is some(diet)
    and diet.shares.size == diets.size + 1
    and diet.shares[food] > 0
  require web.are_ranked_alone(kept, alone), kept.has(food), not kept.has(eater)
  claim are_ranked(diets, web.ranks_around(eater, kept, alone))

  ranks = web.ranks_around(eater, kept, alone)
  prove every at, group in kept { ranks.of[group] == alone.of[at] }
  prove every group in 0..diets.size {
    if diets[group] is some(diet) { eats_below(diet, ranks.of[group], ranks) }
  } by {
    eats_below_its_level(web, group)
    if web.diets[group] is not none { eaters_are_above_plants(web, group) }
  }
}

// An animal may have any diet that includes a food which can live without it.
proof fn fed_by_survivor_leads_to_plants(web: Web, diets: [Diet?], eater: Size, food: Size) {
  require diets.size == web.diets.size, eater < diets.size, food < diets.size
  require every other, found in diets { other == eater or found == web.diets[other] }
  require diets[eater] is some(diet)
    and diet.shares.size == diets.size + 1
    and diet.shares[food] > 0
  require web.survivors(eater).has(food)
  claim lead_to_plants(diets)

  kept = web.survivors(eater)
  prove every alone: Ranks {
    if web.are_ranked_alone(kept, alone) { lead_to_plants(diets) }
  } by {
    if web.are_ranked_alone(kept, alone) { ranked_around(web, diets, eater, food, kept, alone) }
  }
}
