// Who eats whom, and the trophic levels that follow. A group is known by its position in the bay,
// and the food from outside by the position after the last group's.
import big { Integer }
import graph
import ./diet { Diet, is_selection, whole }
import ./equations { Equation, Ranks, are_grounded, dot, is_grounded, solve, total }

part proofs/web

// A plant has no diet. Each level is an exact fraction, and they all have one denominator. Since a
// Web can't be built without its levels, no change can leave an eater without one.
pub type Web {
  pub readonly diets: List<Diet?>,
  pub readonly numerators: List<Integer>,
  pub readonly denominator: Integer,
}
  claim @numerators.size == @diets.size and @denominator.value() > 0
  // Every animal finds some of its food in the bay.
  claim every found in @diets {
    if found is some(diet) {
      diet.shares.size == @diets.size + 1 and diet.shares[@diets.size] < 1000
    }
  }
  // A plant's level is 1.
  claim every group, found in @diets {
    if found is none { @numerators[group].value() == @denominator.value() }
  }
  // An eater's level, less 1, is the weighted average of its food's in the bay.
  claim every group, found in @diets {
    if found is some(diet) {
      (@numerators[group].value() - @denominator.value()) * diet.shares[..@diets.size].sum()
        == weighted_sum(diet.shares, @numerators, @diets.size)
    }
  }

spec fn weighted_sum(shares: [Int], levels: [Integer], count: Int) -> Int {
  require count <= shares.size, count <= levels.size
  decreases count

  if count <= 0 { return 0 }
  weighted_sum(shares, levels, count - 1) + shares[count - 1] * levels[count - 1].value()
}

// Whether all food leads back to plants. It does just when the groups can be ranked so that every
// animal eats something below it, since a path down the ranks can end only at a plant.
pub spec fn lead_to_plants(diets: [Diet?]) -> Bool {
  opaque

  any ranks: Ranks { are_ranked(diets, ranks) }
}

pub spec fn are_ranked(diets: [Diet?], ranks: Ranks) -> Bool {
  opaque

  ranks.of.size == diets.size and every eater, found in diets {
    if found is some(diet) { eats_below(diet, ranks.of[eater], ranks) }
  }
}

pub spec fn eats_below(diet: Diet, rank: Int, ranks: Ranks) -> Bool {
  any food in 0..min(diet.shares.size, ranks.of.size) {
    diet.shares[food] > 0 and ranks.of[food] < rank
  }
}

pub fn Web.empty() -> Web {
  Web { diets: [], numerators: [], denominator: Integer.from_int(1) }
}

// Returns none if some eater's food never leads back to a plant, since then it has no level.
pub fn Web.of(diets: [Diet?]) -> Web? {
  require every found in diets {
    if found is some(diet) { diet.shares.size == diets.size + 1 }
  }

  claim never panics except ["deep recursion"]
  claim (result is not none) == lead_to_plants(diets)
  claim if result is some(web) { web.diets == diets }

  if diets.any(found => found is some(diet) and diet.shares[diets.size] == whole) { return none }
  rows =
    List.filled_by(diets.size, group => level_equation(group, shares_of(diets[group], diets.size)))
  prove every ranks: Ranks {
    if are_ranked(diets, ranks) { are_grounded(rows, ranks) }
  } by {
    ranked_are_grounded(diets, rows, ranks)
  }

  prove every row in rows { row.size == diets.size + 1 }
  answer = try solve(rows)
  prove every group in 0..diets.size {
    inside(shares_of(diets[group], diets.size)) * (answer[group + 1].value() - answer[0].value())
      == weighted_sum(shares_of(diets[group], diets.size), answer[1..], diets.size)
  } by {
    dot_of_level_equation(
      rows[group],
      group,
      shares_of(diets[group], diets.size),
      answer,
      diets.size,
    )
  }

  proof nothing_eaten(shares_of(none, diets.size), answer[1..], diets.size)
  web = Web { diets, numerators: answer[1..], denominator: answer[0] }
  proof levels_are_ranks(web)
  web
}

// Returns the nearest float to the group's exact level.
pub fn Web.level(self, group: Size) -> F64 {
  @numerators[group].divide_to_float(@denominator) else panic("no level is too large for a float")
}

// The level that the eater's food from outside counts at, which is the average of its other food's.
pub fn Web.outside_level(self, eater: Size) -> F64 {
  @numerators[eater].sub(@denominator).divide_to_float(@denominator)
    else panic("no level is too large for a float")
}

pub fn Web.levels(self) -> List<F64> { List.filled_by(@diets.size, group => @level(group)) }

// The position that stands for the food from outside the bay.
pub fn Web.outside(self) -> Size { @diets.size }

// Returns how much of the eater's diet is this food, in tenths of a percent.
pub fn Web.share(self, eater: Size, food: Size) -> Int {
  if @diets[eater] is some(diet) { diet.shares[food] } else { 0 }
}

// Whether the eater has another food that would still lead it back to a plant.
pub spec fn Web.can_do_without(self, eater: Size, food: Size) -> Bool {
  opaque

  require eater < @diets.size

  any ranks: Ranks {
    are_ranked(@diets, ranks) and any other in 0..min(@diets.size, ranks.of.size) {
      other != food
        and @share(eater, other) > 0
        and eater < ranks.of.size
        and ranks.of[other] < ranks.of[eater]
    }
  }
}

// Returns the web in which one animal has another diet, with the same foods apart from `food`.
pub fn Web.with_diet(self, eater: Size, diet: Diet, food: Size) -> Web? {
  require eater < @diets.size, food <= @outside(), diet.shares.size == @diets.size + 1
  proved require @diets[eater] is not none
  proved require every other in 0..=@outside() {
    other == food or diet.eats(other) == (@share(eater, other) > 0)
  }

  claim (result is not none) == (diet.eats(food) or @can_do_without(eater, food))
  claim if result is some(web) { web.diets == @diets.with_item_at(eater, diet) }

  var diets = copy @diets
  diets[eater] = diet
  proof changed_leads_to_plants(self, diets, eater, food)
  Web.of(diets)
}

// Returns the web in which one animal's diet is in whole percents. That can drop its smallest
// foods, but never the last that leads back to a plant.
pub fn Web.with_rounded_diet(self, eater: Size) -> Web {
  proved require eater < @diets.size and @diets[eater] is not none
  claim never panics except ["deep recursion"]
  claim result.has_rounded(self, eater)

  diet = @diets[eater] else panic("only an animal's diet is rounded")
  lifeline = @lifeline(eater)
  var diets = copy @diets
  diets[eater] = diet.rounded(lifeline)
  proof fed_by_survivor_leads_to_plants(self, diets, eater, lifeline)
  Web.of(diets) else panic("the lifeline leads back to a plant")
}

// Whether this is the `earlier` web, but for one diet that has been rounded.
pub spec fn Web.has_rounded(self, earlier: Web, eater: Size) -> Bool {
  eater < @diets.size == earlier.diets.size
    and (every other, diet in earlier.diets { other == eater or @diets[other] == diet })
    and earlier.diets[eater] is some(before)
    and @diets[eater] is some(after)
    and after.is_rounded_from(before, earlier.lifeline(eater))
}

// Returns the animal's largest food of those that lead back to a plant without its help.
fn Web.lifeline(self, eater: Size) -> Size {
  proved require eater < @diets.size and @diets[eater] is not none
  claim never panics
  claim result < @diets.size and @share(eater, result) > 0 and @survivors(eater).has(result)
  claim every food in @survivors(eater) { @share(eater, food) <= @share(eater, result) }

  kept = @survivors(eater)
  proof eats_a_survivor(self, eater, kept)
  kept.max_by(food => @share(eater, food)) else panic("every animal has a lifeline")
}

// Adds a group at the end, which eats only `food`, or is a plant if that's none.
pub fn Web.extended(self, food: Size?) -> Web {
  require (food else -1) < @diets.size
  claim result.diets.size == @diets.size + 1
  claim (result.diets[@diets.size] is none) == (food is none)
  claim every group, diet in @diets { (result.diets[group] is none) == (diet is none) }
  claim result.extends(self, food)
  claim never panics except ["deep recursion"]

  var diets = @diets.map(found => found.map(diet => diet.extended()))
  diets.push(food.map(only => Diet.only(only, @diets.size + 2)))
  proof extended_leads_to_plants(self, diets)
  Web.of(diets) else panic("the new group's food leads back to a plant")
}

// Whether this is the `smaller` web with all its shares as they were, and a last group that nothing
// eats. That eats only `first_food`, if anything.
pub spec fn Web.extends(self, smaller: Web, first_food: Size?) -> Bool {
  size = smaller.diets.size
  @diets.size == size + 1
    and (every eater in 0..size {
      @share(eater, size) == 0
        and @share(eater, @outside()) == smaller.share(eater, smaller.outside())
        and every food in 0..size { @share(eater, food) == smaller.share(eater, food) }
    })
    and every food in 0..=@outside() {
      @share(size, food) == if first_food == food { 1000 } else { 0 }
    }
}

// Returns the groups whose food would still lead back to a plant if this one were gone.
pub fn Web.survivors(self, gone: Size) -> List<Size> {
  claim never panics
  claim result.size <= @diets.size
  claim is_selection(result, @diets.size) and not result.has(gone)

  // None is kept that would starve, and none is left out that's a plant or can eat one that's kept.
  claim @can_live_alone(result)
  claim every group in 0..@diets.size {
    if group != gone and (@diets[group] is none or any food in result { @share(group, food) > 0 }) {
      result.has(group)
    }
  }

  plants = @groups_besides(gone, group => @diets[group] is none)
  fed = graph.reachable(plants, food => @eaters_of(food, gone))
  kept = @groups_besides(gone, group => fed.has(group))

  // Each was reached from a food of its own, so the order of the search ranks them.
  prove every at, group in fed.keys() {
    group < @diets.size
      and group != gone
      and (@diets[group] is none
        or any earlier in 0..at { @eaters_of(fed.keys()[earlier], gone).has(group) })
  }

  proof found_can_live_alone(self, fed.keys(), kept)
  prove every food in kept {
    every eater in @eaters_of(food, gone) { fed.has(eater) }
  }

  kept
}

fn Web.eaters_of(self, food: Size, gone: Size) -> List<Size> {
  claim never panics
  claim terminates
  claim every eater in result {
    food < @diets.size and eater < @diets.size and eater != gone and @share(eater, food) > 0
  }

  claim every eater in 0..@diets.size {
    if food < @diets.size and eater != gone and @share(eater, food) > 0 { result.has(eater) }
  }

  @groups_besides(gone, eater => food < @diets.size and @share(eater, food) > 0)
}

fn Web.groups_besides(self, gone: Size, is_wanted: fn(Size) -> Bool) -> List<Size> {
  claim result.size <= @diets.size and is_selection(result, @diets.size)
  claim every group in result { group != gone and is_wanted(group) }
  claim every group in 0..@diets.size { group == gone or not is_wanted(group) or result.has(group) }

  var found = List<Size>()
  for group in 0..@diets.size {
    invariant found.size <= group and is_selection(found, group)

    if group != gone and is_wanted(group) { found.push(group) }
  }

  found
}

// Whether the food of these groups leads back to plants without passing through any others.
pub spec fn Web.can_live_alone(self, kept: [Size]) -> Bool {
  opaque

  any ranks: Ranks { @are_ranked_alone(kept, ranks) }
}

pub spec fn Web.are_ranked_alone(self, kept: [Size], ranks: Ranks) -> Bool {
  opaque

  is_selection(kept, @diets.size) and ranks.of.size == kept.size and every at, eater in kept {
    @diets[eater] is none
      or any slot, food in kept { @share(eater, food) > 0 and ranks.of[slot] < ranks.of[at] }
  }
}

// Returns the web of just these groups. What an eater loses is spread over the food that it has
// left, in the bay and outside it.
pub fn Web.keeping(self, kept: [Size]) -> Web? {
  proved require is_selection(kept, @diets.size)
  claim never panics except ["deep recursion"]
  claim if @can_live_alone(kept) { result is not none }
  claim if result is some(web) { web.is_part_of(self, kept) }
  claim if result is some(web) {
    web.diets.size == kept.size
      and every at, group in kept { (web.diets[at] is none) == (@diets[group] is none) }
  }

  foods: List<Size> = kept + [@outside()]
  var diets = List<Diet?>()
  for at, group in kept {
    invariant diets.size == at
    invariant every done, found in diets { is_narrowed(found, @diets[kept[done]], foods) }

    if @diets[group] is some(diet) { diets.push(try diet.keeping(foods)) } else { diets.push(none) }
  }

  prove every ranks: Ranks {
    if @are_ranked_alone(kept, ranks) { are_ranked(diets, ranks) }
  }

  Web.of(diets)
}

// Whether this is the `larger` web with only the `kept` groups, each of which has its own diet.
// Food from outside is always kept.
pub spec fn Web.is_part_of(self, larger: Web, kept: [Size]) -> Bool {
  is_selection(kept, larger.diets.size) and @diets.size == kept.size and every at, group in kept {
    is_narrowed(@diets[at], larger.diets[group], kept + [larger.outside()])
  }
}

pub spec fn is_narrowed(after: Diet?, before: Diet?, kept: [Size]) -> Bool {
  match (after, before) {
    (none, none) => true
    (some(part), some(diet)) => part.is_part_of(diet, kept)
    else => false
  }
}

fn shares_of(found: Diet?, size: Size) -> List<Int> {
  if found is some(diet) { diet.shares } else { List.filled(size + 1, 0) }
}

// How much of a diet doesn't come from outside the bay.
fn inside(shares: [Int]) -> Int { whole - shares[shares.size - 1] }

// The group's level, less 1, less each share of a food's level, is 0. Food from outside counts at
// the average of the rest, which is the group's level less 1, and so its share cancels out.
fn level_equation(group: Size, shares: [Int]) -> Equation {
  require shares.size > 0
  claim is_level_equation(result, group, shares)

  List.filled_by(
    shares.size,
    at => Integer.from_int(
      if at == 0 {
        -inside(shares)
      } else if at == group + 1 {
        inside(shares) - shares[group]
      } else {
        -shares[at - 1]
      }
    ),
  )
}

spec fn is_level_equation(equation: [Integer], group: Int, shares: [Int]) -> Bool {
  0 < equation.size == shares.size
    and equation[0].value() == -inside(shares)
    and every food in 0..shares.size - 1 {
      equation[food + 1].value() == (if food == group { inside(shares) } else { 0 }) - shares[food]
    }
}

proof fn dot_of_level_equation(
  equation: [Integer],
  group: Size,
  shares: [Int],
  answer: [Integer],
  count: Size,
) {
  require is_level_equation(equation, group, shares), answer.size == equation.size
  require group < shares.size - 1, count < shares.size
  decreases count
  claim dot(equation, answer, count + 1)
    == (if group < count { inside(shares) * answer[group + 1].value() } else { 0 })
      - inside(shares) * answer[0].value()
      - weighted_sum(shares, answer[1..], count)

  if count > 0 {
    dot_of_level_equation(equation, group, shares, answer, count - 1)
  }
}

proof fn nothing_eaten(shares: [Int], levels: [Integer], count: Size) {
  require count <= shares.size, count <= levels.size, every share in shares { share == 0 }
  claim weighted_sum(shares, levels, count) == 0
}

// However the loops run, no animal is ever placed below a grazer.
pub proof fn eaters_are_above_plants(web: Web, eater: Size) {
  require eater < web.diets.size, web.diets[eater] is not none
  claim web.numerators[eater].value() >= 2 * web.denominator.value()

  // An eater is above the lowest of its foods, so the lowest group of all has to be a plant.
  size = web.diets.size
  bottom = lowest(web.numerators, size)
  least = web.numerators[bottom].value()
  if web.diets[bottom] is some(diet) { weighted_at_least(diet.shares, web.numerators, least, size) }
  if web.diets[eater] is some(diet) { weighted_at_least(diet.shares, web.numerators, least, size) }
}

spec fn lowest(levels: [Integer], count: Int) -> Int {
  require 1 <= count <= levels.size
  decreases count
  claim 0 <= result < count
    and every at in 0..count { levels[result].value() <= levels[at].value() }

  if count == 1 { return 0 }
  earlier = lowest(levels, count - 1)
  if levels[count - 1].value() < levels[earlier].value() { count - 1 } else { earlier }
}

proof fn weighted_at_least(shares: [Int], levels: [Integer], least: Int, count: Size) {
  require count <= shares.size, count <= levels.size
  require every at in 0..count {
    shares[at] == 0 or (shares[at] > 0 and levels[at].value() >= least)
  }

  decreases count
  claim weighted_sum(shares, levels, count) >= shares[..count].sum() * least

  if count > 0 { weighted_at_least(shares, levels, least, count - 1) }
}
