import big { Integer }
import graph
import random
import ./diet { Pin }
import ./equations
import ./groups { Amount, Catch, Rate }
import ./helpers { Rung, ladder }

// Zooplankton eat 4 t for each ton that they grow, and so do the large fish that eat them.
fn chain() -> Bay {
  var bay = Bay("Chain")
  bay.add_group(:phytoplankton, none, 0)
  bay.add_group(:zooplankton, 0, 0)
  bay.add_group(:large_fish, 1, 0)
  bay
}

fn behind_a_ton(bay: Bay, group: Size) -> List<F64>? { Support.of_each(bay)[group]?.tons }

fn is_near(found: List<F64>?, expected: [F64]) -> Bool {
  tons = found else return false
  tons.map(it => it.round_to(9)) == expected
}

test "each step multiplies by appetite over growth" {
  expect is_near(behind_a_ton(chain(), 2), [16.0, 4.0, 1.0])
  expect is_near(behind_a_ton(chain(), 0), [1.0, 0.0, 0.0])
}

test "seaweed isn't counted as plankton" {
  var bay = chain()
  bay.add_group(:seaweed, none, 0)
  bay.set_share(2, 3, 250)
  found = Support.of_each(bay)[2] else panic("there's no loop")
  expect (found.tons_from(:plankton), found.tons_from(:seaweed)) == (12.0, 1.0)
}

test "cannibals have to grow what they eat of each other" {
  var bay = chain()
  bay.set_share(2, 2, 125)  // Half of each ton that's grown is eaten.
  expect is_near(behind_a_ton(bay, 2), [28.0, 7.0, 2.0])
}

test "a loop through two groups is followed all the way round" {
  var bay = chain()
  bay.set_share(1, 2, 50)  // F = 1 + 0.2 Z, and Z = 4 F.
  expect is_near(behind_a_ton(bay, 2), [76.0, 20.0, 5.0])
}

test "a loop that eats all it grows spoils only the groups that depend on it" {
  var bay = chain()
  bay.set_share(2, 2, each(250, 900))
  expect behind_a_ton(bay, 2) is none
  expect is_near(behind_a_ton(bay, 1), [4.0, 1.0, 0.0])
}

test "a catch of nothing costs nothing, even if no plankton would be enough for a ton" {
  var bay = chain()
  bay.set_share(2, 2, 900)
  supports = Support.of_each(bay)
  var fleet = Fleet { name: "Boats", catches: [none, 2, 0], across: 0 }
  expect behind_catch(fleet, supports, :plankton) == 8.0
  fleet.catches[2] = 0.001
  expect behind_catch(fleet, supports, :plankton) is none
}

type Position = Int where 0 <= it < 8
type SmallShare = Int where 1 <= it <= 300
type Tenths = Int where 1 <= it <= 60
type Links = List<(Position, Position?, SmallShare)> where it.size <= 16  // None is outside.
data Rates { growth: Tenths, appetite: Tenths }

// The plants are among the animals, and there are two of phytoplankton.
const kinds: List<Kind> = [
  :phytoplankton, :krill, :seaweed, :crabs, :squid, :phytoplankton, :detritus, :seals,
]

const first_foods: List<Size?> = [none, 0, none, 2, 1, none, none, 5]

fn tangle(rates: [Rates], links: Links) -> Bay {
  var bay = Bay("Tangle")
  for at, kind in kinds {
    bay.add_group(kind, first_foods[at], 0)
    bay.set_growth(at, Amount.units(rates[at].growth * 100))
    bay.set_appetite(at, Amount.units(rates[at].appetite * 100))
  }

  for (eater, found, share) in links {
    food = found else bay.web.outside()
    if kinds[eater].is_animal() and bay.web.share(eater, food) < 1000 {
      bay.set_share(eater, food, share)
    }
  }

  bay
}

type Rounds = die_away(total: List<F64>) | run_away | too_close_to_call

// Follows a ton back through the meals that made it, then through those that made them, and so on.
fn follow_meals(bay: Bay, rates: [Rates], caught: Size) -> Rounds {
  var due = List.filled(9, 0.0), total = List.filled(9, 0.0)
  due[caught] = 1.0
  for _ in 0..400 {
    var next = List.filled(9, 0.0)
    for eater, tons in due {
      total[eater] += tons
      if eater == 8 { continue }
      eaten = tons * F64(rates[eater].appetite) / F64(rates[eater].growth)
      for food in 0..=8 {
        next[food] += eaten * F64(bay.web.share(eater, food)) / 1000.0
      }
    }

    due = next
    if due.sum() < 1e-30 { return :die_away(total) }
    if due.sum() > 1e30 { return :run_away }
  }

  if due.sum() <= 1e-12 { :die_away(total) } else { :too_close_to_call }
}

fn agree(found: F64, expected: F64) -> Bool { found.is_near(expected, max(1e-8, expected * 1e-12)) }

test "what's behind a ton agrees with following the meals back one at a time" (
  rates: [Rates; 8],
  links: Links,
) {
  bay = tangle(rates, links)
  for caught in 0..8 {
    match follow_meals(bay, rates, caught) {
      :die_away(total) => {
        found = Support.of_each(bay)[caught] else panic("the rounds died away")
        for group in 0..8 { expect agree(found.tons[group], total[group]) }
        expect agree(found.tons_from(:plankton), total[0] + total[5])
        expect agree(found.tons_from(:seaweed), total[2])
        expect agree(found.tons_from(:detritus), total[6])
          and agree(found.tons_from(:outside), total[8])
      }
      :run_away => expect Support.of_each(bay)[caught] is none
      :too_close_to_call => {}
    }
  }
}

test "a fleet's totals count each ton that it lands, and no other" (
  rates: [Rates; 8],
  links: Links,
  catches: [Catch?; 8],
) {
  bay = tangle(rates, links)
  fleet = Fleet { name: "Boats", catches: catches.map(tons => tons), across: 0 }
  source = each(Source.all)
  var landed = 0.0, levels = 0.0, traced: F64? = 0.0
  for group, found in catches {
    tons = F64(found?.units else 0) / 1000.0
    if tons == 0.0 { continue }
    landed += tons
    levels += tons * bay.web.level(group)
    match follow_meals(bay, rates, group) {
      :die_away(total) => {
        by_source = [total[0] + total[5], total[2], total[6], total[8]]
        traced = traced.map(sum => sum + tons * by_source[Int(source)])
      }
      :run_away => traced = none
      :too_close_to_call => return
    }
  }

  mean = mean_level(fleet, bay.web.levels())
  expect if mean is some(level) {
    agree(level * landed, levels) and landed > 0.0
  } else {
    landed == 0.0
  }

  behind = behind_catch(fleet, Support.of_each(bay), source)
  expect (behind is none) == (traced is none)
  expect agree((behind else 0.0) / max(landed, 1.0), (traced else 0.0) / max(landed, 1.0))
}

// Works out what a ton of one group takes of each, with the proved solver and no rounding until the
// end. The unknowns are the living weights at which each group grows just what's taken from it. A
// last figure is what they eat outside the bay.
fn balance_exactly(bay: Bay, caught: Size) -> List<F64>? {
  size = bay.groups.size
  beneath = graph.reachable(
    [caught],
    eater => bay.positions().filter(food => bay.web.share(eater, food) > 0),
  )
  growths = bay.groups.map(group => group.growth.units * 1000) + [1]
  weights = try equations.solve(List.filled_by(size + 1, food => {
    var terms = List.filled(size + 2, 0)
    if food == caught { terms[0] = -1 }
    terms[food + 1] = growths[food]
    for eater in beneath {
      terms[eater + 1] -= bay.groups[eater].appetite.units * bay.web.share(eater, food)
    }

    terms.map(Integer.from_int)
  }))

  List.filled_by(size + 1, group => {
    grown = weights[group + 1].mul_int(growths[group])
    grown.divide_to_float(weights[0]) else F64.infinity()
  })
}

// Whether a figure is right to one part in a million, or else both are past what the page prints.
fn is_right(found: F64, exact: F64) -> Bool {
  if exact > 1e305 { return found > 1e304 }
  if 0.0 < exact < 1e-315 { return 0.0 <= found < 1e-314 }
  found.is_near(exact, exact * 1e-6)
}

fn check_exactly(bay: Bay, caught: Size) {
  (found, exact) = (Support.of_each(bay)[caught], balance_exactly(bay, caught))
  expect (found is none) == (exact is none)
  (some(behind), some(tons)) = (found, exact) else return
  for group in bay.positions() { expect is_right(behind.tons[group], tons[group]) }
  expect is_right(behind.tons_from(:outside), tons[bay.web.outside()])
  for (kind, total) in [
    (Kind.phytoplankton, behind.tons_from(:plankton)),
    (Kind.seaweed, behind.tons_from(:seaweed)),
    (Kind.detritus, behind.tons_from(:detritus)),
  ] {
    plants = bay.positions().filter(group => bay.groups[group].kind == kind)
    expect is_right(total, plants.map(group => tons[group]).sum())
  }
}

test "every figure behind a ton is right, whatever the rates" (
  rates: [(Rate, Rate); 8],
  links: Links,
) {
  var bay = tangle([Rates { growth: 1, appetite: 1 }; 8], links)
  for at, (growth, appetite) in rates {
    bay.set_growth(at, growth)
    bay.set_appetite(at, appetite)
  }

  for caught in 0..8 { check_exactly(bay, caught) }
}

data Member { rank: Int, own: Int, next: Int }

// Generated numbers lean to small and round ones, whose sums floats get exactly.
fn draw_members(count: Size, seed: u64) -> List<Member> {
  var rng = random.new(seed)
  List.filled_by(count, _ => Member {
    rank: 1 + rng.below(10.pow(1 + rng.below(4))),
    own: rng.below(900),
    next: 1 + rng.below(3),
  })
}

// Each member eats plankton, its own kind and the next member. After what it eats of itself, a ton
// of it takes the next one's rank over its own in tons of that, so the ring breaks even exactly.
fn ring(members: [Member]) -> Bay {
  var bay = Bay("Ring")
  bay.add_group(:phytoplankton, none, 0)
  for _ in members { bay.add_group(:krill, 0, 0) }
  for at, member in members {
    (eater, next) = (at + 1, (at + 1) % members.size)
    appetite = members[next].rank
    bay.set_appetite(eater, Amount.units(appetite * 1000))
    bay.set_growth(eater, Amount.units(appetite * member.own + member.next * member.rank))
    bay.set_share(eater, next + 1, member.next)
    bay.set_share(eater, eater, member.own, pins: [Pin { food: next + 1, figure: member.next }])
  }

  bay
}

// Has an animal eat detritus and outside food in place of some plankton, and keep its other shares.
fn swap_some_plankton(edit bay: Bay, eater: Size) {
  bay.add_group(:detritus, none, 0)
  for food in [bay.groups.size - 1, bay.web.outside()] {
    others = (bay.web.diets[eater]?.foods() else []).filter(other => other != 0)
    bay.set_share(eater, food, 30, pins: others.map(other => Pin {
      food: other,
      figure: bay.web.share(eater, other),
    }))
  }
}

test "a ring has figures just when it grows more than it eats, however little more" (seed: u64) {
  (size, extra_growth) = (each(2..6), each(-1, 0, 1))
  var bay = ring(draw_members(size, seed))
  bay.set_growth(1, Rate.of(Amount.units(bay.groups[1].growth.units + extra_growth)) else return)
  bay.add_group(:seals, 1, 0)
  bay.add_group(:shellfish, 0, 0)
  if each(false, true) { swap_some_plankton(edit bay, 1) }
  for caught in bay.positions() {
    is_over_ring = 1 <= caught <= size + 1
    expect (Support.of_each(bay)[caught] is none) == (is_over_ring and extra_growth <= 0)
    check_exactly(bay, caught)
  }
}

test "a figure is right though it, or one on the way to it, is too large or small for a float" {
  set_time_limit(120s)
  (low, high) = (each(Rung.all), each(Rung.all))
  bay = ladder(List.filled(33, low) + List.filled(5, high))
  for caught in [31, 34, 39] { check_exactly(bay, caught) }
}

test "outside food is right though the group that eats it has to grow more than a float holds" {
  set_time_limit(120s)
  var bay = ladder([Rung.frugal] + List.filled(31, Rung.cannibal))
  bay.set_share(2, bay.web.outside(), 1)
  behind = Support.of_each(bay)[33] else panic("every loop grows more than it eats")
  expect behind.tons[2] == F64.infinity() and behind.tons_from(:outside) < 1e300
  check_exactly(bay, 33)
}
