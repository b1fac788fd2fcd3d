import ./groups { Amount, Catch }

// Zooplankton eat 4 t for each ton that they grow, and so do the large fish that eat them.
fn chain() -> Bay {
  var bay = Bay("Chain")
  bay.add_group(:phytoplankton, none, 0)
  bay.add_group(:zooplankton, 0, 0)
  bay.add_group(:large_fish, 1, 0)
  bay
}

fn is_near(found: List<F64>?, expected: [F64]) -> Bool {
  tons = found else return false
  tons.map(it => it.round_to(9)) == expected
}

test "each step multiplies by appetite over growth" {
  expect is_near(behind_a_ton(chain(), 2), [16.0, 4.0, 1.0])
  expect is_near(behind_a_ton(chain(), 0), [1.0, 0.0, 0.0])
}

test "seaweed isn't counted as plankton" {
  var bay = chain()
  bay.add_group(:seaweed, none, 0)
  bay.set_share(2, 3, 250)
  found = Support.of(bay, 2) else panic("there's no loop")
  expect (found.plankton, found.seaweed) == (12.0, 1.0)
}

test "cannibals have to grow what they eat of each other" {
  var bay = chain()
  bay.set_share(2, 2, 125)  // Half of each ton that's grown is eaten.
  expect is_near(behind_a_ton(bay, 2), [28.0, 7.0, 2.0])
}

test "a loop through two groups is followed all the way round" {
  var bay = chain()
  bay.set_share(1, 2, 50)  // F = 1 + 0.2 Z, and Z = 4 F.
  expect is_near(behind_a_ton(bay, 2), [76.0, 20.0, 5.0])
}

test "a loop that eats all it grows spoils only the groups that depend on it" {
  var bay = chain()
  bay.set_share(2, 2, each(250, 900))
  expect behind_a_ton(bay, 2) is none
  expect is_near(behind_a_ton(bay, 1), [4.0, 1.0, 0.0])
}

test "a catch of nothing costs nothing, even if no plankton would be enough for a ton" {
  var bay = chain()
  bay.set_share(2, 2, 900)
  supports = List.filled_by(3, group => Support.of(bay, group))
  expect plankton_for(Fleet { name: "Boats", catches: [none, 2, 0], across: 0 }, supports) == 8.0
  expect plankton_for(Fleet { name: "Boats", catches: [none, 2, 0.001], across: 0 }, supports)
    is none
}

type Position = Int where 0 <= it < 7
type SmallShare = Int where 1 <= it <= 300
type Tenths = Int where 1 <= it <= 60
type Links = List<(Position, Position, SmallShare)> where it.size <= 12
data Rates { growth: Tenths, appetite: Tenths }

// The plants are among the animals, and there are two of phytoplankton.
const kinds: List<Kind> = [:phytoplankton, :krill, :seaweed, :crabs, :squid, :phytoplankton, :seals]
const first_foods: List<Size?> = [none, 0, none, 2, 1, none, 5]

fn tangle(rates: [Rates], links: Links) -> Bay {
  var bay = Bay("Tangle")
  for at, kind in kinds {
    bay.add_group(kind, first_foods[at], 0)
    bay.set_growth(at, Amount.units(rates[at].growth * 100))
    bay.set_appetite(at, Amount.units(rates[at].appetite * 100))
  }

  for (eater, food, share) in links {
    if not kinds[eater].is_plant() and bay.web.share(eater, food) < 1000 {
      bay.set_share(eater, food, share)
    }
  }

  bay
}

type Rounds = die_away(total: List<F64>) | run_away | too_close_to_call

// Follows a ton back through the meals that made it, then through those that made them, and so on.
fn follow_meals(bay: Bay, rates: [Rates], caught: Size) -> Rounds {
  var due = List.filled(7, 0.0), total = List.filled(7, 0.0)
  due[caught] = 1.0
  for _ in 0..400 {
    var next = List.filled(7, 0.0)
    for eater, tons in due {
      total[eater] += tons
      eaten = tons * F64(rates[eater].appetite) / F64(rates[eater].growth)
      for food in 0..7 {
        next[food] += eaten * F64(bay.web.share(eater, food)) / 1000.0
      }
    }

    due = next
    if due.sum() < 1e-30 { return :die_away(total) }
    if due.sum() > 1e30 { return :run_away }
  }

  if due.sum() <= 1e-12 { :die_away(total) } else { :too_close_to_call }
}

fn agree(found: F64, expected: F64) -> Bool { found.is_near(expected, max(1e-8, expected * 1e-12)) }

test "it agrees with following the meals back one at a time" (rates: [Rates; 7], links: Links) {
  bay = tangle(rates, links)
  for caught in 0..7 {
    match follow_meals(bay, rates, caught) {
      :die_away(total) => {
        found = Support.of(bay, caught) else panic("the rounds died away")
        for group in 0..7 { expect agree(found.tons[group], total[group]) }
        expect agree(found.plankton, total[0] + total[5])
        expect agree(found.seaweed, total[2])
      }
      :run_away => expect Support.of(bay, caught) is none
      :too_close_to_call => {}
    }
  }
}

test "a fleet's totals count each ton that it lands, and no other" (
  rates: [Rates; 7],
  links: Links,
  catches: [Catch?; 7],
) {
  bay = tangle(rates, links)
  fleet = Fleet { name: "Boats", catches: catches.map(tons => tons), across: 0 }
  var landed = 0.0, levels = 0.0, plankton: F64? = 0.0
  for group, found in catches {
    tons = F64(found?.units else 0) / 1000.0
    if tons == 0.0 { continue }
    landed += tons
    levels += tons * bay.web.level(group)
    match follow_meals(bay, rates, group) {
      :die_away(total) => plankton = plankton.map(sum => sum + tons * (total[0] + total[5]))
      :run_away => plankton = none
      :too_close_to_call => return
    }
  }

  mean = mean_level(fleet, bay.web.levels())
  expect if mean is some(level) {
    agree(level * landed, levels) and landed > 0.0
  } else {
    landed == 0.0
  }

  behind = plankton_for(fleet, List.filled_by(7, group => Support.of(bay, group)))
  expect (behind is none) == (plankton is none)
  expect agree((behind else 0.0) / max(landed, 1.0), (plankton else 0.0) / max(landed, 1.0))
}
